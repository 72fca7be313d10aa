.route { color: var(--route) }
.detour { color: var(--detour) }
.shortcut { color: var(--shortcut) }
.exit { color: var(--exit) }

.arrows {
  --rise: 1.1rem;
  position: relative;
  height: calc(var(--levels) * var(--rise) + 1rem);
}

/* An arrow is three sides of a box, with a head at the end of one leg. */
.arrow {
  --head: calc(var(--weight) / 2 + 4px);
  --gap: 7px;
  position: absolute;
  left: calc(var(--left) * var(--lane-width) - var(--weight) / 2);
  width: calc((var(--right) - var(--left)) * var(--lane-width) + var(--weight));
  height: calc((var(--level) + 1) * var(--rise) + var(--weight) / 2 - 2px);
  border: var(--weight) solid;
  pointer-events: none;

  &.uncertain { border-style: dashed }
  &:has(span:hover), &:focus-visible { z-index: 2; filter: drop-shadow(0 0 3px currentcolor) }

  &::after {
    content: "";
    position: absolute;
    border-inline: var(--head) solid transparent;
  }

  span {
    position: absolute;
    left: 50%;
    z-index: 1;
    padding-inline: 0.35rem;
    border: 1px solid;
    border-radius: 1rem;
    background: var(--card);
    font-size: 0.68rem;
    font-weight: 700;
    line-height: 0.85rem;
    pointer-events: auto;
    cursor: default;
  }
}

.above .arrow {
  bottom: var(--gap);
  border-bottom: 0;
  border-radius: 14px 14px 0 0;

  &::after { top: 100%; right: calc(var(--weight) / -2 - var(--head)); border-top: var(--gap) solid }
  span { top: calc(var(--weight) / -2); translate: -50% -50% }
}

.below .arrow {
  top: var(--gap);
  border-top: 0;
  border-radius: 0 0 14px 14px;

  &::after { bottom: 100%; left: calc(var(--weight) / -2 - var(--head)); border-bottom: var(--gap) solid }
  span { bottom: calc(var(--weight) / -2); translate: -50% 50% }
}

.legend {
  display: flex;
  flex-wrap: wrap;
  gap: 0.15rem 1.25rem;
  justify-content: center;
  margin: 0;
  padding: 0 1rem 0.6rem;
  font-size: 0.75rem;
  list-style: none;

  li { display: flex; gap: 0.4rem; align-items: center; margin: 0 }
  i { width: 1.25rem; border-top: 3px solid }
  .uncertain i { border-top-style: dashed }
}
