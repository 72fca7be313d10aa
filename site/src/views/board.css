.board-scroller { overflow-x: auto; padding: 0.75rem }

.board {
  /* Every column has room for a heading of two lines, so that the cards are level. */
  --head: 4.4rem;
  --pitch: 1.8rem;
  --lane-width: calc(100% / var(--columns));
  min-width: calc(var(--columns) * 9rem);
}

.lanes {
  position: relative;
  display: grid;
  grid-template-columns: repeat(var(--columns), minmax(0, 1fr));
}

.ghost-card {
  position: fixed;
  z-index: 10;
  padding: 0.35rem 0.7rem;
  border-radius: 6px;
  background: var(--primary);
  box-shadow: 0 8px 20px #0004;
  color: var(--primary-foreground);
  font-size: 0.8rem;
  font-weight: 600;
  white-space: nowrap;
  pointer-events: none;
  translate: -50% -60%;
  rotate: -3deg;

  &.sample { background: var(--sample); color: #2b2100 }
}

.drawing :global(.arrows) { opacity: 0.2 }

.placed {
  position: absolute;
  top: calc(var(--head) + 0.5rem);
  left: calc((var(--column) + 0.5) * var(--lane-width));
  translate: -50%;
}

.case-card {
  position: absolute;
  top: calc(var(--head) + var(--row) * var(--pitch));
  left: calc(var(--column) * var(--lane-width) + 0.65rem);
  display: flex;
  gap: 0.3rem;
  align-items: center;
  width: calc(var(--lane-width) - 1.3rem);
  height: calc(var(--pitch) - 0.25rem);
  min-height: 0;
  padding: 0 0.45rem;
  border: 1px solid var(--border);
  border-left: 3px solid var(--route);
  border-radius: 5px;
  background: var(--popover);
  box-shadow: 0 1px 2px #0001;
  font-size: 0.75rem;
  font-variant-numeric: tabular-nums;

  &:hover { border-color: var(--ring) }
  &.closed { border-left-color: var(--exit); color: var(--muted-foreground) }
  &.detour { border-left-color: var(--detour); background: var(--detour-soft) }
  &.uncertain { border-style: dashed dashed dashed solid; border-block-color: var(--input) }
  .id { flex: 1; overflow: hidden; text-align: start; text-overflow: ellipsis; white-space: nowrap }
  small { color: var(--muted-foreground); font-size: 0.7rem; white-space: nowrap }
}

@media (prefers-reduced-motion: no-preference) {
  .case-card {
    transition: left 0.6s ease-in-out, top 0.6s ease-in-out, background 0.6s;
    animation: arrive 0.6s ease-in-out;
  }
}

/* A card that was too deep in its column to be drawn still comes from there. */
@keyframes arrive {
  from { left: calc(var(--came-from) * var(--lane-width) + 0.65rem); opacity: 0 }
}
