.board-scroller { overflow-x: auto; padding: 0.75rem }

.board {
  --head: 3.6rem;
  --pitch: 1.8rem;
  --lane-width: calc(100% / var(--columns));
  min-width: calc(var(--columns) * 9rem);
}

.lanes {
  position: relative;
  display: grid;
  grid-template-columns: repeat(var(--columns), minmax(0, 1fr));
}

.lane {
  display: grid;
  grid-template: var(--head) calc(7 * var(--pitch) + 1.1rem) auto / minmax(0, 1fr);
  gap: 0;
  margin-inline: 0.25rem;
  border: 1px dashed color-mix(in srgb, var(--detour) 45%, transparent);
  border-radius: 10px;
  background: color-mix(in srgb, var(--detour-soft) 40%, transparent);

  &.closing { border-color: var(--input); background: var(--muted) }
  &.on-route { border: 1px solid var(--route); background: var(--route-soft) }

  h3, p, header, footer { margin: 0 }

  header {
    display: grid;
    grid-template-columns: minmax(0, 1fr) auto;
    gap: 0;
    align-content: center;
    align-items: center;
    padding-inline: 0.55rem 0.3rem;
  }

  h3, .role { overflow: hidden; text-overflow: ellipsis; white-space: nowrap }
  h3 { font: 600 0.875rem / 1.6 var(--font-sans) }
  .role { grid-row: 2 }
  .role, .more, footer { color: var(--muted-foreground); font-size: 0.72rem }
  .count { grid-area: 2 / 2; min-width: 1.5rem; font-size: 0.8rem; font-weight: 700; text-align: center }
  .more { align-self: end; text-align: center }
  footer { padding: 0.15rem 0.5rem 0.35rem; text-align: center }
}

.case-card {
  position: absolute;
  top: calc(var(--head) + var(--row) * var(--pitch));
  left: calc(var(--column) * var(--lane-width) + 0.65rem);
  display: flex;
  gap: 0.3rem;
  align-items: center;
  width: calc(var(--lane-width) - 1.3rem);
  height: calc(var(--pitch) - 0.25rem);
  min-height: 0;
  padding: 0 0.45rem;
  border: 1px solid var(--border);
  border-left: 3px solid var(--route);
  border-radius: 5px;
  background: var(--popover);
  box-shadow: 0 1px 2px #0001;
  font-size: 0.75rem;
  font-variant-numeric: tabular-nums;

  &.closed { border-left-color: var(--exit); color: var(--muted-foreground) }
  &.detour { border-left-color: var(--detour); background: var(--detour-soft) }
  &.uncertain { border-style: dashed dashed dashed solid; border-block-color: var(--input) }
  .id { flex: 1; overflow: hidden; text-align: start; text-overflow: ellipsis; white-space: nowrap }
  small { color: var(--muted-foreground); font-size: 0.7rem; white-space: nowrap }
}

@media (prefers-reduced-motion: no-preference) {
  .case-card {
    transition: left 0.6s ease-in-out, top 0.6s ease-in-out, background 0.6s;
    animation: arrive 0.6s ease-in-out;
  }
}

/* A card that was too deep in its column to be drawn still comes from there. */
@keyframes arrive {
  from { left: calc(var(--came-from) * var(--lane-width) + 0.65rem); opacity: 0 }
}
