.trail { color: var(--muted-foreground); line-height: 1.9; white-space: normal }

.stop {
  padding: 0.15rem 0.5rem;
  border-radius: 5px;
  font-size: 0.8rem;
  font-weight: 600;
  white-space: nowrap;

  &.route { background: var(--route-soft); color: var(--route) }
  &.detour { background: var(--detour-soft); color: var(--detour) }
  &.shortcut { background: var(--shortcut-soft); color: var(--shortcut) }
  &.exit { background: var(--secondary); color: var(--exit) }
  &.plain { box-shadow: inset 0 0 0 1px var(--border); font-weight: 400 }
}
