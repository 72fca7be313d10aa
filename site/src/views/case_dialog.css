.case { width: min(34rem, 100vw - 1.5rem) }
header { display: flex; gap: 0.6rem; align-items: center; justify-content: start }
header button { margin-inline-start: auto }
h2 { flex: 0 1 auto; margin: 0; overflow-wrap: anywhere }

.other-fields { display: flex; flex-wrap: wrap; gap: 0.4rem 1.5rem; margin: 0.75rem 0 0 }
dt, dd { margin: 0; overflow-wrap: anywhere }
dt { color: var(--muted-foreground); font-size: 0.8rem }

.strip { display: flex; gap: 2px; height: 0.7rem; margin-block: 1rem 0.5rem }
.strip i { flex-basis: 4px; border-radius: 3px; background: var(--exit) }
.strip .route { background: var(--route) }
.strip .detour { background: var(--detour) }
.strip .shortcut { background: var(--shortcut) }

ol { margin: 0; padding: 0; list-style: none }

li, .total {
  display: flex;
  gap: 1rem;
  align-items: center;
  justify-content: space-between;
  margin: 0;
  padding-block: 0.4rem;
}

li { border-bottom: 1px solid var(--border) }
li small { display: block; color: var(--muted-foreground) }
.length, .total b { font-variant-numeric: tabular-nums; white-space: nowrap }
.opening, .doubt { margin: 0.5rem 0 0; color: var(--muted-foreground); font-size: 0.85rem }
.opening { overflow-wrap: anywhere }
