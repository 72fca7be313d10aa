.row-link { display: inline; width: auto; text-align: start }

.bar { display: inline-flex; gap: 0.6rem; align-items: center }
.track { width: clamp(3rem, 14vw, 14rem) }
.track i { display: block; height: 0.6rem; border-radius: 3px; background: var(--route) }
.detour .track i { background: var(--detour) }
.amount { min-width: 5rem; text-align: end; white-space: nowrap }
.amount :global(small) { display: inline-block; min-width: 2.2rem; color: var(--muted-foreground) }
