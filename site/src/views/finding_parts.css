.row-link { display: inline; width: auto; text-align: start }

/* A bar fills its cell, so that where it starts doesn't depend on the number beside it. */
.bar { display: flex; gap: 0.6rem; align-items: center }
.track { flex: none; width: var(--track-width, clamp(3rem, 14vw, 14rem)) }
.track i { display: block; height: 0.6rem; border-radius: 3px; background: var(--route) }
.detour .track i { background: var(--detour) }
.amount { flex: auto; min-width: 5rem; text-align: end; white-space: nowrap }
.amount :global(small) { display: inline-block; min-width: 2.6rem; color: var(--muted-foreground) }
