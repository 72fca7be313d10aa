.field-choice { display: flex; gap: 0.6rem; align-items: center; margin-bottom: 0.75rem; white-space: nowrap }
select { width: auto; min-width: 0; max-width: 24rem }
.within, .mixed { overflow-wrap: anywhere; margin: 0 0 0.75rem; color: var(--muted-foreground); font-size: 0.85rem }

.row-link { text-align: start; white-space: normal }
.row-link[aria-current="true"] { font-weight: 700 }
.row-link :global(svg) { margin-inline-start: 0.3rem }

.groups { --track-width: clamp(3rem, 7vw, 8rem) }
.groups :global(.name-cell) { min-width: 8rem; white-space: normal; overflow-wrap: anywhere }
.groups :global(.costliest-cell) { flex-basis: 100%; width: 30%; min-width: 13rem; max-width: none; white-space: normal }
