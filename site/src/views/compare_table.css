.field-choice { display: flex; gap: 0.6rem; align-items: center; margin-bottom: 0.75rem; white-space: nowrap }
select { width: auto; min-width: 0; max-width: 24rem }
.mixed { margin: 0 0 0.75rem; color: var(--muted-foreground); font-size: 0.85rem }

.groups { --track-width: clamp(3rem, 7vw, 8rem) }
.groups :global(.name-cell) { min-width: 8rem; white-space: normal; overflow-wrap: anywhere }
.groups :global(.costliest-cell) { flex-basis: 100%; width: 30%; min-width: 13rem; max-width: none; white-space: normal }
