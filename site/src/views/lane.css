.lane {
  display: grid;
  grid-template: var(--head) calc(7 * var(--pitch) + 1.1rem) auto / minmax(0, 1fr);
  gap: 0;
  margin-inline: 0.25rem;
  border: 1px dashed color-mix(in srgb, var(--detour) 45%, transparent);
  border-radius: 10px;
  background: color-mix(in srgb, var(--detour-soft) 40%, transparent);

  &.closing { border-color: var(--input); background: var(--muted) }
  &.on-route { border: 1px solid var(--route); background: var(--route-soft) }
  &.target { outline: 3px solid var(--ring); outline-offset: 1px }

  h3, p, header, footer { margin: 0 }

  header {
    display: grid;
    grid-template: 2.4rem auto / minmax(0, 1fr) auto;
    gap: 0;
    align-content: center;
    align-items: center;
    padding-inline: 0.55rem 0.3rem;
  }

  h3 {
    display: -webkit-box;
    -webkit-box-orient: vertical;
    -webkit-line-clamp: 2;
    overflow: hidden;
    overflow-wrap: anywhere;
    font: 600 0.875rem / 1.3 var(--font-sans);
    cursor: grab;
    user-select: none;
  }

  .role { grid-row: 2; overflow: hidden; text-overflow: ellipsis; white-space: nowrap }
  .role, .more, footer { color: var(--muted-foreground); font-size: 0.72rem }
  .count { grid-area: 2 / 2; min-width: 1.5rem; font-size: 0.8rem; font-weight: 700; text-align: center }
  .more { align-self: end; text-align: center }
  footer { padding: 0.15rem 0.5rem 0.35rem; text-align: center }
}
