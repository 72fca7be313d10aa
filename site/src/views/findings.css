.findings {
  padding: 1rem clamp(0.75rem, 2vw, 1.25rem);
  border: 1px solid var(--border);
  border-radius: 14px;
  background: var(--background);
}

h2 { margin: 0 0 0.25rem; font: 700 1.45rem var(--font-heading) }
.findings :global(.trail-cell) { width: 50%; max-width: none; white-space: normal }
/* On a phone each row sizes its own cells, so a bar gets a line to itself. */
.findings :global(.bar-cell) { flex-basis: 100% }
.findings :global([role="tablist"]) { flex-wrap: wrap; gap: 0 clamp(0.5rem, 2.5vw, 1.25rem) }
.explanation { margin: 0.75rem 0; color: var(--muted-foreground); font-size: 0.85rem }

.focus-bar {
  display: flex;
  flex-wrap: wrap;
  gap: 0.5rem;
  align-items: center;
  padding: 0.4rem 1rem;
  border-block: 1px solid var(--ring);
  background: var(--muted);

  p { flex: 1 1 16rem; margin: 0; font-weight: 600 }
}

.findings .focus-bar, .findings :global(.row) { margin-bottom: 0.75rem }
