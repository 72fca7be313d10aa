.hints {
  display: flex;
  flex-wrap: wrap;
  gap: 0.35rem 0.5rem;
  align-items: center;
  min-height: 2.75rem;
  padding: 0.4rem 1rem;
  border-bottom: 1px solid var(--border);
  color: var(--muted-foreground);
  font-size: 0.85rem;

  span { flex: 1 1 16rem }
  button { height: auto; max-width: 100%; white-space: normal }
}
