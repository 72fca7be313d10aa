.hints {
  display: flex;
  flex-wrap: wrap;
  gap: 0.35rem 0.5rem;
  align-items: center;
  min-height: 2.75rem;
  padding: 0.4rem 1rem;
  border-bottom: 1px solid var(--border);
  color: var(--muted-foreground);
  font-size: 0.85rem;

  span { flex: 1 1 16rem }
  button { height: auto; max-width: 100%; white-space: normal }
}

.alert { margin: 0.5rem 1rem 0 }

.notice {
  display: block;

  p { margin: 0 }
  ul { max-width: 44rem; margin: 0; padding: 0; list-style: none }
  li { display: flex; flex-wrap: wrap; gap: 0.25rem 1rem; align-items: center; margin: 0.4rem 0 0 }
  span { flex: 1 1 14rem; overflow-wrap: anywhere }
  .row { --gap: 0.35rem }
}
