.ignored-bar {
  display: flex;
  flex-wrap: wrap;
  gap: 0.35rem 1.25rem;
  align-items: center;
  margin-top: 0.5rem;
  padding: 0.4rem 1rem;
  background: var(--muted);
  font-size: 0.85rem;
}

p, li { display: flex; gap: 0.5rem; align-items: center; margin: 0 }
p { color: var(--muted-foreground) }
ul { display: contents }
span { font-weight: 600; overflow-wrap: anywhere }
button { flex: none; background: var(--card) }
