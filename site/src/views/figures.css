.figures {
  display: grid;
  grid-template-columns: repeat(auto-fit, minmax(9.5rem, 1fr));
  gap: 0.75rem 1rem;
  margin: 0;

  > div { padding-inline-start: 0.75rem; border-inline-start: 2px solid var(--border) }
}

dt, dd { margin: 0 }
dt { color: var(--foreground); font-size: 0.8rem; font-weight: 600 }
.figure { font: 700 1.75rem / 1.15 var(--font-heading) }
.detail { color: var(--muted-foreground); font-size: 0.8rem; line-height: 1.4rem }
.route .figure { color: var(--route) }
.detour .figure { color: var(--detour) }

input {
  display: inline-block;
  width: 2.6rem;
  height: 1.4rem;
  min-height: 0;
  padding: 0;
  font-size: inherit;
  text-align: center;
}

.link { font-size: inherit; text-decoration: underline }
