@import "stet/look";

@palette { color: #14607a; gray: warm }

/* Each color has one meaning, on the board and in the tables alike. */
:root {
  --font-heading: "Iowan Old Style", "Palatino Linotype", Charter, Georgia, serif;
  --paper: light-dark(#f6f3ec, #151413);
  --route: light-dark(#14607a, #6cc0dc);
  --route-soft: light-dark(#e6f1f4, #17292f);
  --detour: light-dark(#b4480f, #f5a065);
  --detour-soft: light-dark(#fdeee1, #382315);
  --shortcut: light-dark(#7444b4, #c3a2f2);
  --shortcut-soft: light-dark(#f1eafb, #2a2139);
  --exit: light-dark(#6f6a62, #a39d94);
  --sample: #ffd95e;
}

html, body { background: var(--paper) }

.page {
  display: grid;
  grid-template-columns: minmax(0, 1fr);
  gap: 1rem;
  max-width: 88rem;
  margin-inline: auto;
  padding: 1.25rem clamp(0.75rem, 2.5vw, 2rem) 3rem;
}

.masthead {
  display: flex;
  flex-wrap: wrap;
  gap: 0.75rem;
  align-items: center;
  justify-content: space-between;

  h1 { font-size: clamp(1.5rem, 3vw, 2rem); line-height: 1.15 }
  em { color: var(--detour) }
  hgroup { display: block; flex: 1 1 24rem }
  p { display: inline; font-size: 0.875rem }
  .tagline { margin-inline-end: 0.4rem }
  .about { color: var(--foreground) }
}

.stage {
  border: 1px solid var(--border);
  border-radius: 14px;
  background: var(--card);
}

#summary { scroll-margin-top: 1rem }
