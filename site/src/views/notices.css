.alert { margin: 0.5rem 1rem 0 }

.notice {
  display: flex;
  flex-flow: row wrap;
  gap: 0.35rem;
  align-items: center;
  font-size: 0.825rem;

  p { flex-basis: 100%; margin: 0 }
  ul { display: contents }

  li {
    display: flex;
    flex-wrap: wrap;
    gap: 0.25rem 0.5rem;
    align-items: center;
    margin: 0;
    padding: 0.2rem 0.25rem 0.2rem 0.6rem;
    border-radius: var(--radius);
    background: var(--card);
  }

  span { overflow-wrap: anywhere }
  .row { --gap: 0.25rem }
  .small { padding-inline: 0.45rem }
}
