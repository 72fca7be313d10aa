.route-bar {
  display: flex;
  flex-wrap: wrap;
  gap: 0.5rem 1rem;
  align-items: center;
  min-height: 3.5rem;
  padding: 0.5rem 1rem;
  border-bottom: 1px solid var(--border);
  border-radius: 14px 14px 0 0;

  &.drawing { background: var(--warning-soft) }
  .row { --gap: 0.25rem }
}

.route { flex: 1 1 20rem; margin: 0 }
.route b { margin-inline-end: 0.35rem }
.route small { margin-inline-start: 0.35rem; color: var(--muted-foreground); font-size: 0.85rem }

.sample-card {
  border: 1px solid #b98a00;
  border-radius: 6px;
  background: var(--sample);
  box-shadow: 0 2px 5px #0003;
  color: #2b2100;
  font-weight: 600;
  cursor: grab;
  rotate: -2deg;
  user-select: none;
}

/* Once the card is on the board, the one in the bar is only a spare. */
.drawing:has(:global(.stop)) .sample-card { opacity: 0.45 }

.stop-slot { display: grid; place-items: center; height: 100% }

.stop-number {
  display: grid;
  place-items: center;
  width: 2.75rem;
  height: 2.75rem;
  border-radius: 50%;
  background: var(--route);
  color: var(--card);
  font-size: 1.25rem;
  font-weight: 700;
}
