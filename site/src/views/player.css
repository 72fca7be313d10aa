/* On a short screen, the controls stay in sight for as long as the board does. */
.player {
  position: sticky;
  bottom: 0;
  z-index: 3;
  display: flex;
  flex-wrap: wrap;
  gap: 0.5rem 1rem;
  align-items: center;
  padding: 0.6rem 1rem;
  border-top: 1px solid var(--border);
  border-radius: 0 0 14px 14px;
  background: var(--card);
}

.play { width: 6.5rem }
input { flex: 1 1 10rem; width: auto; accent-color: var(--route) }
.clock { min-width: 9.5rem; font-weight: 600; font-variant-numeric: tabular-nums }
