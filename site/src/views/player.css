.player {
  display: flex;
  flex-wrap: wrap;
  gap: 0.5rem 1rem;
  align-items: center;
  padding: 0.6rem 1rem;
  border-top: 1px solid var(--border);
}

.play { width: 6.5rem }
input { flex: 1 1 10rem; width: auto; accent-color: var(--route) }
.clock { min-width: 9.5rem; font-weight: 600; font-variant-numeric: tabular-nums }
