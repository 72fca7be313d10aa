.choice-bar {
  display: flex;
  flex-wrap: wrap;
  gap: 0.5rem;
  align-items: center;
  margin-bottom: 1rem;
  padding: 0.5rem 1rem;
  border: 1px solid var(--route);
  border-radius: 14px;
  background: var(--route-soft);
}

p { margin: 0 0.5rem 0 0; font-weight: 600 }
button { max-width: 100%; background: var(--card) }
button span { overflow: hidden; text-overflow: ellipsis; white-space: nowrap }
