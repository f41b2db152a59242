header { display: flex; flex-wrap: wrap; gap: 0.5rem; align-items: center; justify-content: space-between; }
h2 { margin: 0; }
small { display: block; color: var(--muted-foreground); font-weight: 400; }
strong { color: var(--status-text); }

@media (max-width: 520px) {
  .frames { display: none; }
}
