.findings {
  display: grid;
  grid-template: auto minmax(0, 1fr) auto / minmax(0, 1fr);
  height: 100%;
}

header {
  display: grid;
  grid-template-columns: 1fr auto;
  gap: 0.75rem;
  align-items: center;
  padding: 1rem 1rem 0.25rem;
}

h2 { display: flex; gap: 0.4rem; align-items: center; margin: 0; font-size: 1.15rem; }
p { margin: 0; }
.settled h2 { color: var(--success); }

.progress { display: flex; grid-column: 1 / -1; height: 5px; overflow: hidden; border-radius: 3px; }
.progress span { background: var(--status); transition: flex-grow 400ms; }
.progress .is-open { background: var(--accent); }

ol { margin: 0; padding: 0.75rem 1rem; overflow-y: auto; list-style: none; outline: none; }

.finding {
  margin: 0 0 0.5rem;
  border: 1px solid var(--border);
  border-radius: 0.7rem;
  background: var(--card);
  outline: none;
  scroll-margin: 0.75rem;
}

.selected { border-color: var(--status); box-shadow: 0 0 0 1px var(--status); }

.finding > button {
  display: grid;
  grid-template-columns: 1.5rem minmax(0, 1fr);
  gap: 0.1rem 0.6rem;
  align-items: start;
  width: 100%;
  padding: 0.7rem 0.75rem 0.4rem;
  border-radius: inherit;
  overflow-wrap: anywhere;
  text-align: start;
}

.pin { grid-row: span 3; }
.cause { color: var(--status-text); font-size: 0.7rem; font-weight: 700; letter-spacing: 0.06em; text-transform: uppercase; }
.remedy { color: var(--muted-foreground); }
.swaps { grid-column: 2; color: var(--status-text); }

dl {
  display: grid;
  grid-template-columns: auto auto;
  gap: 0.15rem 0.75rem;
  margin: 0 0.75rem 0.5rem 2.85rem;
  padding: 0.45rem 0.6rem;
  border-radius: 0.4rem;
  background: var(--muted);
  font-size: 0.8rem;
  overflow-wrap: anywhere;
}

dt, dd { margin: 0; }
dd { text-align: end; }

.decision { display: flex; gap: 0.25rem; align-items: center; padding: 0 0.75rem 0.65rem 2.85rem; }
.decision input { flex: 1; width: 0; min-width: 0; height: 1.75rem; min-height: 0; margin-inline-start: 0.4rem; }
.verdict { display: flex; gap: 0.25rem; align-items: center; color: var(--status-text); font-weight: 600; }
.reopen { margin-inline-start: auto; }

footer {
  display: flex;
  flex-wrap: wrap;
  gap: 0.5rem;
  align-items: center;
  padding: 0.6rem 1rem;
  border-top: 1px solid var(--border);
  color: var(--muted-foreground);
  font-size: 0.82rem;
}
