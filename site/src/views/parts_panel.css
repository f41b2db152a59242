.parts-panel { display: grid; grid-template: auto minmax(0, 1fr) auto / minmax(0, 1fr); height: 100%; }

header { display: flex; align-items: center; justify-content: space-between; height: 3rem; padding: 0.5rem 0.5rem 0 1rem; }
h2, h3 { margin: 0; font-size: 0.9rem; }
h2 { flex: 1; }
h3 { display: flex; gap: 0.4rem; align-items: center; overflow-wrap: anywhere; }
.chosen-name { max-height: 3lh; overflow-y: auto; align-items: start; }

.rows { height: 100%; padding: 0 0.5rem 0.5rem; }
.part-name { overflow: hidden; text-overflow: ellipsis; white-space: nowrap; }
.lock { display: inline-flex; flex: none; color: light-dark(var(--kept), #b794f0); }
.lock :global(svg) { width: 0.85rem; height: 0.85rem; color: inherit; }
.dot { flex: none; width: 0.5rem; height: 0.5rem; margin-inline-start: auto; border-radius: 50%; background: var(--status); }

.inspector { display: grid; gap: 0.6rem; padding: 0.9rem 1rem; border-top: 1px solid var(--border); }
p { margin: 0; font-size: 0.8rem; }
dl { display: grid; grid-template-columns: auto 1fr; gap: 0.15rem 0.5rem; margin: 0; font-size: 0.8rem; }
dt, dd { margin: 0; }
dd { font-variant-numeric: tabular-nums; text-align: end; }
