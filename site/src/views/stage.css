.stage {
  --button-room: 2.25rem;
  display: grid;
  grid-template: minmax(0, 1fr) / minmax(0, 1fr) 1px minmax(0, 1fr);
  height: 100%;
  min-height: 0;
  background: radial-gradient(var(--stage-dot) 1px, transparent 1.5px) center / 18px 18px, var(--stage);
}

/* Wide screens are larger one above the other, if the stage has the window's whole height. */
@media (min-width: 1000px) {
  .stacked { --button-room: 0rem; grid-template: minmax(0, 1fr) 1px minmax(0, 1fr) / minmax(0, 1fr); }
}

.axis {
  background: radial-gradient(closest-side, var(--primary), transparent);
  opacity: 0.6;
}

.twin { display: grid; grid-template: auto minmax(0, 1fr) / minmax(0, 1fr); }

header {
  display: flex;
  gap: 0.75rem;
  align-items: center;
  justify-content: center;
  height: 3rem;
  padding-top: 0.75rem;
}

h2 { min-width: 7.5rem; margin: 0; font-size: 0.9rem; white-space: nowrap; }

.easel { container-type: size; margin-inline: 0.4rem; }
.easel :global(.zoomable-frame) { border: 0; border-radius: 0; background: none; }
.mat { display: grid; place-items: center; width: 100cqw; height: 100cqh; padding-bottom: var(--button-room); }

.easel :global(.canvas) {
  --room-height: calc(100cqh - 2rem - var(--button-room));
  width: calc(var(--screen-width) * min(92cqw / var(--most-width), var(--room-height) / var(--most-height)));
}

header > button { background: var(--card); box-shadow: 0 0 0 1px var(--border); }
header > button[aria-pressed="true"] { background: var(--primary); color: var(--primary-foreground); }

@media (max-width: 520px) {
  header { gap: 0.4rem; height: 2.5rem; padding-top: 0.5rem; }
  h2 { min-width: 0; font-size: 0.75rem; }
}
