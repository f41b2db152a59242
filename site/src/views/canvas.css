/* A canvas is a picture of someone's design, so it stays light in dark mode. */
.canvas {
  --brand: #23407a;
  --pixel: calc(100cqw / var(--screen-width));
  container-type: inline-size;
  position: relative;
  aspect-ratio: var(--screen-width) / var(--screen-height);
  border-radius: 14px;
  background: #f6f7fb;
  box-shadow: 0 0 0 1px #0000001a, 0 10px 22px -12px #10203a66;
  color: #1b2438;
  user-select: none;
}

.placed {
  position: absolute;
  left: calc(100% * var(--x) / var(--screen-width));
  top: calc(100% * var(--y) / var(--screen-height));
  width: calc(100% * var(--width) / var(--screen-width));
  height: calc(100% * var(--height) / var(--screen-height));
}

@media (prefers-reduced-motion: no-preference) {
  .glides {
    transition: var(--glide, 550ms) cubic-bezier(0.5, 0, 0.2, 1);
    transition-property: left, top, width, height;
  }
}

.shape {
  display: flex;
  align-items: center;
  justify-content: center;
  border-radius: calc(var(--pixel) * min(14, var(--height) * 0.3));
  font-size: calc(var(--font) * var(--pixel));
  line-height: 1.25;
  white-space: nowrap;
}

.wraps { white-space: normal; overflow: hidden; }
.anchor-left { justify-content: left; }
.anchor-right { justify-content: right; }
.on-color { color: white; }
.bare { border: 1px solid #23407a40; border-radius: 3px; background: #23407a0a; color: #56627d; }
.kind-icon { border-radius: 50%; background: #e5e9f5; }
.kind-icon.on-color { background: #ffffff2b; }
.kind-card { background: white; box-shadow: 0 0 0 1px #23407a14, 0 2px 5px #23407a12; }
.kind-field { background: white; box-shadow: inset 0 0 0 1px #b6bfd6; }
.kind-banner { background: radial-gradient(120% 150% at 50% 0, #3d63b3, #1a2e5c); }
.kind-button, .kind-fill { background: var(--brand); }

/* An arrow stays the same size as the canvas is zoomed, however small its part is. */
.pointer > span {
  position: absolute;
  z-index: 2;
  top: 50%;
  left: 50%;
  display: grid;
  place-items: center;
  width: 20px;
  height: 20px;
  border-radius: 50%;
  background: #1b2438;
  box-shadow: 0 0 0 1.5px white;
  color: white;
  scale: calc(1 / var(--zoom));
  translate: -50% -50%;
}

.pointer { pointer-events: none; }
.pointer :global(svg) { width: 15px; height: 15px; stroke-width: 3; }
.at-foot > span { top: calc(100% + 4px / var(--zoom)); }
.points-left { rotate: 180deg; }

@media (prefers-reduced-motion: no-preference) {
  .pointer > span { transition: rotate 550ms cubic-bezier(0.5, 0, 0.2, 1); }
}

@container (max-width: 220px) {
  .pointer > span { scale: calc(0.75 / var(--zoom)); }
}
