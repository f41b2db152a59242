.kept, .flag, .target, .picked { border-radius: 4px; }

.kept { outline: 1.5px dotted #a071e8; outline-offset: 4px; }

.kept > span {
  position: absolute;
  right: -11px;
  bottom: -11px;
  display: grid;
  place-items: center;
  width: 16px;
  height: 16px;
  border-radius: 50%;
  background: var(--kept);
  color: white;
}

.kept :global(svg) { width: 10px; height: 10px; }

/* The white line keeps an outline visible on a dark shape. */
.flag {
  background: color-mix(in srgb, var(--status) 10%, transparent);
  box-shadow: 0 0 0 2.5px #ffffffa0;
  outline: 1.5px solid var(--status);
}

.whole-screen { background: none; }
.absent { outline-style: dashed; }

.flag .pin {
  position: absolute;
  z-index: 2;
  top: -1.1rem;
  left: -1.1rem;
  width: auto;
  background: var(--status);
  box-shadow: 0 0 0 2px white;
  transform-origin: 75% 75%;
}

/* A part that's out of place too has two flags, and neither may hide the other. */
.of-direction { background: none; outline-offset: 2.5px; }
.of-direction .pin { right: -1.1rem; left: auto; transform-origin: 25% 75%; }

.target { outline: 2px dashed #17a866; }

.arrow {
  position: absolute;
  inset: 0;
  width: 100%;
  height: 100%;
  overflow: visible;
  pointer-events: none;
}

.arrow path {
  fill: none;
  stroke: #17a866;
  stroke-linecap: round;
  stroke-linejoin: round;
  stroke-width: 2.5;
  vector-effect: non-scaling-stroke;
}

.picked { box-shadow: 0 0 0 3px #ffffffa0; outline: 2px solid var(--picked); }
.parent { outline: 1px dashed var(--picked); }
.ruler { display: grid; place-content: center; box-shadow: 0 0 0 0.5px #5aa2ff; }

.parent > span, .ruler > span {
  padding: 0 4px;
  border-radius: 3px;
  background: var(--picked);
  color: white;
  font-size: 11px;
  line-height: 15px;
  white-space: nowrap;
}

.ruler > span { translate: 0 50%; }
.parent > span { position: absolute; bottom: 100%; left: 50%; translate: -50%; }

/* Badges stay the same size as the canvas is zoomed. */
span, .pin { scale: calc(0.9 / var(--zoom)); }

@container (max-width: 220px) {
  span, .pin { scale: calc(0.65 / var(--zoom)); }
}
