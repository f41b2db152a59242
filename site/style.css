@import "stet/look";

@palette { color: #0b7a75; gray: warm }

:root {
  --stage: light-dark(#f1ede4, #161513);
  --stage-dot: light-dark(#dbd4c4, #2b2925);

  /* These are drawn on the canvases, which are always light, and under white numbers. */
  --open: #d1342b;
  --fixed: #12804f;
  --accepted: #96630a;
  --kept: #7a3fd1;
  --picked: #0d6fe8;
}

.is-open { --status: var(--open); --status-text: var(--destructive); }
.is-fixed { --status: var(--fixed); --status-text: var(--success); }
.is-accepted { --status: var(--accepted); --status-text: var(--warning); }

/* A finding has the same numbered pin in the list and on the canvas. */
.pin {
  display: grid;
  place-items: center;
  min-width: 1.5rem;
  height: 1.5rem;
  border-radius: 1rem;
  background: var(--status);
  color: white;
  font-size: 0.78rem;
  font-weight: 700;
  white-space: nowrap;
}

.app { display: grid; grid-template: auto minmax(0, 1fr) / minmax(0, 1fr); height: 100dvh; }
.screen-panel { height: 100%; margin: 0; padding: 0; }

.top-bar {
  display: flex;
  gap: 0.5rem;
  align-items: center;
  min-height: 3.5rem;
  padding: 0 1rem;
  border-bottom: 1px solid var(--border);

  & h1 { display: flex; flex: none; gap: 0.5rem; align-items: center; margin: 0 1.5rem 0 0; font-size: 1.05rem; }
  & h1 svg { width: 1.9rem; height: 1.9rem; padding: 0.35rem; border-radius: 0.5rem; background: var(--primary); color: var(--primary-foreground); }
  & h1 span { color: var(--primary-text); font-weight: 400; }
  & .screen-name { max-width: 12rem; overflow: hidden; text-overflow: ellipsis; }
  & .tools { display: flex; gap: 0.25rem; align-items: center; margin-inline-start: auto; }
  & [role="tablist"] { align-self: stretch; min-width: 0; margin: 0; border: 0; box-shadow: none; }
}

.no-screens { display: grid; gap: 1rem; place-content: center; justify-items: center; height: 100%; padding: 3rem 1rem; text-align: center; }

dialog.roomy {
  width: min(68rem, 100vw - 1.5rem);
  max-width: none;

  & footer { display: flex; flex-wrap: wrap; gap: 0.5rem; align-items: center; justify-content: end; }
  & .aside { margin-inline-end: auto; }
}

.narrow-desk {
  display: grid;
  grid-template: minmax(19rem, 52%) auto minmax(15rem, 1fr) / minmax(0, 1fr);
  height: 100%;

  & > [role="tablist"] { margin: 0; padding-inline: 1rem; border-top: 1px solid var(--border); }
  & > .screen-panel { overflow-y: auto; }
  & > .screen-panel > section { height: auto; }
  & [role="tree"] { max-height: 60dvh; }
  & .inspector { position: sticky; bottom: 0; gap: 0.3rem; padding-block: 0.5rem; background: var(--background); }
  & .inspector label + p { display: none; }
}

@media (max-width: 999px) {
  .top-bar {
    display: grid;
    grid-template-columns: auto minmax(0, 1fr) auto;
    gap: 0 0.25rem;
    padding: 0.4rem 0.5rem 0 1rem;

    & h1 { margin: 0; }
    & h1 span { display: none; }
    & .tools { grid-area: 1 / 2 / 2 / 4; gap: 0; }
    & [role="tablist"] { grid-column: 1 / 3; }
  }
}
