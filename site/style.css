@import "stet/look";

@palette { color: #0b7a75; gray: warm }

:root {
  --stage: light-dark(#f1ede4, #161513);
  --stage-dot: light-dark(#dbd4c4, #2b2925);

  /* These are drawn on the canvases, which are always light, and under white numbers. */
  --open: #d1342b;
  --fixed: #12804f;
  --accepted: #96630a;
  --kept: #7a3fd1;
  --picked: #0d6fe8;
}

.app { display: grid; grid-template: auto minmax(0, 1fr) / minmax(0, 1fr); height: 100dvh; }
.screen-panel { height: 100%; margin: 0; padding: 0; }

.top-bar {
  display: flex;
  gap: 0.5rem;
  align-items: center;
  min-height: 3.5rem;
  padding: 0 1rem;
  border-bottom: 1px solid var(--border);

  & h1 { display: flex; flex: none; gap: 0.5rem; align-items: center; margin: 0 1.5rem 0 0; font-size: 1.05rem; }
  & h1 svg { width: 1.9rem; height: 1.9rem; padding: 0.35rem; border-radius: 0.5rem; background: var(--primary); color: var(--primary-foreground); }
  & h1 span { color: var(--primary-text); font-weight: 400; }
  & [role="tablist"] { align-self: stretch; min-width: 0; margin: 0; border: 0; box-shadow: none; }
}
