.editors, .formats {
  display: grid;
  grid-template-columns: repeat(auto-fit, minmax(min(100%, 20rem), 1fr));
  gap: 0.75rem 1.25rem;
}

.editor {
  --code-min-height: 38vh;
  --code-max-height: 38vh;
  display: grid;
  grid-template-columns: minmax(0, 1fr);
  gap: 0.5rem;
  align-content: start;
}

/* The caret follows the browser's own order, so that has to be drawn while someone is typing. */
.editor :global(.viewer-frame:not(:focus-within) .is-marked) { unicode-bidi: isolate; }

/* Only a line that's marked from its start has a mistake to point out. */
.editor :global(.code-line > :first-child:not(.is-marked) ~ .is-marked) { background: none; }

header { display: flex; align-items: center; justify-content: space-between; }
h3, .reading, .formats p { margin: 0; }
code { white-space: nowrap; }
.formats { color: var(--muted-foreground); font-size: 0.82rem; }
