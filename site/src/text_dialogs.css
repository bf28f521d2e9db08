.text { --code-max-height: 52vh; --code-min-height: 12rem; width: 51rem; max-width: calc(100vw - 1rem) }

p { color: var(--muted-foreground) }

.open { margin-inline-end: auto }

/* The field's own text is clear, and lies over the text that's seen. It has to stay so when it's selected. */
.text :global(textarea)::selection { color: transparent }
