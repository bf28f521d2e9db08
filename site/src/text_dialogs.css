.text { --code-max-height: 52vh; --code-min-height: 12rem; width: 42rem; max-width: calc(100vw - 1rem) }

p { color: var(--muted-foreground) }

.open { margin-inline-end: auto }
