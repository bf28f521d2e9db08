.toolbar { display: flex; align-items: center; gap: 0.375rem; margin-inline-start: auto }

small { color: var(--muted-foreground) }
.preset { display: grid; padding-block: 0.25rem }
.size { margin-inline-start: auto; padding-inline-start: 1.5rem }

@media (width < 44rem) {
  .toolbar { gap: 0.125rem }
  .toolbar > :global(button) { width: 2.25rem; min-width: 0; padding-inline: 0 }
  .toolbar > :global(button > svg) { margin: 0 }
  .word { display: none }
}
