.help { width: 44rem; max-width: calc(100vw - 2rem) }

.halves { display: grid; grid-template-columns: repeat(auto-fit, minmax(15rem, 1fr)); gap: 1rem 2.5rem }

ul { margin: 0 0 1.25rem; padding-inline-start: 1.125rem }
li + li { margin-top: 0.375rem }
h3 { margin: 0 0 0.5rem; font-size: 0.875rem }
