.settings {
  display: flex;
  align-items: center;
  gap: 0 1.25rem;
  padding: 0.25rem 0.25rem 0.25rem 0.625rem;
  border-radius: 0.625rem;
  background: var(--desk);
}

small { display: flex; align-items: center; gap: 0.25rem; margin-inline-end: auto; color: var(--muted-foreground) }

label { display: flex; align-items: center; gap: 0.375rem; min-height: 2rem; margin: 0; font-weight: 400 }
input { margin: 0 }
select { width: 7.5rem; height: 2rem; min-height: 0; padding-block: 0 }

/* On a phone, the two captions go above the controls. */
@media (width < 54rem) {
  .settings { display: grid; grid-template-columns: auto auto minmax(0, 1fr); column-gap: 0.75rem; padding: 0.375rem 0.5rem }
  label { font-size: min(3.5vw, 0.875rem) }
  small { grid-column: span 2 }
  small, .height span { color: var(--muted-foreground); font-size: 0.6875rem }
  .height { flex-direction: column; grid-area: 1 / 3 / 3; justify-self: end; gap: 0; max-width: 100% }
  select { max-width: 100% }
}
