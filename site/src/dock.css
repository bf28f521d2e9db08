/* The dock, and the bar that takes its place during a drag. */
#dock, .progress {
  position: fixed;
  right: var(--dock-right);
  left: 0.5rem;
  z-index: 5;
  display: flex;
  width: fit-content;
  margin: 0 auto;
  padding-block: 0.5rem;
  border: 1px solid var(--tile-edge);
  border-radius: 1rem;
  background: var(--popover);
  box-shadow: 0 12px 36px -6px #14163a59;
  white-space: nowrap;
}

#dock { bottom: 0.5rem; flex-direction: column; align-items: stretch; gap: 0.25rem; padding-inline: 0.5rem }

/* They wrap, starting with the name, before they'd reach into the room that's left for notices. */
.wide-controls { display: flex; flex-wrap: wrap; align-items: center; gap: 0.25rem; padding-inline: 0.625rem 0.125rem }
#dock strong { flex: 1; line-height: 1.15; white-space: normal }

.progress {
  bottom: 1rem;
  flex-wrap: wrap;
  align-items: center;
  justify-content: center;
  gap: 0 0.375rem;
  padding-inline: 1.125rem;
  pointer-events: none;

  .keys { margin-inline-start: 0.75rem; color: var(--muted-foreground) }
}

.steppers { display: flex; gap: 1rem; margin-inline: 0.75rem 0.375rem; padding-inline: 1rem; border-inline: 1px solid var(--tile-edge) }

.stepper {
  --button: 1.625rem;
  display: grid;
  grid-template-columns: auto 1.5rem auto;
  place-items: center;
  row-gap: 0.125rem;

  small { grid-column: 1 / -1; color: var(--muted-foreground); font-size: 0.6875rem }
  output { font-weight: 600 }
  :global(button) { width: var(--button); min-width: 0; height: var(--button); min-height: 0; padding: 0 }
}

/* Its words go under its icon, which leaves room for the tile's name on a phone. */
.even-out { flex-direction: column; gap: 0.125rem; height: 2.5rem; padding: 0 0.375rem; font-size: 0.6875rem; line-height: 1 }
.even-out :global(svg) { width: 1rem; height: 1rem }

/* Its word changes, and the buttons beside it shouldn't shift when it does. */
.lock { width: 6rem }

@media (width < 54rem) {
  #dock { width: auto; max-width: 28rem }
  .wide-controls { padding-inline: 0.125rem }
  .steppers { order: 1; flex-wrap: wrap; justify-content: space-between; gap: 0.25rem; width: 100%; margin: 0; padding: 0; border: 0 }
  .stepper { grid-template-columns: auto 1.25rem auto }
}

@media (hover: none) {
  .keys { display: none }
}
