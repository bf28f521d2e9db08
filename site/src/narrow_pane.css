section { --largest-text: clamp(0.8125rem, 1vw, 1rem); display: flex; flex-direction: column }

.segmented :global(button) { min-width: 0; width: 1.75rem; padding-inline: 0 }
.segmented :global(button[aria-pressed="true"]) { background: var(--primary); color: var(--primary-foreground) }

#narrow-note, #narrow-size, small { font-size: 0.75rem; line-height: 1.125rem }
#narrow-note { margin: 0.25rem 0 0; color: var(--muted-foreground) }
#narrow-size { margin: 0 0 0.4375rem; font-weight: 600 }

/* Its padding leaves room for a button's focus ring. */
#left-out {
  display: flex;
  flex: none;
  flex-wrap: wrap;
  align-items: center;
  gap: 0.25rem;
  margin: -0.25rem -0.25rem 0.25rem;
  padding: 0.25rem;

  small { color: var(--muted-foreground) }
  button { gap: 0.25rem; padding-inline: 0.5rem; border: 1px solid var(--tile-edge); font-size: 0.75rem }
  button:not(:hover) { background: var(--tile) }
}

.device {
  display: flex;
  flex: 1;
  min-height: 0;
  overflow: hidden;
  border: 7px solid light-dark(#23253a, #393c50);
  border-radius: 1.75rem;
  background: var(--cell);
  box-shadow: 0 16px 32px -16px #1b1e3c66;
}

.screen {
  flex: 1;
  min-width: 0;
  padding: 0.5rem 0.5rem var(--room-under-narrow);
  overflow: hidden scroll;
  scrollbar-width: thin;
  outline-offset: -3px;
}

.body { height: 100%; cursor: pointer }
.selected { --face-edge: var(--ring); --face-shadow: 0 0 0 1px var(--ring) }

.nothing { margin: 6rem 2rem; color: var(--muted-foreground); text-align: center }

@media (width >= 60rem) {
  section {
    position: sticky;
    top: calc(var(--bar-height) + 1rem);
    height: calc(100dvh - var(--bar-height) - 2.25rem);
  }

  #left-out { max-height: 30%; overflow-y: auto; scrollbar-width: thin }
}

@media (width < 60rem) {
  section { width: min(100%, 26rem); margin-inline: auto }
}

@media (prefers-reduced-motion: no-preference) {
  .screen { scroll-behavior: smooth }
}
