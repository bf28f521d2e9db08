section { --largest-text: clamp(0.8125rem, 1vw, 1rem); display: flex; flex-direction: column }

.segmented :global(button) { min-width: 0; width: 1.75rem; padding-inline: 0 }
.segmented :global(button[aria-pressed="true"]) { background: var(--primary); color: var(--primary-foreground) }

#narrow-note { margin: 0.25rem 0 0.4375rem; color: var(--muted-foreground); font-size: 0.75rem; line-height: 1.125rem }

.device {
  display: flex;
  flex: 1;
  min-height: 0;
  overflow: hidden;
  border: 7px solid light-dark(#23253a, #393c50);
  border-radius: 1.75rem;
  background: var(--cell);
  box-shadow: 0 16px 32px -16px #1b1e3c66;
}

.screen { flex: 1; min-width: 0; padding: 0.5rem; overflow: hidden scroll; scrollbar-width: thin; outline-offset: -3px }

.tile { cursor: pointer }
.selected { --face-edge: var(--ring); --face-shadow: 0 0 0 1px var(--ring) }

.nothing { margin: 6rem 2rem; color: var(--muted-foreground); text-align: center }

@media (min-width: 60rem) {
  section {
    position: sticky;
    top: calc(var(--bar-height) + 1rem);
    height: calc(100dvh - var(--bar-height) - 2.25rem);
  }
}

@media (width < 60rem) {
  section { width: min(100%, 26rem); margin-inline: auto }
}

@media (prefers-reduced-motion: no-preference) {
  .screen { scroll-behavior: smooth }
}
