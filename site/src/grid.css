.scale { container-type: inline-size }

/* Everything in a grid is sized in ems, so it all shrinks together when the columns get thin. */
.grid {
  --row: 4.1em;
  --gutter: 0.36em;
  position: relative;
  height: calc(var(--rows) * var(--row));
  font-size: min(var(--largest-text, 1rem), 100cqw / var(--columns) / 5.3);
  user-select: none;
}

.slot {
  position: absolute;
  left: calc(100% * var(--x) / var(--columns));
  top: calc(var(--y) * var(--row));
  width: calc(100% * var(--width) / var(--columns));
  height: calc(var(--height) * var(--row));
  padding: var(--gutter);
}

@media (prefers-reduced-motion: no-preference) {
  .slot {
    transition: var(--slide-time, 240ms) cubic-bezier(0.2, 0.8, 0.2, 1);
    transition-property: left, top, width, height;
  }
}
