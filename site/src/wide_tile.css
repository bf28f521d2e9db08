.body { height: 100%; border-radius: 0.8em; cursor: grab; -webkit-touch-callout: none }

.tile:hover { --face-shadow: 0 3px 10px #1b1e3c1f }

.tile.selected { --face-edge: var(--ring); --face-shadow: 0 0 0 1px var(--ring); z-index: 1 }

.tile:focus-visible { border-radius: 1.1em; outline-offset: -1px }

.ring { position: absolute; inset: 0; border-radius: 1.1em; outline: 2px solid var(--ring); outline-offset: -1px; pointer-events: none }

/* The keys act on the tile that has the focus, and a browser shows no ring if a pointer put it there. */
.tile:is(.selected, :not(:focus-within)) > .ring { display: none }

.tile.held {
  --face-edge: var(--ring);
  --face-shadow: 0 0 0 1px var(--ring), 0 18px 40px -8px #14163a66;
  z-index: 2;

  .body { cursor: grabbing; opacity: 0.96 }
}

.gliding { --slide-time: 0s }

.locked {
  --face-edge: color-mix(in srgb, var(--lock) 45%, var(--tile));
  --face-band: repeating-linear-gradient(-45deg, var(--lock-soft) 0 0.45em, transparent 0 0.9em);

  .body { cursor: default }
}

.lock {
  display: grid;
  flex: none;
  place-content: center;
  width: 1.9em;
  height: 1.9em;
  min-height: 0;
  margin-inline: -0.4em;
  padding: 0;
  border-radius: 0.5em;
  color: var(--input);
  font-size: 1em;

  &:hover { background: var(--secondary) }
  &[aria-pressed="true"] { background: var(--lock); color: var(--tile) }
}

.lock :global(svg) { width: 1.05em; height: 1.05em }

/* It sits on the tile's top edge, where it takes no room from the title. */
.mark {
  --size: max(1.4em, 11px);
  position: absolute;
  right: 3em;
  bottom: calc(100% - 1.2em);
  display: grid;
  place-content: center;
  width: calc(1.4 * var(--size));
  height: var(--size);
  border-radius: var(--size);
  background: var(--primary);
  color: var(--primary-foreground);

  &.left-out { background: var(--foreground); color: var(--tile) }
}

.mark :global(svg) { width: calc(0.7 * var(--size)); height: calc(0.7 * var(--size)) }

/* The thinnest tiles need the room for their titles. Hiding what has the focus would drop a held tile. */
@container tile (width < 11em) {
  .tile:not(:hover, .locked) .lock:not(:focus) { display: none }
}

.grip { --reach: max(0.9em, 9px); position: absolute; touch-action: none }

[data-grip="left"], [data-grip="right"] { inset-block: 1em; width: var(--reach); cursor: ew-resize }
[data-grip="bottom"] { inset-inline: 1em; bottom: 0; height: var(--reach); cursor: ns-resize }
[data-grip^="bottom_"] { bottom: 0; width: 24px; height: 24px; cursor: nwse-resize }
[data-grip="bottom_left"] { scale: -1 1; cursor: nesw-resize }
[data-grip$="left"] { left: 0 }
[data-grip$="right"] { right: 0 }

[data-grip^="bottom_"]::after {
  content: "";
  position: absolute;
  inset: auto calc(var(--gutter) + 3px) calc(var(--gutter) + 3px) auto;
  width: 9px;
  height: 9px;
  border: solid var(--corner, transparent);
  border-width: 0 2px 2px 0;
  border-bottom-right-radius: 0.55em;
}

[data-grip="bottom_right"] { --corner: color-mix(in srgb, var(--input) 55%, transparent) }
.tile:is(:hover, .selected) .grip { --corner: var(--ring) }

/* A finger that's only scrolling shouldn't catch a grip, so a tile has to be tapped first. */
@media (hover: none) {
  .tile:not(.selected) .grip { display: none }
}

/* On a phone the lock is too small to press, and the dock has one. */
@media (width < 36rem) {
  .lock { pointer-events: none }
  .lock[aria-pressed="false"] { display: none }
}
