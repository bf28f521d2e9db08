.pane-heading { padding-inline: 5px }

.ruler {
  display: flex;
  margin-block: 0.25rem 0.125rem;
  color: var(--muted-foreground);
  font-size: 0.6875rem;
  line-height: 1.125rem;
  text-align: center;

  span { flex: 1; margin-inline: 0.55%; border-radius: 1rem }
  .covered { background: var(--primary); color: var(--primary-foreground) }
}

/* The desk's color is painted in lines over the cells' color, which leaves the cells. */
.cells {
  --lines: var(--desk) 0.6em, transparent 0 calc(100% - 0.6em), var(--desk) 0;
  isolation: isolate;
  background:
    linear-gradient(90deg, var(--lines)) 0 0 / calc(100% / var(--columns)) 100%,
    linear-gradient(var(--lines)) 0 0 / 100% var(--row),
    var(--cell);
}

.first-cell { visibility: hidden }

.landing { --slide-time: 120ms; z-index: -1 }

.landing::before {
  content: "";
  display: block;
  height: 100%;
  border: 2px dashed var(--ring);
  border-radius: 0.8em;
  background: color-mix(in srgb, var(--ring) 16%, transparent);
}

.invitation {
  position: absolute;
  inset: 18% 0 auto;
  width: min(20rem, 90%);
  margin-inline: auto;
  padding: 1.5rem;
  border: 1px solid var(--tile-edge);
  border-radius: 1rem;
  background: var(--tile);
  font-size: 0.875rem;
  text-align: center;

  h3 { margin: 0 }
  p { margin-block: 0.5rem 1rem; color: var(--muted-foreground) }
}
