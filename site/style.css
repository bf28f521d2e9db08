@import "stet/look";
@import "./dock_room.css";

@palette { color: #4f52d9 }

:root {
  --desk: light-dark(#f1f2f7, #101116);
  --cell: light-dark(#e6e8f1, #181a22);
  --tile: light-dark(#fff, #20222c);
  --tile-edge: light-dark(#dcdfea, #323545);
  --lock: light-dark(#a35f00, #f2b457);
  --lock-soft: light-dark(#fdf1dc, #3a2f1d);
  --bar-height: 3.5rem;
  --narrow-pane-width: clamp(20.5rem, 27vw, 28rem);
}

html, body { background: var(--desk) }

/* A tile that's scrolled into view stays clear of the top bar. */
html { scroll-padding-top: 5rem }

/* A scroll bar that came and went would resize the grid in the middle of a drag. */
html { overflow-y: scroll }

.pane-heading {
  display: flex;
  align-items: center;
  justify-content: space-between;
  gap: 0.25rem 1rem;
  flex-wrap: wrap;
  min-height: 2.25rem;

  h2 { margin: 0; font-size: 1rem }
  h2 small { margin-inline-start: 0.25rem; font-size: 0.8125rem; font-weight: 400; color: var(--muted-foreground) }
  p { margin: 0; font-size: 0.8125rem; color: var(--muted-foreground) }
}
