/*
  The room that's kept for the dock, which floats at the bottom of the window with the selected
  tile's controls. The other sheets only use these variables, and src/dock_room.stet does the
  measuring.

  A media query can't use a variable, so each sheet that's named here has the width written out.

  75rem and up   The panes are side by side. The dock keeps to the wide one, and notices go beside it.
  Under 75rem    The dock lies over both panes, and notices go above it.
  Under 60rem    The narrow pane goes below the wide one, and scrolls with the page (app.css, narrow_pane.css).
  Under 54rem    The dock is laid out for a phone, and so is taller (dock.css, narrow_settings.css).
  Under 22.5rem  Its controls wrap by themselves, and it's taller again.
*/
:root {
  /* The dock reports its height once it has appeared. The usual room is kept for it before then. */
  --dock-room: max(var(--usual-dock-room), var(--dock-height, 0px) + 1.25rem);
  --usual-dock-room: 8.5rem;

  /* How far the dock stays from the window's right side. */
  --dock-right: calc(var(--narrow-pane-width) + 2rem);

  /* The padding that lets the last tiles scroll clear. At first the grid's spare rows are enough. */
  --room-under-wide: 0px;
  --room-under-narrow: 0.5rem;
  --room-under-both: 1.25rem;

  @media (width < 75rem) { --dock-right: 0.5rem }

  /* The wide grid's spare rows are lower here, so they need a little more. The narrow one has none. */
  @media (60rem <= width < 75rem) {
    --room-under-wide: 2rem;
    --room-under-narrow: var(--dock-room);
  }

  @media (width < 60rem) { --room-under-both: var(--dock-room) }
  @media (width < 54rem) { --usual-dock-room: 12rem }
  @media (width < 22.5rem) { --usual-dock-room: 17rem }
}

.toasts.clear-of-dock {
  @media (width < 75rem) { --toasts-inset: auto 1rem var(--dock-room) auto }
}

/* A tile that's scrolled into view stays clear of the dock. */
html { scroll-padding-bottom: var(--dock-room) }
