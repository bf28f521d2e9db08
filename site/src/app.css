header {
  position: sticky;
  top: 0;
  z-index: 10;
  display: flex;
  align-items: center;
  gap: 0.625rem;
  height: var(--bar-height);
  padding-inline: 1.5rem;
  border-bottom: 1px solid var(--tile-edge);
  background: var(--tile);

  h1 { margin: 0; font-size: 1.0625rem; white-space: nowrap }
  p { margin: 0 0.25rem; color: var(--muted-foreground); font-size: 0.8125rem }
}

main {
  display: grid;
  grid-template-columns: minmax(0, 1fr) var(--narrow-pane-width);
  align-items: start;
  gap: 1.5rem;
  max-width: 110rem;
  margin-inline: auto;
  padding: 1rem 1.5rem var(--room-under-both) 1.25rem;
}

main > div { padding-bottom: var(--room-under-wide) }

@media (width < 60rem) {
  header { padding-inline: 0.75rem }
  header p { display: none }
  main { grid-template-columns: minmax(0, 1fr); padding-inline: 0.5rem }
}

@media (width < 32rem) {
  header h1 { position: absolute; clip-path: inset(50%) }
}
