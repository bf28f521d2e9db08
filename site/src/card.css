.face {
  container: tile / size;
  display: flex;
  flex-direction: column;
  gap: 0.4em;
  height: 100%;
  padding: 0.65em 0.8em 0.75em;
  overflow: hidden;
  border: 1px solid var(--face-edge, var(--tile-edge));
  border-radius: 0.8em;
  background: var(--face-band, none) top / 100% 2.7em no-repeat var(--tile);
  box-shadow: var(--face-shadow, 0 1px 2px #1b1e3c0f);
  line-height: 1.25;
  transition: box-shadow 150ms, border-color 150ms;
}

.heading { display: flex; flex: none; align-items: center; gap: 0.5em; height: 1.7em }

h3 {
  flex: 1;
  margin: 0;
  overflow: hidden;
  font-size: max(0.95em, 8px);
  font-weight: 600;
  white-space: nowrap;
  text-overflow: ellipsis;
}

.order {
  display: grid;
  flex: none;
  place-content: center;
  width: 1.7em;
  height: 1.7em;
  border-radius: 0.5em;
  background: var(--secondary);
  color: var(--muted-foreground);
  font-size: 0.78em;
  font-weight: 600;
}

.content { flex: 1; min-height: 0 }
