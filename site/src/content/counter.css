.counter {
  --tone: var(--success);
  --mark: var(--success-mark);
  display: grid;
  grid-template: "value spark" 1fr "change spark" auto / auto minmax(0, 1fr);
  column-gap: 0.8em;
  height: 100%;
  white-space: nowrap;
}

.worse { --tone: var(--destructive); --mark: var(--destructive) }

strong { grid-area: value; align-self: end; font-size: 1.9em; line-height: 1.15; letter-spacing: -0.02em }
p { grid-area: change; margin: 0; color: var(--muted-foreground); font-size: 0.82em }
b { color: var(--tone) }

svg { grid-area: spark; width: 100%; height: 0; min-height: 100%; overflow: visible }
polygon { fill: var(--mark); opacity: 0.12 }
polyline { fill: none; stroke: var(--mark); stroke-width: 0.14em; stroke-linejoin: round; vector-effect: non-scaling-stroke }

@container tile (width < 11em) and (height < 8em) {
  svg { display: none }
}

@container tile (height >= 8em) {
  .counter { grid-template: "value" auto "change" auto "spark" minmax(0, 1fr) / minmax(0, 1fr) }
  strong { font-size: clamp(1.9em, 20cqmin, 4.5em) }
  p { margin-bottom: 0.7em }
}
