.chart {
  display: grid;
  grid-template: "legend legend" auto "amounts plot" minmax(0, 1fr) ". hours" auto / auto minmax(0, 1fr);
  gap: 0.6em;
  height: 100%;
  padding-right: 1.2em;
  color: var(--muted-foreground);
  font-size: 0.8em;
}

.today { --line: var(--chart-1) }
.yesterday { --line: var(--input); --dashes: dashed; stroke-dasharray: 4 4 }

.legend { grid-area: legend; display: flex; gap: 1em; margin: 0 0 0.5em; white-space: nowrap }
.legend b { color: var(--foreground) }
.legend span::before { content: ""; display: inline-block; width: 1em; margin: 0 0.4em 0.3em 0; border-top: 2px var(--dashes, solid) var(--line) }

/* Each label has no size along its axis, so that it's centered on the value that it names. */
.amounts, .hours { display: flex; justify-content: space-between }
.amounts { grid-area: amounts; flex-direction: column; line-height: 0; text-align: end }
.hours { grid-area: hours }
.hours span { display: flex; justify-content: center; width: 0; white-space: nowrap }

svg { grid-area: plot; width: 100%; height: 100%; overflow: visible }
line, polyline { fill: none; vector-effect: non-scaling-stroke }
line { stroke: var(--tile-edge) }
polygon { fill: var(--chart-1); opacity: 0.13 }
polyline { stroke: var(--line); stroke-width: 0.14em; stroke-linejoin: round }
polyline.today { stroke-width: 0.22em }

@container tile (width < 11em) or (height < 8em) {
  .chart { gap: 0; padding: 0 }
  .amounts, .hours, .yesterday { display: none }
}
