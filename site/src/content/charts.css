ol, ul, li { margin: 0; padding: 0; list-style: none }
span { color: var(--muted-foreground); white-space: nowrap }
b { font-weight: 600 }

.days, .ranking, .ring, .heat { height: 100%; font-size: 0.82em }
.bar { border-radius: 0.35em; background: color-mix(in srgb, var(--chart-1) 38%, var(--tile)) }
.days li:last-child .bar, .ranking li:first-child .bar { background: var(--chart-1) }

.days { display: flex; gap: 3% }
.days li { display: flex; flex: 1; flex-direction: column; align-items: center; justify-content: end; min-width: 0; line-height: 1.7em }
.days b { font-size: min(0.92em, 5.2cqw) }
.days .bar { width: 100%; height: calc((100% - 3.4em) * var(--share)) }

.ranking { display: grid; grid-template-columns: auto 1fr auto; column-gap: 0.7em }
.ranking li { display: grid; grid-column: 1 / -1; grid-template-columns: subgrid; align-items: center }
.ranking .bar { height: 55% }
.ranking b { text-align: end }

.series-0 { --series: var(--chart-1) }
.series-1 { --series: #1fa9a0 }
.series-2 { --series: #f0a132 }
.series-3 { --series: light-dark(#b4b9cf, #666b85) }

.ring { display: flex; align-items: center; justify-content: center; gap: 0.7em 1.3em }
.ring svg { flex: 1; min-width: 0; min-height: 0; max-width: 100cqh; height: 100% }
.ring circle { fill: none; stroke: var(--series); stroke-width: 14 }
.ring text { fill: var(--muted-foreground); font-size: 10px; text-anchor: middle }
.ring .total { fill: var(--foreground); font-size: 16px; font-weight: 700 }
.ring ul { display: grid; gap: 0.5em }
.ring li { display: flex; align-items: center; gap: 0.5em }
.ring li::before { content: ""; width: 0.7em; height: 0.7em; border-radius: 0.2em; background: var(--series) }
.ring li span { flex: 1 }

@container tile (width < 15em) and (aspect-ratio < 1.2) {
  .ring { flex-direction: column }
  .ring svg { width: 100% }
  .ring ul { gap: 0 }
}

.heat { display: grid; grid-template: repeat(4, 1fr) auto / auto repeat(var(--periods), minmax(0, 1fr)); gap: 0.25em }
.heat > * { display: grid; place-items: center }
.heat span { padding-inline: 0.2em }
.heat b { border-radius: 0.35em; background: color-mix(in srgb, light-dark(#2dbcb2, #0f7d76) var(--heat), var(--desk)) }

/* People can lower a tile's minimum, so each chart gives up its details when it gets very small. */
@container tile (height < 8em) {
  .ring ul, .ring text, .heat span { display: none }
  .heat { grid-template: repeat(4, 1fr) / repeat(var(--periods), 1fr) }
  .ranking, .heat { font-size: 0.72em }
}

@container tile (width < 11em) {
  .days, .heat { font-size: 0.62em }
  .days li:not(:last-child) b { visibility: hidden }
  .days b { font-size: 1em }
}
