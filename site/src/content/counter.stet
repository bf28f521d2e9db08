import ./figures { Week }
import ./plot

pub view Counter(week: Week) {
  change = week.percent_change()
  (low, high) = (week.values.min() else 0, week.values.max() else 0)

  // The line floats a little above the bottom, so that its lowest day is still shaded.
  points = plot.line(week.values, low - (high - low) / 4, high)

  <div class="counter" class.worse={(change > 0.0) != week.more_is_better}>
    <strong>{week.unit.write(week.today())}</strong>
    <p>
      <b>"{if change > 0.0 { "▲" } else { "▼" }} {change.abs().to_fixed(1)}%"</b>
      " vs Thu"
    </p>
    <svg viewBox="0 0 100 100" preserveAspectRatio="none" aria-hidden="true">
      <polygon points={plot.beneath(points)}/>
      <polyline points={points}/>
    </svg>
  </div>
}
