// The charts that need no axes.
import ./figures { Part, Week, days, first_hour, trailers }

fn percent(part: Int, whole: Int) -> F64 { F64(part) * 100.0 / F64(whole) }

fn in_thousands(amount: Int) -> Text {
  hundreds = (amount + 50) / 100
  "{hundreds / 10}.{hundreds % 10}k"
}

pub view ColumnChart(week: Week) {
  highest = week.values.max() else return

  <ol class="days">
    for i, amount in week.values key i {
      <li>
        <b>{in_thousands(amount)}</b>
        <div class="bar" style.--share={F64(amount) / F64(highest)}></div>
        <span>{days[i]}</span>
      </li>
    }
  </ol>
}

pub view BarChart(parts: [Part]) {
  highest = parts.map(part => part.amount).max() else return

  <ol class="ranking">
    for part in parts {
      <li>
        <span>{part.name}</span>
        <div class="bar" style.width="{percent(part.amount, highest)}%"></div>
        <b>{part.amount}</b>
      </li>
    }
  </ol>
}

pub view RingChart(parts: [Part], unit: Str) {
  total = parts.sum(part => part.amount)

  <div class="ring">
    <svg viewBox="0 0 100 100" role="img" aria-label="{total.with_commas()} {unit}">
      for i, part in parts {
        <circle
          class="series-{i}"
          cx="50"
          cy="50"
          r="42"
          pathLength="100"
          transform="rotate(-90 50 50)"
          stroke-dasharray="{percent(part.amount, total).to_fixed(1)} 100"
          stroke-dashoffset="-{percent(parts[..i].sum(earlier => earlier.amount), total).to_fixed(1)}"
        />
      }
      <text class="total" x="50" y="52">{total.with_commas()}</text>
      <text x="50" y="65">{unit}</text>
    </svg>
    <ul>
      for i, part in parts {
        <li class="series-{i}">
          <span>{part.name}</span><b>"{percent(part.amount, total).to_fixed(0)}%"</b>
        </li>
      }
    </ul>
  </div>
}

pub view HeatMap() {
  busiest = trailers.flat_map(counts => counts).max() else return

  <div class="heat" style.--periods={trailers[0].size}>
    for dock, counts in trailers key dock {
      <span>"Dock {dock + 1}"</span>
      for period, count in counts key period {
        <b style.--heat="{percent(count, busiest)}%">{count}</b>
      }
    }
    <span>"Hour"</span>
    for period in 0..trailers[0].size { <span>{first_hour + period * 2}</span> }
  </div>
}
