import ./figures { first_hour, parcels_today, parcels_yesterday }
import ./plot

const step = 400
const steps = 4
const hours_between_labels = 3

pub view LineChart() {
  today = plot.line(parcels_today, 0, step * steps)

  <div class="chart">
    <p class="legend">
      <span class="today">"Today " <b>{parcels_today.sum().with_commas()}</b></span>
      <span class="yesterday">"Thu " <b>{parcels_yesterday.sum().with_commas()}</b></span>
    </p>
    <div class="amounts">
      for i in reverse 0..=steps { <span>{(i * step).with_commas()}</span> }
    </div>
    <svg
      viewBox="0 0 100 100"
      preserveAspectRatio="none"
      role="img"
      aria-label="Parcels in each hour, today and on Thursday"
    >
      for i in 0..=steps {
        <line x1="0" x2="100" y1={i * 100 / steps} y2={i * 100 / steps}/>
      }
      <polygon points={plot.beneath(today)}/>
      <polyline class="yesterday" points={plot.line(parcels_yesterday, 0, step * steps)}/>
      <polyline class="today" points={today}/>
    </svg>
    <div class="hours">
      for i in 0..parcels_today.size by hours_between_labels { <span>"{first_hour + i}:00"</span> }
    </div>
  </div>
}
