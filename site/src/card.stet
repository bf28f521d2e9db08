// The face of a tile, which is the same in both layouts.
import ./content/content { Content }
import ./rules/catalog { Metric }
import ./session

// `children` go at the end of the heading.
pub view Card(metric: Metric, rows: Int, children: view()) {
  <div class="face">
    <div class="heading">
      if session.reading_order.find(metric) is some(position) {
        <span class="order">{position + 1}</span>
      }
      <h3>{metric.title}</h3>
      children()
    </div>
    <div class="content"><Content metric={metric} rows={rows}/></div>
  </div>
}
