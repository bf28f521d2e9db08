import ../rules/catalog { Metric }
import ./counter { Counter }
import ./figures
import ./line_chart { LineChart }

// What a tile shows beneath its heading.
pub view Content(metric: Metric) {
  match metric {
    :orders => <Counter week={figures.orders}/>
    :on_time => <Counter week={figures.on_time}/>
    :backlog => <Counter week={figures.backlog}/>
    :pick_time => <Counter week={figures.pick_time}/>
    :returns => <Counter week={figures.returns}/>
    :staff => <Counter week={figures.staff}/>
    :throughput => <LineChart/>
    else => {}
  }
}
