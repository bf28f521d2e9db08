import ../rules/catalog { Metric }
import ./charts { BarChart, ColumnChart, HeatMap, RingChart }
import ./counter { Counter }
import ./figures
import ./line_chart { LineChart }
import ./tables { ReportTable }

// What a tile shows beneath its heading.
pub view Content(metric: Metric, rows: Int) {
  match metric {
    :orders => <Counter week={figures.orders}/>
    :on_time => <Counter week={figures.on_time}/>
    :backlog => <Counter week={figures.backlog}/>
    :pick_time => <Counter week={figures.pick_time}/>
    :returns => <Counter week={figures.returns}/>
    :staff => <Counter week={figures.staff}/>
    :throughput => <LineChart/>
    :volume => <ColumnChart week={figures.orders}/>
    :carriers => <RingChart parts={figures.carriers} unit="parcels"/>
    :capacity => <RingChart parts={figures.bays} unit="bays"/>
    :docks => <HeatMap/>
    :delays => <BarChart parts={figures.delays}/>
    :incidents => <ReportTable report={figures.incidents} label={metric.title} tile_rows={rows}/>
    :depots => <ReportTable report={figures.depots} label={metric.title} tile_rows={rows}/>
    :stock => <ReportTable report={figures.stock} label={metric.title} tile_rows={rows}/>
  }
}
