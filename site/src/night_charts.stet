// One night's wind, humidity and verdicts, over the same hours.
import ../../share/logged { samples_of }
import ../../share/weather { Limit, Measure }
import ../../src/nights { Night }
import ./chart { Chart }
import ./timeline { Axis, Hours, Legend, Strip }

pub view NightCharts(night: Night, limits: List<(Measure, Limit)>) {
  (some(first), some(last)) = (night.log.first()?.at, night.log.last()?.at) else return
  axis = Axis.around(first, last)

  <div class="card stack">
    for measure in Measure.all {
      <Chart
        measure={measure}
        samples={samples_of(night.log, measure)}
        limits={limits.filter(it => it.0 == measure).map(it => it.1)}
        axis={axis}
      />
    }
    <div><Strip spans={night.outcome.spans} axis={axis}/><Hours axis={axis}/></div>
    <Legend/>
  </div>
}
