// A night's readings of one measure, drawn against the limits. Places are percentages, so that the
// drawing can stretch while its text doesn't.
import ../../share/site_time { clock }
import ../../share/weather { Level, Limit, Measure, Sample, shelf_life }
import ../../share/words
import ./parts { MeasureIcon }
import ./timeline { Axis }

// The levels at the bottom and the top of a chart, in tenths.
data Scale { low: Int, high: Int }

fn Scale.around(levels: [Level]) -> Scale {
  (low, high) = (levels.min()?.units else 0, levels.max()?.units else 0)
  margin = max((high - low) / 6, 10)
  Scale { low: low - margin, high: high + margin }
}

fn Scale.place(self, level: Level) -> F64 { 100.0 * F64(@high - level.units) / F64(@high - @low) }

// Of several `limits`, it draws the lowest closing level and the lowest reopening one.
pub view Chart(measure: Measure, samples: List<Sample>, limits: List<Limit>, axis: Axis) {
  live close_at = limits.map(it => it.close_at).min()
  live reopen_below = limits.map(it => it.reopen_below).min()
  live levels = samples.filter_map(it => it.level)
  live scale = Scale.around(@levels + [@close_at, @reopen_below].filter_map(it => it))

  <figure class="chart {measure.name}">
    <figcaption class="row">
      <MeasureIcon measure={measure}/>
      <strong>{measure.title}</strong>
      <span class="muted">{extent(measure, @levels)}</span>
      if @close_at is some(high) and @reopen_below is some(low) {
        <span class="row end">
          <small class="key close">"Close at {words.amount(measure, high)}"</small>
          <small class="key reopen">"Reopen below {words.amount(measure, low)}"</small>
        </span>
      }
    </figcaption>
    <svg role="img" aria-label="{measure.title} through the night">
      for hour in axis.hours() key hour {
        <line class="grid" x1="{axis.place(hour)}%" x2="{axis.place(hour)}%" y1="0" y2="100%"/>
      }
      if @close_at is some(level) {
        <rect class="danger-zone" width="100%" height="{@scale.place(level)}%"/>
        <LimitLine class="close" y={@scale.place(level)}/>
      }
      if @reopen_below is some(level) { <LimitLine class="reopen" y={@scale.place(level)}/> }
      <Trace measure={measure} samples={samples} axis={axis} scale={@scale}/>
    </svg>
  </figure>
}

fn extent(measure: Measure, levels: [Level]) -> Text {
  (some(low), some(high)) = (levels.min(), levels.max()) else return "No readings"
  "{words.number(low)} to {words.amount(measure, high)}"
}

view LimitLine(y: F64, ...line) {<line x1="0" x2="100%" y1="{y}%" y2="{y}%" .../>}

// The line breaks wherever a reading is missing, so that it never suggests weather that nobody saw.
view Trace(measure: Measure, samples: List<Sample>, axis: Axis, scale: Scale) {
  for i, sample in samples key i {
    x = axis.place(sample.at)
    if sample.level is some(level) {
      y = scale.place(level)
      if samples.get(i + 1) is some(next)
          and next.level is some(next_level)
          and next.at - sample.at <= shelf_life {
        <line
          class="trace"
          x1="{x}%"
          y1="{y}%"
          x2="{axis.place(next.at)}%"
          y2="{scale.place(next_level)}%"
        />
      }
      <circle
        cx="{x}%"
        cy="{y}%"
        r="3"
        data-tip="{clock(sample.at)}: {words.amount(measure, level)}"
      />
    } else {
      <line
        class="blank"
        x1="{x}%"
        x2="{x}%"
        y1="0"
        y2="100%"
        data-tip="{clock(sample.at)}: blank"
      />
    }
  }
}
