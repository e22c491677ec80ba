// A night drawn from left to right, as a strip that's colored by what the dome was allowed to do.
import time { Date }
import ../../share/site_time { clock }
import ../../src/replay { Phase, Span }

// The stretch of time that a drawing covers.
pub data Axis { start: Moment, end: Moment } where start < end

// Whole hours that cover both times, and at least four of them.
pub fn Axis.around(first: Moment, last: Moment) -> Axis {
  start = first.round_down(1h)
  Axis { start, end: max((last + 1m).round_up(1h), start + 4h) }
}

// From 19:00 to 08:00, so that nights line up in a list. It's longer if the readings were.
pub fn Axis.of_night(night: Date, spans: [Span]) -> Axis {
  noon = site_time.start_of_night(night)
  (dusk, dawn) = (noon + 7h, noon + 20h)
  Axis {
    start: min(spans.first()?.start else dusk, dusk),
    end: max(spans.last()?.end else dawn, dawn),
  }
}

// How far along a time is, as a percentage.
pub fn Axis.place(self, at: Moment) -> F64 {
  100.0 * (at - @start).float_seconds() / (@end - @start).float_seconds()
}

// The hours to mark. A long night has fewer, so that their labels fit on a phone.
pub fn Axis.hours(self) -> List<Moment> {
  length = (@end - @start) / 1h
  step = max(1, length.ceil_div(6))
  List.filled_by(length / step + 1, i => @start + 1h * (i * step))
}

table phase_title(phase: Phase) -> Str {
  :open      => "Clear"
  :waiting   => "Waiting"
  :too_high  => "Too high"
  :missing   => "No reading"
  :no_limits => "No limits"
}

fn describe(span: Span) -> Text {
  "{phase_title(span.phase)} {clock(span.start)}–{clock(span.end)}"
}

pub view Strip(spans: List<Span>, axis: Axis) {
  live summary = spans.map(describe).join(", ")

  <div class="strip" role="img" tabindex="0" aria-label={@summary} data-tip={@summary}>
    for span in spans key span.start {
      <span
        class="phase-{span.phase.name}"
        style.left="{axis.place(span.start)}%"
        style.width="{axis.place(span.end) - axis.place(span.start)}%"
        data-tip={describe(span)}
      ></span>
    }
  </div>
}

// A strip in words, for those who can't get at its tooltip.
pub view Stretches(spans: List<Span>) {
  <ol class="stretches">
    for span in spans key span.start {
      <li>
        <span class="phase-{span.phase.name}"></span>
        "{clock(span.start)} to {clock(span.end)} {phase_title(span.phase).lower_ascii()}"
      </li>
    }
  </ol>
}

pub view Hours(axis: Axis) {
  <div class="hours" aria-hidden="true">
    for hour in axis.hours() key hour {
      <span style.left="{axis.place(hour)}%">{clock(hour)}</span>
    }
  </div>
}

pub view Legend() {
  <ul class="legend">
    for phase in Phase.all {
      <li><span class="phase-{phase.name}"></span>{phase_title(phase)}</li>
    }
  </ul>
}
