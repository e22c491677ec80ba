// Plays past readings back a minute at a time, through the same rules that give the live verdict.
import time { Date }
import ../share/logged { Logged }
import ../share/verdict { Verdict }
import ../share/watch { Watch }
import ../share/weather { Limit, Measure }

// A limit that applied from one minute, up to but not including another.
pub data Stint { measure: Measure, limit: Limit, start: Moment, end: Moment }

// The times of a night's first and last readings.
pub data Shift { night: Date, first: Moment, last: Moment }

pub type Phase = open | waiting | too_high | missing | no_limits
pub data Span { phase: Phase, start: Moment, end: Moment }

// How a night went. `closed` is the time lost to the weather, to waits and to missing readings.
pub data Outcome {
  spans: List<Span> = [],
  open: time.Seconds = 0s,
  closed: time.Seconds = 0s,
  closures: Int = 0,
}

// Returns an outcome for each shift. The shifts and the log go from oldest to newest.
pub fn play_back(stints: [Stint], log: [Logged], shifts: [Shift]) -> List<Outcome> {
  var watches = stints.map(stint => Watch(stint.limit))
  var outcomes = List<Outcome>(), seen = 0
  for shift in shifts {
    var outcome = Outcome {}
    for minutes in 0..=(shift.last - shift.first) / 1m {
      now = shift.first + 1m * minutes
      while log.get(seen) is some(reading) and reading.at <= now {
        for i, stint in stints { watches[i].observe(reading.sample(stint.measure)) }
        seen += 1
      }

      // The last reading can close the dome, but no time is counted after it.
      outcome.add(verdict_at(stints, watches, now), now, min(now + 1m, shift.last))
    }

    outcomes.push(outcome)
  }

  outcomes
}

fn verdict_at(stints: [Stint], watches: [Watch], now: Moment) -> Verdict {
  var statuses = List<watch.Status>()
  for i, stint in stints {
    if stint.start <= now < stint.end { statuses.push(watches[i].status(now)) }
  }

  verdict.combine(statuses)
}

fn Outcome.add(edit self, said: Verdict, start: Moment, end: Moment) {
  phase = phase_of(said)
  match phase {
    :open => @open += end - start
    :waiting | :too_high | :missing => @closed += end - start
    :no_limits => {}
  }

  previous = @spans.last()?.phase
  if previous == :open and said.is_closed() { @closures += 1 }
  if previous == phase {
    @spans[@spans.size - 1].end = end
  } else {
    @spans.push(Span { phase, start, end })
  }
}

table phase_of(said: Verdict) -> Phase {
  :open       => :open
  :waiting(_) => :waiting
  :too_high   => :too_high
  :missing    => :missing
  :no_limits  => :no_limits
}
