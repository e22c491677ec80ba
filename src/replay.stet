// Plays past readings back a minute at a time, through the same rules that give the live verdict.
import time { Date }
import ../share/logged { Logged }
import ../share/verdict { Verdict }
import ../share/watch { Status, Watch }
import ../share/weather { Limit, Measure }
import ./tally { Tally }

// A limit that applied from one minute, up to but not including another.
pub data Stint { equipment_id: Text, measure: Measure, limit: Limit, start: Moment, end: Moment }

// The times of a night's first and last readings.
pub data Shift { night: Date, first: Moment, last: Moment }

// Whether any of its minutes is from `start` up to but not including `end`.
pub fn Shift.overlaps(self, start: Moment, end: Moment) -> Bool { start <= @last and @first < end }

pub type Phase = open | waiting | too_high | missing | no_limits
pub data Span { phase: Phase, start: Moment, end: Moment }

// How a night went. `closed` is the time lost to the weather, to waits and to missing readings.
pub data Outcome {
  spans: List<Span> = [],
  open: time.Seconds = 0s,
  closed: time.Seconds = 0s,
  closures: Int = 0,
}

// Follows the log for every stint. A year has thousands of stints but few different limits, so
// those with the same limit share a watch.
type Lookout {
  watches: List<(Measure, Watch)> = [],
  watch_numbers: List<Int> = [],  // for each stint
  seen: Int = 0,
}

fn Lookout.new(stints: [Stint]) -> Lookout {
  var lookout = Lookout {}, numbers = Map<(Measure, Limit), Int>()
  for Stint { measure, limit, .. } in stints {
    if not numbers.has((measure, limit)) {
      numbers[(measure, limit)] = lookout.watches.size
      lookout.watches.push((measure, Watch(limit)))
    }

    lookout.watch_numbers.push(numbers[(measure, limit)])
  }

  lookout
}

fn Lookout.read_through(edit self, log: [Logged], now: Moment) {
  while log.get(@seen) is some(reading) and reading.at <= now {
    for edit followed in @watches {
      if reading.sample(followed.0) is some(sample) { followed.1.observe(sample) }
    }

    @seen += 1
  }
}

fn Lookout.status(self, stint_number: Int, now: Moment) -> Status {
  @watches[@watch_numbers[stint_number]].1.status(now)
}

// `outcomes` has one for each shift, and `counted` is for all of them together.
pub data Played { outcomes: List<Outcome>, counted: Tally }

// The shifts and the log go from oldest to newest.
pub fn play_back(stints: [Stint], log: [Logged], shifts: [Shift]) -> Played {
  claim result.outcomes.size == shifts.size and result.counted.is_for(stints.size)
  claim result.counted.total() == result.outcomes.sum(it => it.closed / 1m)

  var lookout = Lookout(stints), outcomes = List<Outcome>(), counted = Tally(stints.size)
  for shift in shifts {
    outcomes.push(play_shift(stints, log, shift, edit lookout, edit counted))
  }

  Played { outcomes, counted }
}

fn play_shift(
  stints: [Stint],
  log: [Logged],
  shift: Shift,
  edit lookout: Lookout,
  edit counted: Tally,
) -> Outcome {
  proved require counted.is_for(stints.size)
  claim counted.is_for(stints.size)
  claim counted.total() == (old counted).total() + result.closed / 1m

  var that_night = List<Int>(), outcome = Outcome {}
  for number, stint in stints {
    if shift.overlaps(stint.start, stint.end) { that_night.push(number) }
  }

  var statuses = List<Status>(), unmet = List<Int>()
  length = (shift.last - shift.first) / 1m
  for minutes in 0..=length {
    invariant 0 <= counted.total() - (old counted).total() <= minutes
    invariant outcome.closed.micros() == (counted.total() - (old counted).total()) * 60_000_000

    now = shift.first + 1m * minutes
    lookout.read_through(log, now)
    statuses.clear()
    unmet.clear()
    for number in that_night {
      if not (stints[number].start <= now < stints[number].end) { continue }
      status = lookout.status(number, now)
      statuses.push(status)
      if status is not :clear { unmet.push(number) }
    }

    said = verdict.combine(statuses)
    if minutes < length {
      outcome.add(said, now, 1m)
      counted.count_minute(said, unmet)
    } else {
      // The last reading can close the dome, but no time is counted after it.
      outcome.add(said, now, 0m)
    }
  }

  outcome
}

fn Outcome.add(edit self, said: Verdict, start: Moment, length: Duration) {
  (phase, end) = (phase_of(said), start + length)
  match phase {
    :open => @open += length
    :waiting | :too_high | :missing => @closed += length
    :no_limits => {}
  }

  previous = @spans.last()?.phase
  if previous == :open and said.is_closed() { @closures += 1 }
  if previous == phase {
    @spans[@spans.size - 1].end = end
  } else {
    @spans.push(Span { phase, start, end })
  }
}

table phase_of(said: Verdict) -> Phase {
  :open       => :open
  :waiting(_) => :waiting
  :too_high   => :too_high
  :missing    => :missing
  :no_limits  => :no_limits
}
