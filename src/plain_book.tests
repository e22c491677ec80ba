// A slow, plain model of the book, written from NOTES.md. It shares only types with the real code,
// and has to stay that way, or one slip would change both.
import ../share/trial_scope { Scope }
import ../share/verdict { Verdict }
import ../share/watch { Status }
import ../share/weather { Conditions, Level, Limit, Measure }
import ./losses { Hold, Losses }
import ./replay { Outcome, Phase, Span }

// The model counts minutes from 10:00 in Chile on 1 March 2027, so a new night begins at 120.
pub fn moment(minute: Int) -> Moment { Moment.from_seconds(1_803_906_000) + 1m * minute }

pub type Piece = dome | mirror | laser

pub data PlainReading { minute: Int, conditions: Conditions }
pub data PlainTick { minute: Int, piece: Piece, is_in_use: Bool }
pub data PlainRevision { minute: Int, piece: Piece, measure: Measure, limit: Limit?, reason: Text }
pub type PlainChange = revised(Measure, Limit?) | handed_over(from: Text, to: Text)
pub data PlainLimit { piece: Piece, measure: Measure, limit: Limit, reason: Text }

// Each list is in the order that it was typed in. A correction overwrites its reading.
pub data PlainBook {
  readings: List<PlainReading> = [],
  ticks: List<PlainTick> = [],
  revisions: List<PlainRevision> = [],
  changes: List<(Piece, PlainChange)> = [],
  retired: Set<Piece> = Set(),
}

pub fn PlainBook.is_in_use(self, piece: Piece, minute: Int) -> Bool {
  @ticks.last_where(it => it.piece == piece and it.minute <= minute)?.is_in_use else false
}

// The minute that a tick or a revision counts from, if the clock said `shown`. `before` and `after`
// have the minutes in which the readings before and after it were entered, by a right clock.
pub fn plain_start(shown: Int, before: [Int], after: [Int]) -> Int {
  if after.first() is some(next) and shown > next { return next }
  previous = before.last() else return shown
  if shown >= previous { return shown }
  night_went_on = after.any(it => night_number(it) == night_number(previous))
  if night_went_on { previous } else { previous + 1 }
}

pub fn PlainBook.engineer_of(self, piece: Piece) -> Text {
  for (changed, change) in reverse @changes {
    if changed == piece and change is :handed_over(_, receiver) { return receiver }
  }

  "Ines"
}

pub fn PlainBook.accepts_reading(self, minute: Int, typed_in: Int) -> Bool {
  minute == typed_in or @readings.all(it => it.minute != minute)
}

pub fn PlainBook.correct(edit self, number: Int, wind: Level?, humidity: Level?) {
  edit reading = @readings[number]
  is_ordinary = humidity is not none or not reading.conditions.is_wind_only
  reading.conditions = Conditions { wind, humidity, is_wind_only: not is_ordinary }
}

pub fn PlainBook.limit_of(self, piece: Piece, measure: Measure, minute: Int) -> PlainLimit? {
  newest = try @revisions.last_where(
    it => it.piece == piece and it.measure == measure and it.minute <= minute
  )
  PlainLimit { piece, measure, limit: try newest.limit, reason: newest.reason }
}

pub fn PlainBook.limits_at(self, minute: Int) -> List<PlainLimit> {
  Piece.all
    .filter(piece => @is_in_use(piece, minute))
    .flat_map(piece => Measure.all.filter_map(measure => @limit_of(piece, measure, minute)))
}

pub fn PlainBook.uncovered_at(self, minute: Int) -> List<Piece> {
  covered = @limits_at(minute).map(it => it.piece)
  Piece.all.filter(piece => @is_in_use(piece, minute) and not covered.has(piece))
}

// An operator with a kitchen timer, who says what one limit allows in each minute through `last`.
pub fn PlainBook.statuses(self, measure: Measure, limit: Limit, last: Int) -> List<Status> {
  var said = List<Status>(), good_through = -1
  var timer: Int? = none
  for minute in 0..=last {
    if minute > good_through { timer = none }
    for reading in @readings {
      if reading.minute != minute { continue }
      if measure is :humidity and reading.conditions.is_wind_only { continue }
      shown = if measure is :wind { reading.conditions.wind } else { reading.conditions.humidity }
      level = shown else {
        (timer, good_through) = (none, -1)
        continue
      }

      good_through = minute + 30
      has_rung = timer is some(left) and left < 0
      if level >= (if has_rung { limit.close_at } else { limit.reopen_below }) {
        timer = none
      } else if timer is none {
        timer = limit.wait_minutes
      }
    }

    said.push(match timer {
      _ if minute > good_through => :missing
      none => :too_high
      some(left) if left > 0 => :waiting(moment(minute + left))
      some(_) => :clear
    })

    timer = timer.map(left => left - 1)
  }

  said
}

// The worst status decides.
pub fn plain_verdict(statuses: [Status]) -> Verdict {
  worst = statuses.max_by(status => match status {
    :clear => (0, moment(0))
    :waiting(until) => (1, until)
    :missing => (2, moment(0))
    :too_high => (3, moment(0))
  })

  match worst {
    none => :no_limits
    some(:clear) => :open
    some(:waiting(until)) => :waiting(until)
    some(:missing) => :missing
    some(:too_high) => :too_high
  }
}

// What one limit allowed in one minute.
pub data Judged { piece: Piece, measure: Measure, status: Status }

// What each limit allowed in each minute through `last`, given which applied when.
fn PlainBook.judge(self, last: Int, applying: fn(Int) -> List<PlainLimit>) -> List<List<Judged>> {
  var statuses = Map<(Measure, Limit), List<Status>>(), minutes = List<List<Judged>>()
  for minute in 0..=last {
    var judged = List<Judged>()
    for PlainLimit { piece, measure, limit, .. } in applying(minute) {
      if not statuses.has((measure, limit)) {
        statuses[(measure, limit)] = @statuses(measure, limit, last)
      }

      judged.push(Judged { piece, measure, status: statuses[(measure, limit)][minute] })
    }

    minutes.push(judged)
  }

  minutes
}

fn verdict_on(judged: [Judged]) -> Verdict { plain_verdict(judged.map(it => it.status)) }

// The verdict in each minute through `last`, by the ticks and limits of that minute.
pub fn PlainBook.verdicts(self, last: Int) -> List<Verdict> {
  @judge(last, minute => @limits_at(minute)).map(it => verdict_on(it))
}

// The verdict in each minute through `now`, on the side of a trial where one piece's limit for one
// measure is `limit`.
pub fn PlainBook.trial_verdicts(
  self,
  tried: (Piece, Measure),
  limit: Limit?,
  scope: Scope,
  now: Int,
) -> List<Verdict> {
  var in_trial = List<PlainLimit>()
  for piece in Piece.all {
    for measure in Measure.all {
      if (piece, measure) == tried {
        if limit is some(own) {
          in_trial.push(PlainLimit { piece, measure, limit: own, reason: "" })
        }
      } else if scope is not :alone and (piece == tried.0 or not @retired.has(piece)) {
        if @limit_of(piece, measure, now) is some(published) { in_trial.push(published) }
      }
    }
  }

  judged = @judge(now, minute => in_trial.filter(it => {
    @is_in_use(it.piece, minute) or (it.piece == tried.0 and scope is not :as_ticked)
  }))

  judged.map(it => verdict_on(it))
}

// The table of lost time for some nights that were over by `last`. `ids` has each piece's id.
pub fn PlainBook.lost(self, nights: [List<PlainReading>], last: Int, ids: [Text]) -> Losses {
  record = @judge(last, minute => @limits_at(minute))
  minutes = nights.flat_map(taken => record[taken[0].minute..taken[taken.size - 1].minute])
  holders = minutes
    .filter(judged => verdict_on(judged) is not :missing)
    .map(judged => judged.filter(it => it.status is not :clear).map(it => (it.piece, it.measure)))

  // These are in the order that breaks a tie.
  var holds = List<Hold>()
  for piece in [Piece.dome, Piece.laser, Piece.mirror] {
    for measure in [Measure.wind, Measure.humidity] {
      held = holders.count(it => it.has((piece, measure)))
      alone = holders.count(it => it == [(piece, measure)])
      if held == 0 { continue }
      holds.push(Hold {
        equipment_id: ids[Int(piece)],
        equipment: piece.name,
        measure,
        held,
        alone,
      })
    }
  }

  Losses {
    holds: holds.sorted_by(it => -it.held).sorted_by(it => -it.alone),
    several: holders.count(it => it.size > 1),
    missing: minutes.count(judged => verdict_on(judged) is :missing),
  }
}

// The readings of each night that has any, in the order taken. The newest night comes first.
pub fn PlainBook.nights(self) -> List<List<PlainReading>> {
  var found = List<List<PlainReading>>()
  for number in reverse 0..=(@readings.map(it => night_number(it.minute)).max() else 0) {
    taken = @readings.filter(it => night_number(it.minute) == number)
    if not taken.is_empty() { found.push(taken.sorted_by(it => it.minute)) }
  }

  found
}

pub fn night_number(minute: Int) -> Int { (minute + 22 * 60) / (24 * 60) }

// How each of those nights went, given the verdict in every minute.
pub fn PlainBook.outcomes(self, verdicts: [Verdict]) -> List<Outcome> {
  @nights().map(taken => plain_outcome(verdicts, taken[0].minute, taken[taken.size - 1].minute))
}

fn plain_outcome(verdicts: [Verdict], first: Int, last: Int) -> Outcome {
  phases = verdicts[first..last + 1].map(plain_phase)
  var spans = List<Span>(), began = 0
  for i, phase in phases {
    if phases.get(i + 1) == phase { continue }
    spans.push(Span { phase, start: moment(first + began), end: moment(min(first + i + 1, last)) })
    began = i + 1
  }

  var outcome = Outcome { spans }
  for i in 0..last - first {
    if phases[i] is :open { outcome.open += 1m }
    if phases[i] is not :open | :no_limits { outcome.closed += 1m }
    if phases[i] is :open and phases[i + 1] is not :open | :no_limits { outcome.closures += 1 }
  }

  outcome
}

table plain_phase(said: Verdict) -> Phase {
  :open       => :open
  :waiting(_) => :waiting
  :too_high   => :too_high
  :missing    => :missing
  :no_limits  => :no_limits
}
