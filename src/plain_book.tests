// A slow, plain model of the book, written from NOTES.md. It shares only types with the real code,
// and has to stay that way, or one slip would change both.
import ../share/verdict { Verdict }
import ../share/watch { Status }
import ../share/weather { Conditions, Limit, Measure }

// The model counts minutes from 10:00 in Chile on 1 March 2027, so a new night begins at 120.
pub fn moment(minute: Int) -> Moment { Moment.from_seconds(1_803_906_000) + 1m * minute }

pub type Piece = dome | mirror | laser

pub data PlainReading { minute: Int, conditions: Conditions }
pub data PlainTick { minute: Int, piece: Piece, is_in_use: Bool }
pub data PlainRevision { minute: Int, piece: Piece, measure: Measure, limit: Limit?, reason: Text }
pub data PlainLimit { piece: Piece, measure: Measure, limit: Limit, reason: Text }

// Each list is in the order that it was typed in. A correction overwrites its reading.
pub data PlainBook {
  readings: List<PlainReading> = [],
  ticks: List<PlainTick> = [],
  revisions: List<PlainRevision> = [],
  retired: Set<Piece> = Set(),
}

pub fn PlainBook.is_in_use(self, piece: Piece, minute: Int) -> Bool {
  @ticks.last_where(it => it.piece == piece and it.minute <= minute)?.is_in_use else false
}

pub fn PlainBook.limit_of(self, piece: Piece, measure: Measure, minute: Int) -> PlainLimit? {
  newest = try @revisions.last_where(
    it => it.piece == piece and it.measure == measure and it.minute <= minute
  )
  PlainLimit { piece, measure, limit: try newest.limit, reason: newest.reason }
}

pub fn PlainBook.limits_at(self, minute: Int) -> List<PlainLimit> {
  Piece.all
    .filter(piece => @is_in_use(piece, minute))
    .flat_map(piece => Measure.all.filter_map(measure => @limit_of(piece, measure, minute)))
}

// An operator with a kitchen timer, who says what one limit allows in each minute through `last`.
pub fn PlainBook.statuses(self, measure: Measure, limit: Limit, last: Int) -> List<Status> {
  var said = List<Status>(), good_through = -1
  var timer: Int? = none
  for minute in 0..=last {
    if minute > good_through { timer = none }
    for reading in @readings {
      if reading.minute != minute { continue }
      shown = if measure is :wind { reading.conditions.wind } else { reading.conditions.humidity }
      level = shown else {
        (timer, good_through) = (none, -1)
        continue
      }

      good_through = minute + 30
      has_rung = timer is some(left) and left < 0
      if level >= (if has_rung { limit.close_at } else { limit.reopen_below }) {
        timer = none
      } else if timer is none {
        timer = limit.wait_minutes
      }
    }

    said.push(match timer {
      _ if minute > good_through => :missing
      none => :too_high
      some(left) if left > 0 => :waiting(moment(minute + left))
      some(_) => :clear
    })

    timer = timer.map(left => left - 1)
  }

  said
}

// The worst status decides.
pub fn plain_verdict(statuses: [Status]) -> Verdict {
  worst = statuses.max_by(status => match status {
    :clear => (0, moment(0))
    :waiting(until) => (1, until)
    :missing => (2, moment(0))
    :too_high => (3, moment(0))
  })

  match worst {
    none => :no_limits
    some(:clear) => :open
    some(:waiting(until)) => :waiting(until)
    some(:missing) => :missing
    some(:too_high) => :too_high
  }
}
