// Which limits applied when. A past night is judged by the ticks and revisions of its own time, so
// revising a limit doesn't rewrite the record.
import server/store
import ../share/site_time { minute_of, night_of }
import ../share/weather { Measure }
import ./replay { Stint }
import ./state { Signature, State }

// From one minute, up to but not including another.
pub data Period { start: Moment, end: Moment }

// The minute that a tick or a revision counts from. The clock may have been wrong when it was
// signed, but its id says which two readings it came between.
pub fn counts_from(db: State, id: Str, signed: Signature) -> Moment {
  before = db.readings.all_by(it => it.entered).before(id).reversed().limit(1).values().first()
  after = db.readings.all_by(it => it.entered).after(id).limit(1).values().first()
  place(
    minute_of(signed.at),
    before.map(it => minute_of(it.signed.at)),
    after.map(it => minute_of(it.signed.at)),
  )
}

// `before` and `after` are the minutes in which those two readings were entered.
fn place(own: Moment, before: Moment?, after: Moment?) -> Moment {
  spec earliest = before else min(own, after else own)
  spec latest = after else max(own, earliest + 1m)
  claim if earliest <= latest { earliest <= result <= latest }
  claim if earliest <= own <= latest { result == own }

  // One of the readings has a wrong time itself, and nothing says which.
  if before is some(previous) and after is some(next) and next < previous { return own }

  var counted = own
  if before is some(previous) and own < previous {
    // A night's last minute is in its record, which mustn't change once the night is over.
    is_same_night = after.map(night_of) == night_of(previous)
    counted = if is_same_night { previous } else { previous + 1m }
  }

  min(counted, after else counted)
}

// Each limit's stints, for as long as its equipment was in use.
pub fn during(db: State, period: Period) -> List<Stint> {
  var found = List<Stint>()
  for id in db.equipment.all().keys() {
    published = Measure.all.flat_map(measure => times_published(db, id, measure, period))
    for in_use in times_in_use(db, id, period) {
      for stint in published {
        (start, end) = (max(stint.start, in_use.start), min(stint.end, in_use.end))
        if start < end { found.push(Stint { ..stint, start, end }) }
      }
    }
  }

  found
}

pub fn times_in_use(db: State, id: Str, period: Period) -> List<Period> {
  divide(db, period, db.ticks, id, tick => some(tick.signed))
    .filter(((_, tick)) => tick.is_in_use)
    .map(((lasted, _)) => lasted)
}

// The stints that a limit would have had, if its equipment had always been in use.
fn times_published(db: State, equipment_id: Str, measure: Measure, period: Period) -> List<Stint> {
  revisions = divide(db, period, db.revisions, equipment_id, revision => {
    if revision.measure == measure { some(revision.signed) } else { none }
  })

  revisions.filter_map(((Period { start, end }, revision)) => {
    revision.limit.map(limit => Stint { equipment_id, measure, limit, start, end })
  })
}

// Divides a period among one equipment's ticks or revisions, newest first. Each lasts until a newer
// one counts. `signature` gives none for a change that's to be passed over.
fn divide<T: Copy + Owned>(
  db: State,
  period: Period,
  changes: store.Table<(Text, Text), T>,
  equipment_id: Str,
  signature: fn(T) -> Signature?,
) -> List<(Period, T)> {
  var found = List<(Period, T)>(), end = period.end
  for row in changes.all().under(equipment_id).reversed() {
    if end <= period.start { break }
    change = row.value()
    signed = signature(change) else continue
    start = max(counts_from(db, row.key().1, signed), period.start)
    if start < end { found.push((Period { start, end }, change)) }
    end = min(end, start)
  }

  found
}
