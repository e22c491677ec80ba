// Which limits applied when. A past night is judged by the ticks and revisions of its own time, so
// revising a limit doesn't rewrite the record.
import ../share/site_time { minute_of, night_of }
import ../share/weather { Measure }
import ./replay { Stint }
import ./state { Revision, Signature, State }

// The minute that a tick or a revision counts from. The clock may have been wrong when it was
// signed, but its id says which two readings it came between.
pub fn counts_from(db: State, id: Str, signed: Signature) -> Moment {
  before = db.readings.all_by(it => it.entered).before(id).reversed().limit(1).values().first()
  after = db.readings.all_by(it => it.entered).after(id).limit(1).values().first()
  place(
    minute_of(signed.at),
    before.map(it => minute_of(it.signed.at)),
    after.map(it => minute_of(it.signed.at)),
  )
}

// `before` and `after` are the minutes in which those two readings were entered.
fn place(own: Moment, before: Moment?, after: Moment?) -> Moment {
  spec earliest = before else min(own, after else own)
  spec latest = after else max(own, earliest + 1m)
  claim if earliest <= latest { earliest <= result <= latest }
  claim if earliest <= own <= latest { result == own }

  // One of the readings has a wrong time itself, and nothing says which.
  if before is some(previous) and after is some(next) and next < previous { return own }

  var counted = own
  if before is some(previous) and own < previous {
    // A night's last minute is in its record, which mustn't change once the night is over.
    is_same_night = after.map(night_of) == night_of(previous)
    counted = if is_same_night { previous } else { previous + 1m }
  }

  min(counted, after else counted)
}

// The stints from `start` up to but not including `end`.
pub fn between(db: State, start: Moment, end: Moment) -> List<Stint> {
  var found = List<Stint>()
  for id in db.equipment.all().keys() {
    revisions = db.revisions.all()
      .under(id)
      .to_list()
      .map(((key, revision)) => { (counts_from(db, key.1, revision.signed), revision) })

    for (ticked, unticked) in times_in_use(db, id, start, end) {
      for measure in Measure.all {
        found.append(limits_between(revisions, id, measure, ticked, unticked))
      }
    }
  }

  found
}

pub fn times_in_use(db: State, id: Str, start: Moment, end: Moment) -> List<(Moment, Moment)> {
  var found = List<(Moment, Moment)>(), until = end
  for row in db.ticks.all().under(id).reversed() {
    if until <= start { break }
    tick = row.value()
    since = max(counts_from(db, row.key().1, tick.signed), start)
    if tick.is_in_use and since < until { found.push((since, until)) }
    until = min(until, since)
  }

  found
}

// Each of the equipment's revisions comes with the minute that it counts from.
fn limits_between(
  revisions: [(Moment, Revision)],
  id: Str,
  measure: Measure,
  start: Moment,
  end: Moment,
) -> List<Stint> {
  var found = List<Stint>(), until = end
  for (counted, revision) in reverse revisions {
    if until <= start { break }
    if revision.measure != measure { continue }
    since = max(counted, start)
    if revision.limit is some(limit) and since < until {
      found.push(Stint { equipment_id: id, measure, limit, start: since, end: until })
    }

    until = min(until, since)
  }

  found
}
