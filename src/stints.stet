// Which limits applied when. A past night is judged by the ticks and revisions of its own time, so
// revising a limit doesn't rewrite the record.
import ../share/site_time { minute_of }
import ../share/weather { Measure }
import ./replay { Stint }
import ./state { State }

// The stints from `start` up to but not including `end`.
pub fn between(db: State, start: Moment, end: Moment) -> List<Stint> {
  var found = List<Stint>()
  for id in db.equipment.all().keys() {
    for (ticked, unticked) in times_in_use(db, id, start, end) {
      for measure in Measure.all {
        found.append(limits_between(db, id, measure, ticked, unticked))
      }
    }
  }

  found
}

pub fn times_in_use(db: State, id: Str, start: Moment, end: Moment) -> List<(Moment, Moment)> {
  var found = List<(Moment, Moment)>(), until = end
  for row in db.ticks.all().under(id).reversed() {
    if until <= start { break }
    tick = row.value()
    since = max(minute_of(tick.signed.at), start)
    if tick.is_in_use and since < until { found.push((since, until)) }
    until = min(until, since)
  }

  found
}

fn limits_between(db: State, id: Str, measure: Measure, start: Moment, end: Moment) -> List<Stint> {
  var found = List<Stint>(), until = end
  for row in db.revisions.all().under(id).reversed() {
    if until <= start { break }
    revision = row.value()
    if revision.measure != measure { continue }
    since = max(minute_of(revision.signed.at), start)
    if revision.limit is some(limit) and since < until {
      found.push(Stint { equipment_id: id, measure, limit, start: since, end: until })
    }

    until = min(until, since)
  }

  found
}
