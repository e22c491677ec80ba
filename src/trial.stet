// Trying a limit against past readings. These are queries, so a trial can't change anything.
import time { Date }
import server/backend { Now }
import ../share/logged { Logged }
import ../share/site_time
import ../share/watch { Status }
import ../share/weather { Limit, Measure }
import ./access
import ./limits
import ./nights
import ./readings { Evidence }
import ./replay { Outcome, Shift, Stint }
import ./state { State }

pub type NightCount = Int where 1 <= it <= 365

pub data Comparison { key night: Date, published: Outcome, tried: Outcome }

// `nights` has the newest first.
pub data Trial { tried: Limit, nights: List<Comparison> = [] }

// Plays back the last nights with the published limit and with the tried one. Each is taken alone,
// as though its equipment had always been in use.
export query run(
  db: State,
  equipment_id: Text,
  measure: Measure,
  tried: Limit,
  count: NightCount,
) -> Trial {
  _ = access.equipment(db, equipment_id)
  shifts = nights.last_shifts(db, count)
  if shifts.is_empty() { return Trial { tried } }
  log = readings.bearing_on(db, shifts[0].first, shifts[shifts.size - 1].last)
  published = limits.in_force(db, equipment_id, measure)?.wording.limit
  before = alone(equipment_id, measure, published, log, shifts)
  after = alone(equipment_id, measure, tried, log, shifts)
  Trial {
    tried,
    nights: List
      .filled_by(shifts.size, i => Comparison {
        night: shifts[i].night,
        published: before[i],
        tried: after[i],
      })
      .reversed(),
  }
}

fn alone(
  equipment_id: Str,
  measure: Measure,
  limit: Limit?,
  log: [Logged],
  shifts: [Shift],
) -> List<Outcome> {
  require shifts.size > 0

  (start, end) = (shifts[0].first, shifts[shifts.size - 1].last + 1m)
  stints: List<Stint> = if limit is some(only) {
    [Stint { equipment_id, measure, limit: only, start, end }]
  } else {
    []
  }

  replay.play_back(stints, log, shifts).outcomes
}

pub data Outlook { status: Status, as_of: Moment }

// What the limit would say this minute, since publishing it could begin or end a closure.
export query right_now(db: State, exact_time: Now, measure: Measure, tried: Limit) -> Outlook {
  spec minute = site_time.minute_of(exact_time)
  claim if readings.fits_in_a_list(db) {
    succeeds
      and (result.status == readings.whole_watch(db, measure, tried, minute).status(minute)
        or (result.status is :missing and readings.clock_went_back(db, minute)))
  }

  claim succeeds and (result.status is :missing or readings.has_none_after(db, minute))

  now = site_time.minute_of(exact_time)
  Evidence { log, misdated } = readings.evidence(db, now)
  if misdated is none {
    proof readings.dropped_readings_change_nothing(db, log, measure, tried, now)
  }

  status = watch.follow(tried, log.map(it => it.sample(measure))).status(now)
  Outlook { status, as_of: site_time.beat_of(exact_time) }
}
