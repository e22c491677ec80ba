// Trying a limit against past readings. These are queries, so a trial can't change anything.
import time { Date }
import server/backend { Now }
import ../share/logged { samples_of }
import ../share/site_time
import ../share/trial_scope { Scope }
import ../share/watch { Status }
import ../share/weather { Limit, Measure }
import ./access
import ./evidence { Evidence }
import ./limits
import ./misdating
import ./nights
import ./past { Past }
import ./replay { Outcome, Stint }
import ./state { State }
import ./stints { Period }

pub type NightCount = Int where 1 <= it <= 365

pub data Comparison { key night: Date, published: Outcome, tried: Outcome }

// `nights` has the newest first. `is_idle` says that the equipment was in use in none of their
// minutes.
pub data Trial { tried: Limit, scope: Scope, nights: List<Comparison> = [], is_idle: Bool = true }

// Plays back the last nights with the published limit and with the tried one. Both sides have the
// same other limits, as they're published now.
export query run(
  db: State,
  equipment_id: Text,
  measure: Measure,
  tried: Limit,
  count: NightCount,
  scope: Scope,
) -> Trial {
  _ = access.equipment(db, equipment_id)
  loaded = past.load(db, nights.last_shifts(db, count)) else return Trial { tried, scope }
  Past { shifts, period, .. } = loaded
  in_use: List<Period> = match scope {
    :as_ticked => stints.times_in_use(db, equipment_id, period)
    :always_in_use | :alone => [period]
  }

  own = as_published(db, equipment_id, in_use)
  others: List<Stint> = match scope {
    :as_ticked | :always_in_use =>
      own.filter(it => it.measure != measure) + other_equipment(db, equipment_id, period)
    :alone => []
  }

  before = loaded.under(others + own.filter(it => it.measure == measure))
  after = loaded.under(others + throughout(in_use, equipment_id, measure, tried))
  Trial {
    tried,
    scope,
    nights: List
      .filled_by(shifts.size, i => Comparison {
        night: shifts[i].night,
        published: before[i],
        tried: after[i],
      })
      .reversed(),
    is_idle: not in_use.any(used => shifts.any(it => it.overlaps(used.start, used.end))),
  }
}

fn other_equipment(db: State, tried_id: Str, period: Period) -> List<Stint> {
  var found = List<Stint>()
  for (id, saved) in db.equipment.all().to_list() {
    if id == tried_id or saved.is_retired { continue }
    found.append(as_published(db, id, stints.times_in_use(db, id, period)))
  }

  found
}

fn as_published(db: State, id: Str, times: [Period]) -> List<Stint> {
  limits.all_in_force(db, id).flat_map(it => throughout(times, id, it.measure, it.wording.limit))
}

fn throughout(times: [Period], equipment_id: Str, measure: Measure, limit: Limit) -> List<Stint> {
  times.map(it => Stint { equipment_id, measure, limit, start: it.start, end: it.end })
}

pub data Outlook { status: Status, as_of: Moment }

// What the limit would say this minute, since publishing it could begin or end a closure.
export query right_now(db: State, exact_time: Now, measure: Measure, tried: Limit) -> Outlook {
  spec minute = site_time.minute_of(exact_time)
  claim if evidence.fits_in_a_list(db) {
    succeeds
      and (result.status == evidence.whole_watch(db, measure, tried, minute).status(minute)
        or (result.status is :missing and misdating.shows_in_the_log(db, minute)))
  }

  claim succeeds and (result.status is :missing or misdating.has_none_after(db, minute))

  now = site_time.minute_of(exact_time)
  Evidence { log, misdated } = evidence.as_of(db, now)
  if misdated is none {
    proof evidence.dropped_readings_change_nothing(db, log, measure, tried, now)
  }

  status = watch.follow(tried, samples_of(log, measure)).status(now)
  Outlook { status, as_of: site_time.beat_of(exact_time) }
}
