// What the dome may do right now, and why. The page asks again every few seconds, so the verdict
// goes by the server's clock alone.
part board_proofs

import server/backend { Now }
import ../share/logged { Logged, samples_of }
import ../share/site_time
import ../share/verdict { Verdict }
import ../share/watch { Cause, Status }
import ../share/weather { Level, Measure, Sample, shelf_life }
import ./evidence { Evidence }
import ./limits { InForce }
import ./misdating
import ./state { State }
import ./ticks

// A piece of equipment, as an operator ticks it.
pub data Choice { key id: Text, name: Text, is_in_use: Bool, limits: List<InForce> }

// A limit of some equipment that's in use, and where the readings have left it.
pub data Applied {
  equipment_id: Text,
  equipment: Text,
  in_force: InForce,
  status: Status,
  soonest: Moment,
  ceiling: Level,
  closed_by: Cause,
  restarted_by: Sample?,
  wait_began: Moment?,
}

// Readings have to stay below this for every wait to run, and for nothing else to close the dome.
pub data Ceiling { measure: Measure, level: Level }

pub data Board {
  now: Moment,
  as_of: Moment,  // the beat, where `now` is the minute
  verdict: Verdict,
  soonest: Moment,  // when the dome could open, if every reading from now on were good
  ceilings: List<Ceiling>,
  applied: List<Applied>,  // Those that will hold the dome longest come first.
  uncovered: List<Text>,   // the names of ticked equipment that has no limits
  choices: List<Choice>,
  latest: Logged?,
  humidity: Sample?,  // from the last ordinary reading, unless that's overdue
  misdated: Moment?,  // While readings are misdated, this is the time of the one that's named.
}

export query current(db: State, exact_time: Now) -> Board {
  claim succeeds and result.now == site_time.minute_of(exact_time)
  claim if succeeds and db.is_valid() { has_every_limit(db, result.applied) }
  claim succeeds and every row in result.applied { row.applies(db) }
  claim succeeds
    and if result.misdated is none {
      misdating.has_none_after(db, result.now)
        and evidence.is_in_order_since_a_gap(db, result.now)
        and every row in result.applied { row.follows_the_whole_log(db, result.now) }
    } else {
      misdating.shows_in_the_log(db, result.now)
        and every row in result.applied { row.status is :missing }
    }

  claim succeeds and result.verdict == verdict.combine(result.applied.map(it => it.status))
  claim succeeds and result.names_the_latest_time() and result.names_the_lowest_levels()
  claim if succeeds and db.is_valid() { are_the_uncovered(db, result.uncovered) }

  now = site_time.minute_of(exact_time)
  Evidence { log, misdated } = evidence.as_of(db, now)
  choices = all_choices(db)
  var applied = apply_all(choices, log, now)
  spec unsorted = applied
  applied.sort_by(it => (it.status is :clear, now - it.soonest))

  prove every choice in choices {
    is_uncovered(db, choice.id) == (choice.is_in_use and choice.limits.is_empty())
  }

  prove if db.is_valid() { has_every_limit(db, unsorted) }
  prove every row in unsorted { names(applied, row.equipment_id, row.in_force.measure) }
  prove every row in applied { misdated is not none or row.follows_the_whole_log(db, now) } by {
    if misdated is none {
      evidence.dropped_readings_change_nothing(
        db, log, row.in_force.measure, row.in_force.wording.limit, now,
      )
    }
  }

  Board {
    now,
    as_of: site_time.beat_of(exact_time),
    verdict: verdict.combine(applied.map(it => it.status)),
    soonest: applied.map(it => it.soonest).max() else now,
    ceilings: Measure.all.filter_map(measure => lowest_ceiling(applied, measure)),
    applied,
    uncovered: choices.filter(it => it.is_in_use and it.limits.is_empty()).map(it => it.name),
    choices,
    latest: log.last(),
    humidity: samples_of(log, :humidity).last_where(it => now - it.at <= shelf_life),
    misdated,
  }
}

fn all_choices(db: State) -> List<Choice> {
  claim every choice in result { choice.is_right(db) }
  claim every id: Text {
    if db.equipment.row(id)?.is_retired == false {
      any choice in result { choice.id == id }
    }
  }

  in_service = db.equipment.all_by(it => it.name).to_list().filter(((_, it)) => not it.is_retired)
  in_service.map(((id, saved)) => Choice {
    id,
    name: saved.name,
    is_in_use: ticks.is_ticked(db, id),
    limits: limits.all_in_force(db, id),
  })
}

fn apply_all(choices: [Choice], log: [Logged], now: Moment) -> List<Applied> {
  claim every choice in choices {
    if choice.is_in_use {
      every in_force in choice.limits { names(result, choice.id, in_force.measure) }
    }
  }

  claim every row in result { row.is_from(choices) and row.follows(log, now) }

  var applied = List<Applied>()
  for choice in choices {
    if not choice.is_in_use { continue }
    for in_force in choice.limits { applied.push(apply(choice, in_force, log, now)) }
  }

  applied
}

fn apply(choice: Choice, in_force: InForce, log: [Logged], now: Moment) -> Applied {
  claim result.equipment_id == choice.id
    and result.in_force == in_force
    and result.follows(log, now)

  var followed = watch.follow(in_force.wording.limit, samples_of(log, in_force.measure))
  followed.catch_up(now)
  Applied {
    equipment_id: choice.id,
    equipment: choice.name,
    in_force,
    status: followed.status(now),
    soonest: followed.soonest(now),
    ceiling: followed.ceiling(now),
    closed_by: followed.closed_by,
    restarted_by: followed.restarted_by,
    wait_began: followed.wait_began,
  }
}

fn lowest_ceiling(applied: [Applied], measure: Measure) -> Ceiling? {
  claim every row in applied {
    if row.in_force.measure == measure { result is some(lowest) and lowest.is_within(row) }
  }

  claim if result is some(lowest) {
    any row in applied { lowest.is_set_by(row) }
  }

  level = try applied.filter(it => it.in_force.measure == measure).map(it => it.ceiling).min()
  Ceiling { measure, level }
}
