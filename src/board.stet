// What the dome may do right now, and why. The page asks again every few seconds, so the verdict
// goes by the server's clock alone.
import server/backend { Now }
import ../share/logged { Logged }
import ../share/site_time
import ../share/verdict { Verdict }
import ../share/watch { Cause, Status }
import ../share/weather { Level, Measure, Sample }
import ./limits { InForce }
import ./readings
import ./state { State }
import ./ticks

// A piece of equipment, as an operator ticks it.
pub data Choice { key id: Text, name: Text, is_in_use: Bool, limits: List<InForce> }

// A limit of some equipment that's in use, and where the readings have left it.
pub data Applied {
  equipment_id: Text,
  equipment: Text,
  in_force: InForce,
  status: Status,
  soonest: Moment,
  ceiling: Level,
  closed_by: Cause,
  restarted_by: Sample?,
  wait_began: Moment?,
}

// Readings have to stay below this for every wait to run, and for nothing else to close the dome.
pub data Ceiling { measure: Measure, level: Level }

pub data Board {
  now: Moment,
  verdict: Verdict,
  soonest: Moment,  // when the dome could open, if every reading from now on were good
  ceilings: List<Ceiling>,
  applied: List<Applied>,  // Those that will hold the dome longest come first.
  choices: List<Choice>,
  latest: Logged?,
}

export query current(db: State, exact_time: Now) -> Board {
  now = site_time.minute_of(exact_time)
  log = readings.bearing_on(db, now, now)
  choices = all_choices(db)
  var applied = List<Applied>()
  for choice in choices.filter(it => it.is_in_use) {
    for in_force in choice.limits { applied.push(apply(choice, in_force, log, now)) }
  }

  applied.sort_by(it => (it.status is :clear, now - it.soonest))
  Board {
    now,
    verdict: verdict.combine(applied.map(it => it.status)),
    soonest: applied.map(it => it.soonest).max() else now,
    ceilings: Measure.all.filter_map(measure => lowest_ceiling(applied, measure)),
    applied,
    choices,
    latest: log.last(),
  }
}

fn all_choices(db: State) -> List<Choice> {
  in_service = db.equipment.all_by(it => it.name).to_list().filter(((_, it)) => not it.is_retired)
  in_service.map(((id, saved)) => Choice {
    id,
    name: saved.name,
    is_in_use: ticks.is_ticked(db, id),
    limits: limits.all_in_force(db, id),
  })
}

fn apply(choice: Choice, in_force: InForce, log: [Logged], now: Moment) -> Applied {
  var followed = watch.follow(in_force.wording.limit, log.map(it => it.sample(in_force.measure)))
  followed.catch_up(now)
  Applied {
    equipment_id: choice.id,
    equipment: choice.name,
    in_force,
    status: followed.status(now),
    soonest: followed.soonest(now),
    ceiling: followed.ceiling(now),
    closed_by: followed.closed_by,
    restarted_by: followed.restarted_by,
    wait_began: followed.wait_began,
  }
}

fn lowest_ceiling(applied: [Applied], measure: Measure) -> Ceiling? {
  level = try applied.filter(it => it.in_force.measure == measure).map(it => it.ceiling).min()
  Ceiling { measure, level }
}
