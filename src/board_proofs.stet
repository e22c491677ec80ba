// What the board has to say, in terms of the saved rows.
part of board

import ../share/watch { Watch }
import ../share/weather { Limit }
import ./evidence { all_samples, fits_in_a_list, whole_watch }
import ./limits { Wording }
import ./readings

// The limit that a piece of equipment puts on the dome. Retirement has no part in this.
spec fn applying(db: State, equipment_id: Str, measure: Measure) -> Wording? {
  is_in_use = db.equipment.row(equipment_id) is not none and ticks.was_last_ticked(db, equipment_id)
  if is_in_use { limits.newest_wording(db, equipment_id, measure) } else { none }
}

spec fn Choice.is_right(self, db: State) -> Bool {
  db.equipment.row(@id)?.name == @name
    and @is_in_use == ticks.was_last_ticked(db, @id)
    and limits.are_all_in_force(db, @id, @limits)
}

spec fn Applied.applies(self, db: State) -> Bool {
  applying(db, @equipment_id, @in_force.measure) == @in_force.wording
}

spec fn Applied.is_from(self, choices: [Choice]) -> Bool {
  any choice in choices {
    choice.id == @equipment_id and choice.is_in_use and choice.limits.has(@in_force)
  }
}

spec fn Applied.reports(self, followed: Watch, now: Moment) -> Bool {
  @status == followed.status(now)
    and @soonest == followed.soonest(now)
    and @ceiling == followed.ceiling(now)
}

spec fn Applied.follows(self, log: [Logged], now: Moment) -> Bool {
  @reports(watch.follow(@in_force.wording.limit, samples_of(log, @in_force.measure)), now)
}

spec fn Applied.follows_the_whole_log(self, db: State, now: Moment) -> Bool {
  not fits_in_a_list(db)
    or @reports(whole_watch(db, @in_force.measure, @in_force.wording.limit, now), now)
}

spec fn names(applied: [Applied], equipment_id: Str, measure: Measure) -> Bool {
  any row in applied {
    row.equipment_id == equipment_id and row.in_force.measure == measure
  }
}

spec fn has_every_limit(db: State, applied: [Applied]) -> Bool {
  every id: Text {
    every measure: Measure {
      if applying(db, id, measure) is not none { names(applied, id, measure) }
    }
  }
}

spec fn Board.names_the_latest_time(self) -> Bool {
  every row in @applied { row.soonest <= @soonest }
    and (@applied.is_empty() or any row in @applied { row.soonest == @soonest })
}

spec fn Ceiling.is_within(self, row: Applied) -> Bool {
  @measure == row.in_force.measure and @level <= row.ceiling
}

spec fn Ceiling.is_set_by(self, row: Applied) -> Bool {
  @measure == row.in_force.measure and @level == row.ceiling
}

spec fn Board.names_the_lowest_levels(self) -> Bool {
  are_low_enough = every row in @applied {
    any ceiling in @ceilings { ceiling.is_within(row) }
  }

  are_needed = every ceiling in @ceilings {
    any row in @applied { ceiling.is_set_by(row) }
  }

  are_low_enough and are_needed
}

spec fn is_uncovered(db: State, equipment_id: Str) -> Bool {
  ticks.was_last_ticked(db, equipment_id)
    and every measure: Measure { limits.newest_wording(db, equipment_id, measure) is none }
}

spec fn are_the_uncovered(db: State, named: [Text]) -> Bool {
  are_all_there = every id: Text {
    if db.equipment.row(id) is some(saved) and is_uncovered(db, id) { named.has(saved.name) }
  }

  are_all_uncovered = every name in named {
    any id: Text { db.equipment.row(id)?.name == name and is_uncovered(db, id) }
  }

  are_all_there and are_all_uncovered
}

// ## The verdict

// Every saved book is valid, by `State.invariants`.
pub proof fn open_exactly_when_every_limit_in_use_is_met(db: State, exact_time: Now) {
  require db.is_valid() and fits_in_a_list(db)

  spec now = site_time.minute_of(exact_time)
  spec has_limits = any id: Text {
    any measure: Measure { applying(db, id, measure) is not none }
  }

  claim (current(db, exact_time).verdict is :no_limits) == not has_limits
  claim (current(db, exact_time).verdict is :open)
    == (has_limits and current(db, exact_time).misdated is none and every id: Text {
      every measure: Measure {
        if applying(db, id, measure) is some(wording) {
          whole_watch(db, measure, wording.limit, now).status(now) is :clear
        }
      }
    })

  // The prover takes far longer without these, which tie the verdict to each row.
  board = current(db, exact_time)
  prove (board.verdict is :open)
    == (board.applied.size > 0 and every row in board.applied { row.status is :clear })
  prove every row in board.applied {
    applying(db, row.equipment_id, row.in_force.measure) == row.in_force.wording
      and row.status
        == if board.misdated is none {
          whole_watch(db, row.in_force.measure, row.in_force.wording.limit, now).status(now)
        } else {
          :missing
        }
  }
}

// ## The harm that must never happen

// Nothing that's in use is exposed on no reading, an old one, a blank or a dangerous one, or within
// its wait of a blank or a dangerous one.
pub proof fn equipment_in_use_is_never_exposed(
  db: State,
  exact_time: Now,
  id: Text,
  measure: Measure,
  limit: Limit,
) {
  require db.is_valid() and fits_in_a_list(db)
  require applying(db, id, measure)?.limit == limit

  spec now = site_time.minute_of(exact_time)
  spec samples = all_samples(db, measure, now)
  claim if current(db, exact_time).verdict is :open {
    samples.last() is some(latest)
      and exact_time - latest.at < 31m
      and latest.level is some(level)
      and level < limit.close_at
  }

  claim if current(db, exact_time).verdict is :open {
    every sample in samples {
      (sample.level is some(level) and level < limit.close_at)
        or exact_time - sample.at >= limit.wait()
    }
  }

  evidence.the_log_is_in_order(db, measure, now)
  watch.never_open_on_a_dangerous_or_missing_reading(limit, samples, now)
  watch.never_open_within_a_wait_of_one(limit, samples, now)
  open_exactly_when_every_limit_in_use_is_met(db, exact_time)
}

// However many wind-only readings there are, somebody has read a safe humidity in the last half
// hour.
pub proof fn the_wind_never_vouches_for_the_humidity(
  db: State,
  exact_time: Now,
  id: Text,
  limit: Limit,
) {
  require db.is_valid() and fits_in_a_list(db)
  require applying(db, id, :humidity)?.limit == limit

  claim if current(db, exact_time).verdict is :open {
    any (key, saved) in db.readings.entries() {
      0s <= exact_time - key.0 < 31m
        and readings.corrected(db, key.1, saved).humidity is some(level)
        and level < limit.close_at
    }
  }

  equipment_in_use_is_never_exposed(db, exact_time, id, :humidity, limit)
}

// Those claims are about the log up to the clock's minute, so nothing may be hiding beyond it.
pub proof fn no_reading_is_overlooked(db: State, exact_time: Now) {
  claim if current(db, exact_time) returns board {
    board.verdict is not :open | :waiting(_) or misdating.has_none_after(db, board.now)
  }
}

// However far the clock was set back, the dome stays closed until a gap has followed the misdated
// readings.
pub proof fn no_reading_is_hidden_by_a_slow_clock(db: State, exact_time: Now) {
  claim if current(db, exact_time) returns board {
    board.verdict is not :open | :waiting(_) or evidence.is_in_order_since_a_gap(db, board.now)
  }
}

// Nobody is left to think that a verdict protects equipment that it knows nothing about.
pub proof fn ticked_equipment_is_judged_or_named(db: State, exact_time: Now, id: Text) {
  require db.is_valid() and ticks.was_last_ticked(db, id)

  claim if current(db, exact_time) returns board and db.equipment.row(id) is some(ticked) {
    board.uncovered.has(ticked.name) or any row in board.applied { row.equipment_id == id }
  }
}

// ## The banner's promise

// Whether all that has happened between `db` and `sequel` is that readings kept coming below the
// levels that `promised` names. If it asked for a reading, the first came at once.
spec fn conditions_held(promised: Board, db: State, sequel: State, later: Moment) -> Bool {
  every id: Text {
    every measure: Measure { applying(sequel, id, measure) == applying(db, id, measure) }
  } and every ceiling in promised.ceilings { ceiling.held(promised, db, sequel, later) }
}

spec fn Ceiling.held(self, promised: Board, db: State, sequel: State, later: Moment) -> Bool {
  (so_far, samples) =
    (all_samples(db, @measure, promised.now), all_samples(sequel, @measure, later))
  watch.kept_below(samples, so_far.size, @level, promised.now, later)
    and samples[..so_far.size] == so_far
    and (promised.verdict is :open | :waiting(_) or samples.get(so_far.size)?.at == promised.now)
}

pub proof fn a_wait_ends_at_the_promised_time(db: State, now: Now) {
  require fits_in_a_list(db)
  claim if current(db, now).verdict is :waiting(until) { until == current(db, now).soonest }
}

pub proof fn open_at_the_promised_time_and_no_sooner(
  db: State,
  now: Now,
  sequel: State,
  later: Now,
) {
  require db.is_valid() and fits_in_a_list(db) and sequel.is_valid() and fits_in_a_list(sequel)

  spec promised = current(db, now)
  spec outcome = current(sequel, later)

  require promised.misdated is none and outcome.misdated is none
  require promised.verdict is not :no_limits and conditions_held(promised, db, sequel, outcome.now)

  claim (outcome.verdict is :open) == (outcome.now >= promised.soonest)

  prove every row in promised.applied { row.keeps_its_promise(sequel, outcome.now) } by {
    each_limit_keeps_its_promise(promised, row, db, sequel, outcome.now)
  }

  prove every row in promised.applied {
    names(outcome.applied, row.equipment_id, row.in_force.measure)
  }

  prove every row in outcome.applied {
    names(promised.applied, row.equipment_id, row.in_force.measure)
  }

  prove every row in outcome.applied { row.status is :clear or outcome.now < promised.soonest }
  prove every row in promised.applied {
    outcome.verdict is not :open or outcome.now >= row.soonest
  } by {
    open_exactly_when_every_limit_in_use_is_met(sequel, later)
    prove applying(sequel, row.equipment_id, row.in_force.measure) == row.in_force.wording
  }
}

spec fn Applied.keeps_its_promise(self, sequel: State, later: Moment) -> Bool {
  require fits_in_a_list(sequel)

  followed = whole_watch(sequel, @in_force.measure, @in_force.wording.limit, later)
  (followed.status(later) is :clear) == (later >= @soonest)
}

proof fn each_limit_keeps_its_promise(
  promised: Board,
  row: Applied,
  db: State,
  sequel: State,
  later: Moment,
) {
  require fits_in_a_list(db) and fits_in_a_list(sequel) and promised.now.micros() <= 1 << 58
  require conditions_held(promised, db, sequel, later)
  require row.follows_the_whole_log(db, promised.now)
  require any ceiling in promised.ceilings { ceiling.is_within(row) }
  require row.status is :clear | :waiting(_) or promised.verdict is :too_high | :missing
  claim row.keeps_its_promise(sequel, later)

  measure = row.in_force.measure
  seen = all_samples(db, measure, promised.now).size
  watch.clear_at_the_promised_time_and_no_sooner(
    row.in_force.wording.limit,
    all_samples(sequel, measure, later),
    seen,
    promised.now,
    later,
  )
}
