// What the board has to say, in terms of the saved rows.
part of board

import ../share/watch { Watch }
import ../share/weather { Limit }
import ./limits { Wording }
import ./readings { all_samples, fits_in_a_list, whole_watch }

// The limit that a piece of equipment puts on the dome. Retirement has no part in this.
spec fn applying(db: State, equipment_id: Str, measure: Measure) -> Wording? {
  is_in_use = db.equipment.row(equipment_id) is not none and ticks.was_last_ticked(db, equipment_id)
  if is_in_use { limits.newest_wording(db, equipment_id, measure) } else { none }
}

spec fn Choice.is_right(self, db: State) -> Bool {
  db.equipment.row(@id)?.name == @name
    and @is_in_use == ticks.was_last_ticked(db, @id)
    and limits.are_all_in_force(db, @id, @limits)
}

spec fn Applied.applies(self, db: State) -> Bool {
  applying(db, @equipment_id, @in_force.measure) == @in_force.wording
}

spec fn Applied.is_from(self, choices: [Choice]) -> Bool {
  any choice in choices {
    choice.id == @equipment_id and choice.is_in_use and choice.limits.has(@in_force)
  }
}

spec fn Applied.reports(self, followed: Watch, now: Moment) -> Bool {
  @status == followed.status(now)
    and @soonest == followed.soonest(now)
    and @ceiling == followed.ceiling(now)
}

spec fn Applied.follows(self, log: [Logged], now: Moment) -> Bool {
  @reports(watch.follow(@in_force.wording.limit, log.map(it => it.sample(@in_force.measure))), now)
}

spec fn Applied.follows_the_whole_log(self, db: State, now: Moment) -> Bool {
  not fits_in_a_list(db)
    or @reports(whole_watch(db, @in_force.measure, @in_force.wording.limit, now), now)
}

spec fn names(applied: [Applied], equipment_id: Str, measure: Measure) -> Bool {
  any row in applied {
    row.equipment_id == equipment_id and row.in_force.measure == measure
  }
}

spec fn has_every_limit(db: State, applied: [Applied]) -> Bool {
  every id: Text {
    every measure: Measure {
      if applying(db, id, measure) is not none { names(applied, id, measure) }
    }
  }
}

// `State.invariants` has every saved book valid.
pub proof fn open_exactly_when_every_limit_in_use_is_met(db: State, exact_time: Now) {
  require db.is_valid() and fits_in_a_list(db)

  spec now = site_time.minute_of(exact_time)
  spec has_limits = any id: Text {
    any measure: Measure { applying(db, id, measure) is not none }
  }

  claim (current(db, exact_time).verdict is :no_limits) == not has_limits
  claim (current(db, exact_time).verdict is :open)
    == (has_limits and every id: Text {
      every measure: Measure {
        if applying(db, id, measure) is some(wording) {
          whole_watch(db, measure, wording.limit, now).status(now) is :clear
        }
      }
    })
}

// ## The harm that must never happen

// Nothing that's in use is exposed on no reading, an old one, a blank or a dangerous one, or within
// its wait of a blank or a dangerous one.
pub proof fn equipment_in_use_is_never_exposed(
  db: State,
  exact_time: Now,
  id: Text,
  measure: Measure,
  limit: Limit,
) {
  require db.is_valid() and fits_in_a_list(db)
  require applying(db, id, measure)?.limit == limit

  spec now = site_time.minute_of(exact_time)
  spec samples = all_samples(db, measure, now)
  claim if current(db, exact_time).verdict is :open {
    samples.last() is some(latest)
      and exact_time - latest.at < 31m
      and latest.level is some(level)
      and level < limit.close_at
  }

  claim if current(db, exact_time).verdict is :open {
    every sample in samples {
      (sample.level is some(level) and level < limit.close_at)
        or exact_time - sample.at >= limit.wait()
    }
  }

  readings.the_log_is_in_order(db, measure, now)
  watch.never_open_on_a_dangerous_or_missing_reading(limit, samples, now)
  watch.never_open_within_a_wait_of_one(limit, samples, now)
  open_exactly_when_every_limit_in_use_is_met(db, exact_time)
}
