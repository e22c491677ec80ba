// Sets up a replay of some nights, for the record, a report or a trial.
import ../share/logged { Logged }
import ./evidence
import ./losses { Losses }
import ./replay { Outcome, Played, Shift, Stint }
import ./state { State }
import ./stints { Period }
import ./tally { Tally }

// `period` has every minute of the shifts, and `log` the readings that bear on those.
pub data Past { shifts: List<Shift>, period: Period, log: List<Logged> }

// The shifts go from oldest to newest. Returns none if there aren't any.
pub fn load(db: State, take shifts: List<Shift>) -> Past? {
  (first, last) = ((try shifts.first()).first, (try shifts.last()).last)

  // The last reading can close the dome, so its minute is replayed too. A period stops short of its
  // end, which is therefore the minute after.
  period = Period { start: first, end: last + 1m }
  Past { shifts, period, log: evidence.bearing_on(db, first, last) }
}

// How each of the nights would have gone under these limits.
pub fn Past.under(self, limits: [Stint]) -> List<Outcome> {
  replay.play_back(limits, @log, @shifts).outcomes
}

// How they did go, under the ticks and limits of the time.
pub data Record { stints: List<Stint>, outcomes: List<Outcome>, counted: Tally }

pub fn Past.record(self, db: State) -> Record {
  applied = stints.during(db, @period)
  Played { outcomes, counted } = replay.play_back(applied, @log, @shifts)
  Record { stints: applied, outcomes, counted }
}

pub fn Record.lost(self, db: State) -> Losses {
  proved require @counted.is_for(@stints.size)

  losses.by_limit(db, @stints, @counted)
}
