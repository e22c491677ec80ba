// A reading as the rules and the screens get it.
import ./weather { Conditions, Measure, Sample }

pub data Version { conditions: Conditions, note: Text, operator: Text, entered_at: Moment }

// `replaced` has what it said before each correction, oldest first.
pub data Logged { key id: Text, at: Moment, current: Version, replaced: List<Version> = [] }

// A wind-only reading has no sample of the humidity, so no humidity limit or chart ever sees it.
pub fn Logged.sample(self, measure: Measure) -> Sample? {
  if not @current.conditions.speak_of(measure) { return none }
  Sample { at: @at, level: @current.conditions.level(measure) }
}

pub fn samples_of(log: [Logged], measure: Measure) -> List<Sample> {
  log.filter_map(it => it.sample(measure))
}

// A reading can't be removed, so one that should never have been logged is corrected to a blank.
pub fn Logged.is_struck_out(self) -> Bool {
  not @replaced.is_empty() and @current.conditions.are_blank()
}
