// A reading as the rules and the screens get it.
import ./weather { Conditions, Measure, Sample }

pub data Logged { key id: Text, at: Moment, conditions: Conditions, note: Text, operator: Text }

pub fn Logged.sample(self, measure: Measure) -> Sample {
  Sample { at: @at, level: @conditions.level(measure) }
}
