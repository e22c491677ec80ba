// Puts each closed minute of a replay under one heading. A stint is known here by its number.
import ../share/verdict { Verdict }

// All of these are minutes.
pub data Tally { held: List<Int>, alone: List<Int>, several: Int = 0, missing: Int = 0 }

pub fn Tally.new(stint_count: Size) -> Tally {
  Tally { held: List.filled(stint_count, 0), alone: List.filled(stint_count, 0) }
}

// `unmet` has the stints that applied in the minute and weren't met.
pub fn Tally.count_minute(edit self, said: Verdict, unmet: [Int]) {
  match said {
    :open | :no_limits => {}
    :missing => @missing += 1
    :waiting(_) | :too_high => {
      for number in unmet { @held[number] += 1 }
      if unmet is [only] { @alone[only] += 1 } else { @several += 1 }
    }
  }
}
