// Puts each closed minute of a replay under one heading. A stint is known here by its number.
import ../share/verdict { Verdict }

// All of these are minutes.
pub data Tally { held: List<Int>, alone: List<Int>, several: Int = 0, missing: Int = 0 }

pub spec fn Tally.total(self) -> Int { @alone.sum() + @several + @missing }

pub spec fn Tally.is_for(self, stint_count: Int) -> Bool {
  @held.size == stint_count
    and @alone.size == stint_count
    and every number in 0..stint_count { 0 <= @alone[number] <= @held[number] }
}

pub fn Tally.new(stint_count: Size) -> Tally {
  claim result.is_for(stint_count) and result.total() == 0

  Tally { held: List.filled(stint_count, 0), alone: List.filled(stint_count, 0) }
}

// `unmet` has the stints that applied in the minute and weren't met.
pub fn Tally.count_minute(edit self, said: Verdict, unmet: [Int]) {
  proved require @is_for(@held.size)
  claim @is_for(old @held.size)
  claim @total() == (old self).total() + (if said.is_closed() { 1 } else { 0 })

  match said {
    :open | :no_limits => {}
    :missing => @missing += 1
    :waiting(_) | :too_high => {
      for number in unmet { @held[number] += 1 }
      if unmet is [only] { @alone[only] += 1 } else { @several += 1 }
    }
  }
}
