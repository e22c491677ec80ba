// The table of lost time: which limits kept the dome closed, and for how long.
import unicode
import ../share/weather { Measure }
import ./replay { Stint }
import ./state { State }
import ./tally { Tally }

// One equipment's wind or humidity limit, through all its revisions. Its times are in minutes.
pub data Hold { equipment_id: Text, equipment: Text, measure: Measure, held: Int, alone: Int }

// `several` and `missing` are the closed minutes that no limit held alone.
pub data Losses { holds: List<Hold> = [], several: Int = 0, missing: Int = 0 }

pub spec fn Losses.total(self) -> Int { @holds.sum(it => it.alone) + @several + @missing }

// A limit has one stint at a time, so what a stint held alone, its limit did.
pub fn by_limit(db: State, stints: [Stint], counted: Tally) -> Losses {
  proved require counted.is_for(stints.size)
  claim result.total() == counted.total()

  var found = Map<(Text, Measure), Hold>()
  for number, Stint { equipment_id, measure, .. } in stints {
    invariant found.values().sum(it => it.alone) == counted.alone[..number].sum()
    invariant every _, it in found { 0 <= it.alone <= it.held }

    var hold = found.get((equipment_id, measure)) else empty_hold(db, equipment_id, measure)
    hold.held += counted.held[number]
    hold.alone += counted.alone[number]
    found[(equipment_id, measure)] = hold
  }

  var holds = found.values().filter(it => it.held > 0)
  holds.sort_by(it => (-it.alone, -it.held, unicode.name_key(it.equipment), Int(it.measure)))
  Losses { holds, several: counted.several, missing: counted.missing }
}

fn empty_hold(db: State, equipment_id: Str, measure: Measure) -> Hold {
  saved = db.equipment.get(equipment_id) else panic("equipment is never removed")
  Hold { equipment_id, equipment: saved.name, measure, held: 0, alone: 0 }
}
