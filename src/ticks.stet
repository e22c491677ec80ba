// Which equipment is in use. The newest tick decides, and the older ones are kept for the record.
import calls
import time { Date }
import server/backend { Tx }
import ../share/site_time
import ./access
import ./account
import ./state { State, Tick }
import ./stints

// Whether the equipment's newest tick says that it's in use.
pub spec fn was_last_ticked(db: State, equipment_id: Str) -> Bool {
  any key: (Text, Text) {
    key.0 == equipment_id and db.ticks.row(key)?.is_in_use == true and is_newest(db, key)
  }
}

spec fn is_newest(db: State, key: (Text, Text)) -> Bool {
  every later: (Text, Text) {
    if later.0 == key.0 and key < later { db.ticks.row(later) is none }
  }
}

pub fn is_ticked(db: State, equipment_id: Str) -> Bool {
  claim result == was_last_ticked(db, equipment_id)

  for newest in db.ticks.all().under(equipment_id).reversed() { return newest.value().is_in_use }
  false
}

pub data Ticked { key id: Text, at: Moment, operator: Text, equipment: Text, is_in_use: Bool }

// Oldest first, each at the minute that the record counts it from.
export query during(db: State, night: Date) -> List<Ticked> {
  var found = List<Ticked>()
  for row in db.ticks.all() {
    ((equipment_id, id), Tick { is_in_use, signed }) = (row.key(), row.value())
    at = stints.counts_from(db, id, signed)
    if site_time.night_of(at) != night { continue }
    (operator, equipment) =
      (account.name_of(db, signed.user_id), access.equipment(db, equipment_id).name)
    found.push(Ticked { id, at, operator, equipment, is_in_use })
  }

  found.sorted_by(it => it.id)
}

// This takes the new value and isn't a toggle, so two operators who both tick a box agree.
export mutation set(edit db: State, edit tx: Tx, equipment_id: Text, is_in_use: Bool) {
  access.writer(tx).check_is_operator()
  if access.equipment(db, equipment_id).is_retired and is_in_use {
    fail calls.invalid("Its engineer has retired that equipment.")
  }

  if is_ticked(db, equipment_id) == is_in_use { return }
  db.ticks.insert((equipment_id, tx.new_id()), Tick { is_in_use, signed: state.signature(tx) })
}
