// Which equipment is in use. The newest tick decides, and the older ones are kept for the record.
import calls
import server/backend { Tx }
import ./access
import ./state { State, Tick }

pub fn is_ticked(db: State, equipment_id: Str) -> Bool {
  db.ticks.all().under(equipment_id).reversed().limit(1).values().any(tick => tick.is_in_use)
}

// This takes the new value and isn't a toggle, so two operators who both tick a box agree.
export mutation set(edit db: State, edit tx: Tx, equipment_id: Text, is_in_use: Bool) {
  access.writer(tx).check_is_operator()
  if access.equipment(db, equipment_id).is_retired and is_in_use {
    fail calls.invalid("Its engineer has retired that equipment.")
  }

  if is_ticked(db, equipment_id) == is_in_use { return }
  db.ticks.insert((equipment_id, tx.new_id()), Tick { is_in_use, signed: state.signature(tx) })
}
