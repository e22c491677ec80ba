// The equipment in the book, and who looks after each piece.
import calls { Edit }
import server/backend { Tx, User }
import ./access { Actor }
import ./account
import ./limits { InForce }
import ./names { as_it_looks }
import ./state { Equipment, EquipmentName, Remark, State }
import ./ticks

pub data Details { name: EquipmentName, description: Remark }

pub data Entry {
  key id: Text,
  details: Details,
  engineer: Text,
  is_retired: Bool,
  is_mine: Bool,
  may_hand_over: Bool,
  limits: List<InForce>,
}

fn Entry.new(db: State, actor: Actor, id: Str, saved: Equipment) -> Entry {
  Entry {
    id,
    details: Details { name: saved.name, description: saved.description },
    engineer: account.name_of(db, saved.engineer_id),
    is_retired: saved.is_retired,
    is_mine: actor.looks_after(saved),
    may_hand_over: actor.may_hand_over(saved),
    limits: limits.all_in_force(db, id),
  }
}

// In order of name.
export query list(user: User, db: State) -> List<Entry> {
  actor = access.reader(user)
  db.equipment.all_by(it => it.name).to_list().map(((id, saved)) => Entry(db, actor, id, saved))
}

export query one(user: User, db: State, id: Text) -> Entry {
  Entry(db, access.reader(user), id, access.equipment(db, id))
}

// Returns the new equipment's id.
export mutation add(edit db: State, edit tx: Tx, details: Details) -> Text {
  access.writer(tx).check_is_engineer()
  id = tx.new_id()
  check_name_is_free(db, details.name, id)
  Details { name, description } = details
  db.equipment.insert(id, Equipment { name, description, engineer_id: tx.user_id })
  id
}

export mutation describe(edit db: State, edit tx: Tx, id: Text, change: Edit<Details>) -> Details {
  saved = access.writer(tx).own_equipment(db, id)
  details = change.over(Details { name: saved.name, description: saved.description })
  check_name_is_free(db, details.name, id)
  db.equipment.put(id, Equipment { ..saved, name: details.name, description: details.description })
  details
}

// Retired equipment stays in the book, but operators aren't offered it.
export mutation set_retired(edit db: State, edit tx: Tx, id: Text, is_retired: Bool) {
  saved = access.writer(tx).own_equipment(db, id)
  if is_retired and ticks.is_ticked(db, id) {
    fail calls.invalid("It's ticked as in use. Ask a night operator to untick it first.")
  }

  db.equipment.put(id, Equipment { ..saved, is_retired })
}

// Operators tick equipment by its name, so no two names may look alike.
fn check_name_is_free(db: State, name: Str, own_id: Str) {
  wanted = as_it_looks(name)
  for row in db.equipment.all() {
    if row.key() != own_id and as_it_looks(row.value().name) == wanted {
      fail calls.invalid("The book already has equipment with that name.", field: "name")
    }
  }
}
