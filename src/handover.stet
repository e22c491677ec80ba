// Passing equipment to another engineer, as when its own has left.
import calls { Seen }
import server/backend { Tx, User }
import ./access
import ./account
import ./state { database, Equipment, Handover, State }

pub data Successor { key id: Text, name: Text }

export query successors(user: User, equipment_id: Text) -> List<Successor> {
  (db, actor) = (database.state(), access.reader(user))
  saved = actor.equipment_to_hand_over(db, equipment_id)
  database.members()
    .list().items
    .filter(member => member.id != saved.engineer_id and actor.may_hand_to(member))
    .map(member => Successor { id: member.id, name: account.name_of(db, member.id) })
}

export mutation hand_over(
  edit db: State,
  edit tx: Tx,
  equipment_id: Text,
  seen_engineer: Seen<Text>,
  engineer_id: Text,
) {
  actor = access.writer(tx)
  saved = actor.equipment_to_hand_over(db, equipment_id)
  seen_engineer.check_unchanged(account.name_of(db, saved.engineer_id))
  successor = tx.members.get(engineer_id)
    else fail calls.invalid("That person has no account.", field: "engineer_id")
  if not actor.may_hand_to(successor) {
    fail calls.invalid("Choose a current engineer other than yourself.", field: "engineer_id")
  }

  transfer(edit db, edit tx, equipment_id, successor.id)
}

// Makes and records a handover that has been allowed.
pub fn transfer(edit db: State, edit tx: Tx, equipment_id: Str, to_id: Str) {
  saved = access.equipment(db, equipment_id)
  if to_id == saved.engineer_id { return }
  db.equipment.put(equipment_id, Equipment { ..saved, engineer_id: to_id })
  record = Handover { from_id: saved.engineer_id, to_id, signed: state.signature(tx) }
  db.handovers.insert((equipment_id, tx.new_id()), record)
}
