// Passing equipment to another engineer, as when its own has left.
import calls { Seen }
import server/backend { Tx, User }
import ./access
import ./account
import ./state { database, Equipment, Handover, State }

pub data Successor { key id: Text, name: Text }

export query successors(user: User, equipment_id: Text) -> List<Successor> {
  (db, actor) = (database.state(), access.reader(user))
  saved = actor.equipment_to_hand_over(db, equipment_id)
  database.members()
    .list().items
    .filter(member => member.id != saved.engineer_id and actor.may_hand_to(member))
    .map(member => Successor { id: member.id, name: account.name_of(db, member.id) })
}

export mutation hand_over(
  edit db: State,
  edit tx: Tx,
  equipment_id: Text,
  seen_engineer: Seen<Text>,
  engineer_id: Text,
) {
  actor = access.writer(tx)
  saved = actor.equipment_to_hand_over(db, equipment_id)
  seen_engineer.check_unchanged(account.name_of(db, saved.engineer_id))
  successor = tx.members.get(engineer_id)
    else fail calls.invalid("That person has no account.", field: "engineer_id")
  if not actor.may_hand_to(successor) {
    fail calls.invalid("Choose a current engineer other than yourself.", field: "engineer_id")
  }

  if successor.id == saved.engineer_id { return }
  db.equipment.put(equipment_id, Equipment { ..saved, engineer_id: successor.id })
  db.handovers.insert((equipment_id, tx.new_id()), Handover {
    from_id: saved.engineer_id,
    to_id: successor.id,
    signed: state.signature(tx),
  })
}
