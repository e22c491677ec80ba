// Who may do what. Everyone who is signed in may read the whole book, so this is about changing it.
import calls
import server/backend { Tx, User }
import server/members { Member }
import ../share/roles { Role }
import ./state { Equipment, State }

// Whoever is making a call.
pub type Actor { pub readonly id: Text, pub readonly role: Role }

pub fn reader(user: User) -> Actor { Actor { id: user.id, role: roles.with_rank(user.role) } }

// A mutation goes by its transaction, since that's whom `State.rules` judges.
pub fn writer(tx: Tx) -> Actor { Actor { id: tx.user_id, role: roles.with_rank(tx.role) } }

pub fn Actor.is_engineer(self) -> Bool { @role is :engineer | :admin }

pub fn Actor.is_operator(self) -> Bool { @role is :operator | :admin }

pub fn Actor.check_is_operator(self) {
  if not @is_operator() { fail calls.forbidden("Only a night operator can do that.") }
}

pub fn Actor.check_is_engineer(self) {
  if not @is_engineer() { fail calls.forbidden("Only an engineer can add equipment.") }
}

pub fn equipment(db: State, id: Str) -> Equipment {
  db.equipment.get(id) else fail calls.not_found("The book has no such equipment.")
}

// Someone who is no longer an engineer keeps their equipment, but can't change it.
pub fn Actor.looks_after(self, saved: Equipment) -> Bool {
  @is_engineer() and saved.engineer_id == @id
}

pub fn Actor.own_equipment(self, db: State, id: Str) -> Equipment {
  saved = equipment(db, id)
  if not @looks_after(saved) {
    fail calls.forbidden("Only this equipment's own engineer can change it.")
  }

  saved
}

pub fn Actor.may_hand_over(self, saved: Equipment) -> Bool {
  @role is :admin or @looks_after(saved)
}

pub fn Actor.equipment_to_hand_over(self, db: State, id: Str) -> Equipment {
  saved = equipment(db, id)
  if not @may_hand_over(saved) {
    fail calls.forbidden("Only its engineer or an admin can hand equipment over.")
  }

  saved
}

// An admin who could take equipment could change anyone's limits.
pub fn Actor.may_hand_to(self, member: Member) -> Bool {
  successor = Actor { id: member.id, role: roles.with_rank(member.role) }
  successor.is_engineer() and successor.id != @id and not member.disabled and not member.invited
}
