// Who may do what. Everyone who is signed in may read the whole book, so this is about changing it.
import calls
import server/backend { Tx, User }
import ../share/roles { Role }

// Whoever is making a call.
pub type Actor { pub readonly id: Text, pub readonly role: Role }

pub fn reader(user: User) -> Actor { Actor { id: user.id, role: roles.with_rank(user.role) } }

// A mutation goes by its transaction, since that's whom `State.rules` judges.
pub fn writer(tx: Tx) -> Actor { Actor { id: tx.user_id, role: roles.with_rank(tx.role) } }

pub fn Actor.is_engineer(self) -> Bool { @role is :engineer | :admin }

pub fn Actor.check_is_engineer(self) {
  if not @is_engineer() { fail calls.forbidden("Only an engineer can add equipment.") }
}
