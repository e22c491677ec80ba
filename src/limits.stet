// Setting, revising and withdrawing limits. The limit in force is the one in the newest revision.
import calls { Edit, Seen }
import server/backend { Tx }
import ../share/weather { Limit, Measure }
import ./access
import ./account
import ./state { Reason, Revision, State }

// A limit as its engineer writes it.
pub data Wording { limit: Limit, reason: Reason }

// One revision. `limit` is none for a withdrawal, and `replaced` is what was in force before.
pub data Change {
  key id: Text,
  measure: Measure,
  limit: Limit?,
  replaced: Limit?,
  reason: Text,
  author: Text,
  at: Moment,
}

pub data InForce { measure: Measure, wording: Wording, author: Text, since: Moment }

pub fn in_force(db: State, equipment_id: Str, measure: Measure) -> InForce? {
  newest =
    try db.revisions.all().under(equipment_id).values().last_where(it => it.measure == measure)
  InForce {
    measure,
    wording: Wording { limit: try newest.limit, reason: newest.reason },
    author: account.name_of(db, newest.signed.user_id),
    since: newest.signed.at,
  }
}

pub fn all_in_force(db: State, equipment_id: Str) -> List<InForce> {
  Measure.all.filter_map(measure => in_force(db, equipment_id, measure))
}

// Newest first.
export query history(db: State, equipment_id: Text) -> List<Change> {
  var changes = List<Change>()
  for row in db.revisions.all().under(equipment_id) {
    Revision { measure, limit, reason, signed } = row.value()
    replaced = changes.last_where(it => it.measure == measure)?.limit
    author = account.name_of(db, signed.user_id)
    changes.push(Change {
      id: row.key().1,
      measure,
      limit,
      replaced,
      reason,
      author,
      at: signed.at,
    })
  }

  changes.reversed()
}

// The Edit begins from none for a new limit, so it can't overwrite one that was set meanwhile.
export mutation publish(
  edit db: State,
  edit tx: Tx,
  equipment_id: Text,
  measure: Measure,
  change: Edit<Wording?>,
) -> Wording? {
  _ = access.writer(tx).own_equipment(db, equipment_id)
  current = in_force(db, equipment_id, measure)?.wording
  wording = change.over(current) else fail calls.invalid("Fill in the limit first.")
  if wording != current {
    record(edit db, edit tx, equipment_id, measure, wording.limit, wording.reason)
  }

  wording
}

export mutation withdraw(
  edit db: State,
  edit tx: Tx,
  equipment_id: Text,
  seen: Seen<InForce>,
  reason: Reason,
) {
  _ = access.writer(tx).own_equipment(db, equipment_id)
  measure = seen.value.measure
  current = in_force(db, equipment_id, measure)
    else fail calls.invalid("That limit has already been withdrawn.")
  seen.check_unchanged(current)
  record(edit db, edit tx, equipment_id, measure, none, reason)
}

fn record(
  edit db: State,
  edit tx: Tx,
  equipment_id: Str,
  measure: Measure,
  limit: Limit?,
  reason: Reason,
) {
  revision = Revision { measure, limit, reason, signed: state.signature(tx) }
  db.revisions.insert((equipment_id, tx.new_id()), revision)
}
