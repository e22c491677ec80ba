// Setting, revising and withdrawing limits. The limit in force is the one in the newest revision.
import calls { Edit, Seen }
import server/backend { Tx }
import ../share/weather { Limit, Measure }
import ./access
import ./account
import ./state { Handover, Reason, Revision, Signature, State }

// A limit as its engineer writes it.
pub data Wording { limit: Limit, reason: Reason }

// `limit` is none for a withdrawal, and `replaced` is what was in force before.
pub data Revised { measure: Measure, limit: Limit?, replaced: Limit?, reason: Text }

pub type Act = revised(Revised) | handed_over(from: Text, to: Text)

// A change to an equipment's limits, or to who may change them.
pub data Change { key id: Text, act: Act, author: Text, at: Moment }

fn Change.new(db: State, id: Str, act: Act, signed: Signature) -> Change {
  Change { id, act, author: account.name_of(db, signed.user_id), at: signed.at }
}

pub data InForce { measure: Measure, wording: Wording, author: Text, since: Moment }

spec fn newest_revision(
  db: State,
  equipment_id: Str,
  measure: Measure,
) -> ((Text, Text), Revision)? {
  db.revisions.entries().last_where(it => it.0.0 == equipment_id and it.1.measure == measure)
}

// This is none if the limit was never set, or has been withdrawn.
pub spec fn newest_wording(db: State, equipment_id: Str, measure: Measure) -> Wording? {
  (_, newest) = try newest_revision(db, equipment_id, measure)
  Wording { limit: try newest.limit, reason: newest.reason }
}

pub spec fn are_all_in_force(db: State, equipment_id: Str, found: [InForce]) -> Bool {
  every it in found { newest_wording(db, equipment_id, it.measure) == it.wording }
    and every measure: Measure {
      newest_wording(db, equipment_id, measure) is none or any it in found { it.measure == measure }
    }
}

pub fn in_force(db: State, equipment_id: Str, measure: Measure) -> InForce? {
  claim result?.wording == newest_wording(db, equipment_id, measure)
  claim result is none or result?.measure == measure

  revisions = db.revisions.all().under(equipment_id).to_list()
  found = revisions.last_where(it => it.1.measure == measure)

  // Each of the two is in the other's list, so neither is the newer.
  spec expected = newest_revision(db, equipment_id, measure)
  prove if expected is some((key, _)) {
    any it in revisions { it.0 == key and it.1.measure == measure }
  }

  prove if expected is some((key, _)) { found is some((other, _)) and not (other < key) }
  prove if found is some((key, _)) {
    any it in db.revisions.entries() { it.0 == key and it.1.measure == measure }
  }

  prove if found is some((key, _)) { expected is some((other, _)) and not (other < key) }
  prove found?.0 == expected?.0

  (_, newest) = try found
  InForce {
    measure,
    wording: Wording { limit: try newest.limit, reason: newest.reason },
    author: account.name_of(db, newest.signed.user_id),
    since: newest.signed.at,
  }
}

pub fn all_in_force(db: State, equipment_id: Str) -> List<InForce> {
  claim are_all_in_force(db, equipment_id, result)

  Measure.all.filter_map(measure => in_force(db, equipment_id, measure))
}

// Revisions and handovers, newest first. That goes by their ids, since times can tie or go back.
export query history(db: State, equipment_id: Text) -> List<Change> {
  var changes = List<Change>(), standing = Map<Measure, Limit>()
  for row in db.revisions.all().under(equipment_id) {
    Revision { measure, limit, reason, signed } = row.value()
    replaced = standing.swap_remove(measure)
    if limit is some(published) { standing[measure] = published }
    act = Act.revised(Revised { measure, limit, replaced, reason })
    changes.push(Change(db, row.key().1, act, signed))
  }

  for row in db.handovers.all().under(equipment_id) {
    Handover { from_id, to_id, signed } = row.value()
    act = Act.handed_over(account.name_of(db, from_id), account.name_of(db, to_id))
    changes.push(Change(db, row.key().1, act, signed))
  }

  changes.sorted_by(it => it.id).reversed()
}

// The Edit begins from none for a new limit, so it can't overwrite one that was set meanwhile.
export mutation publish(
  edit db: State,
  edit tx: Tx,
  equipment_id: Text,
  measure: Measure,
  change: Edit<Wording?>,
) -> Wording? {
  _ = access.writer(tx).own_equipment(db, equipment_id)
  current = in_force(db, equipment_id, measure)?.wording
  wording = change.over(current) else fail calls.invalid("Fill in the limit first.")
  if wording != current {
    record(edit db, edit tx, equipment_id, measure, wording.limit, wording.reason)
  }

  wording
}

export mutation withdraw(
  edit db: State,
  edit tx: Tx,
  equipment_id: Text,
  seen: Seen<InForce>,
  reason: Reason,
) {
  _ = access.writer(tx).own_equipment(db, equipment_id)
  measure = seen.value.measure
  current = in_force(db, equipment_id, measure)
    else fail calls.invalid("That limit has already been withdrawn.")
  seen.check_unchanged(current)
  record(edit db, edit tx, equipment_id, measure, none, reason)
}

fn record(
  edit db: State,
  edit tx: Tx,
  equipment_id: Str,
  measure: Measure,
  limit: Limit?,
  reason: Reason,
) {
  revision = Revision { measure, limit, reason, signed: state.signature(tx) }
  db.revisions.insert((equipment_id, tx.new_id()), revision)
}
