// What the server saves, and the rules that it follows. Rows are held in memory, and each change is
// synced to a log on disk before the reply is sent.
import unicode
import server/members
import server/saved_state
import server/store
import ../share/roles { Role }
import ../share/site_time { minute_of }
import ../share/weather { Conditions, Limit, Measure }
import ./names { as_it_looks }
import ./ticks { is_ticked, was_last_ticked }

// A form shows the message that follows each `where`.
pub type UserName = Text
  where not it.is_blank() and it.char_count() <= 100, "Enter a name of up to 100 characters."

pub type EquipmentName = Text
  where not it.is_blank() and it.char_count() <= 60, "Enter a name of up to 60 characters."

pub type Remark = Text where it.char_count() <= 200, "Keep this to 200 characters."

pub type Reason = Text
  where not it.is_blank() and it.char_count() <= 600, "Give a reason, in up to 600 characters."

// Who wrote something in the book, and when.
pub data Signature { user_id: Text, at: Moment }

pub fn signature(tx: saved_state.Tx) -> Signature {
  claim result.user_id == tx.user_id and result.at == tx.now

  Signature { user_id: tx.user_id, at: tx.now }
}

pub data Equipment {
  name: EquipmentName,
  description: Remark,
  engineer_id: Text,
  is_retired: Bool = false,
}

pub data EquipmentIndexes { name: store.Index<Text> }

pub EquipmentIndexes is store.Indexes<Text, Equipment> {
  fn add_keys(edit self, _id: Text, equipment: Equipment) {
    @name.add_unique(unicode.name_key(equipment.name))
  }
}

// `limit` is none if this revision withdraws it.
pub data Revision { measure: Measure, limit: Limit?, reason: Reason, signed: Signature }

pub data Handover { from_id: Text, to_id: Text, signed: Signature }
pub data Tick { is_in_use: Bool, signed: Signature }
pub data Reading { conditions: Conditions, note: Remark, signed: Signature }

// Ids sort in the order that things were entered, across all the tables, whatever the clock did.
pub data ReadingIndexes { entered: store.Index<Text> }

pub ReadingIndexes is store.Indexes<(Moment, Text), Reading> {
  fn add_keys(edit self, key: (Moment, Text), _reading: Reading) { @entered.add(key.1) }
}

// Everyone who is signed in may see all of these rows, so none is private.
pub type State {
  // By user id. Show these to others, and not email addresses.
  pub names: store.Table<Text, UserName> = store.Table(),

  // By id.
  pub equipment: store.Table<Text, Equipment, store.InMemory, EquipmentIndexes> = store.Table(),

  // By equipment id, and then oldest first.
  pub revisions: store.Table<(Text, Text), Revision> = store.Table(),
  pub handovers: store.Table<(Text, Text), Handover> = store.Table(),
  pub ticks: store.Table<(Text, Text), Tick> = store.Table(),

  // By the minute that it was taken, and then in the order that they were typed in.
  pub readings: store.Table<(Moment, Text), Reading, store.InMemory, ReadingIndexes> =
    store.Table(),

  // By reading id, and then oldest first.
  pub corrections: store.Table<(Text, Text), Reading> = store.Table(),
}

pub State is store.Tables

// The ids of everyone whose name looks like this one.
pub fn State.people_called(self, name: Str) -> List<Text> {
  wanted = as_it_looks(name)
  @names.all().to_list().filter(row => as_it_looks(row.1) == wanted).map(row => row.0)
}

pub const database = saved_state.Database<State>.new()

// Users sign in with an email address that they've shown is theirs. Their session is in a cookie.
pub const store_options: saved_state.Options = saved_state.Options {
  members: members.Options {
    token_transport: :cookie,
    names: :confirmed_emails,
    // So that an admin who leaves can be removed by another.
    top_role: Role.admin.rank,
  },
}

pub State is saved_state.Stored {
  keeps_members = true
  keeps_jobs = true
  staff_role = Role.admin.rank  // The lowest rank for an export that takes `Staff`.

  // This runs after every change, whichever mutation or job made it. If a rule is broken, nothing
  // is saved.
  fn rules(before: State, after: State, edit tx: saved_state.Tx) {
    State { names, equipment, revisions, handovers, ticks, readings, corrections } = after

    only_own_name = names.all_changes(before.names, (member_id, _, _) => member_id == tx.user_id)
    tx.guard_rule(
      "only an admin can set someone else's name",
      only_own_name or tx.role >= Role.admin.rank,
    )

    // People who already share a name may keep it. An admin who's added by the server's settings
    // names themselves, and is never refused.
    makes_no_twin = names.all_changes(before.names, (member_id, was, saved) => {
      name = saved else return true
      is_from_settings = was is none and member_id == tx.user_id and tx.role == Role.admin.rank
      is_from_settings
        or before.people_called(name).has(member_id)
        or after.people_called(name).size == 1
    })

    tx.guard_rule("nobody is given another person's name", makes_no_twin)

    is_engineer = tx.role == Role.engineer.rank or tx.role == Role.admin.rank
    adds_own = equipment.all_changes(before.equipment, (_, was, saved) => {
      was is not none or (is_engineer and saved?.engineer_id == tx.user_id)
    })

    kept_adds_own = tx.keeps_rule("only an engineer adds equipment, and it's their own", adds_own)
    proved require kept_adds_own

    // All that an admin can do to someone else's equipment is hand it to a third person.
    edits_own = equipment.all_changes(before.equipment, (_, was, saved) => {
      previous = was else return true
      edited = saved else return false
      is_handover = edited.engineer_id != tx.user_id
        and edited == Equipment { ..previous, engineer_id: edited.engineer_id }
      (is_engineer and previous.engineer_id == tx.user_id)
        or (tx.role == Role.admin.rank and is_handover)
    })

    kept_edits_own =
      tx.keeps_rule("equipment is never removed, taken or edited by another", edits_own)
    proved require kept_edits_own

    is_recorded = equipment.all_changes(before.equipment, (id, was, saved) => {
      was is none
        or saved?.engineer_id == was?.engineer_id
        or handovers.count_under(id) > before.handovers.count_under(id)
    })

    kept_is_recorded = tx.keeps_rule("every handover is recorded", is_recorded)
    proved require kept_is_recorded

    took_place = handovers.all_changes(before.handovers, (key, _, saved) => {
      Handover { from_id, to_id, .. } = saved else return false
      from_id != to_id
        and before.equipment.get(key.0)?.engineer_id == from_id
        and equipment.get(key.0)?.engineer_id == to_id
    })

    kept_took_place = tx.keeps_rule("a recorded handover took place as it says", took_place)
    proved require kept_took_place

    revises_own = revisions.all_changes(before.revisions, (key, _, _) => {
      before.equipment.get(key.0) is some(it) and it.engineer_id == tx.user_id and is_engineer
    })

    kept_revises_own =
      tx.keeps_rule("only an equipment's own engineer changes its limits", revises_own)
    proved require kept_revises_own

    is_operator = tx.role == Role.operator.rank or tx.role == Role.admin.rank
    operator_logs = readings.all_changes(before.readings, (_, _, _) => is_operator)
      and corrections.all_changes(before.corrections, (_, _, _) => is_operator)
      and ticks.all_changes(before.ticks, (_, _, _) => is_operator)
    kept_operator_logs = tx.keeps_rule("only an operator keeps the log", operator_logs)
    proved require kept_operator_logs

    is_past = readings.all_changes(before.readings, (key, _, _) => key.0 <= tx.now)
    kept_is_past = tx.keeps_rule("no reading is dated in the future", is_past)
    proved require kept_is_past

    // The board reads the log through the start of this minute, so it would miss a later reading.
    is_on_minute = readings.all_changes(before.readings, (key, _, _) => key.0 == minute_of(key.0))
    kept_is_on_minute = tx.keeps_rule("a reading is timed to the minute", is_on_minute)
    proved require kept_is_on_minute

    // A minute's readings count in the order typed, which says nothing of when a late one was
    // taken.
    late_is_alone = readings.all_changes(before.readings, (key, _, _) => {
      key.0 == minute_of(tx.now) or readings.count_under(key.0) == 1
    })

    kept_late_is_alone = tx.keeps_rule("a late reading has its minute to itself", late_is_alone)
    proved require kept_late_is_alone

    only_grows = revisions.all_old_rows(before.revisions, _ => false)
      and handovers.all_old_rows(before.handovers, _ => false)
      and ticks.all_old_rows(before.ticks, _ => false)
      and readings.all_old_rows(before.readings, _ => false)
      and corrections.all_old_rows(before.corrections, _ => false)
    kept_only_grows = tx.keeps_rule("nothing in the record is changed or erased", only_grows)
    proved require kept_only_grows

    own = signature(tx)
    is_signed = revisions.all_new_values(before.revisions, it => it.signed, it => it == own)
      and handovers.all_new_values(before.handovers, it => it.signed, it => it == own)
      and ticks.all_new_values(before.ticks, it => it.signed, it => it == own)
      and readings.all_new_values(before.readings, it => it.signed, it => it == own)
      and corrections.all_new_values(before.corrections, it => it.signed, it => it == own)
    kept_is_signed = tx.keeps_rule("the record says truly who wrote in it, and when", is_signed)
    proved require kept_is_signed
  }

  // This also runs on the rows that a new release finds.
  fn invariants(before: State, after: State, edit checks: saved_state.Checks) {
    retires_unticked = after.equipment.all_changes(before.equipment, (id, was, saved) => {
      is_newly_retired = saved?.is_retired == true and was?.is_retired != true
      not (is_newly_retired and is_ticked(after, id))
    })

    kept_retires_unticked = checks.keeps_rule("ticked equipment isn't retired", retires_unticked)
    proved require kept_retires_unticked

    ticks_in_service = after.ticks.all_changes(before.ticks, (key, _, _) => {
      is_newly_ticked = is_ticked(after, key.0) and not is_ticked(before, key.0)
      not (is_newly_ticked and after.equipment.get(key.0)?.is_retired == true)
    })

    kept_ticks_in_service = checks.keeps_rule("retired equipment isn't ticked", ticks_in_service)
    proved require kept_ticks_in_service

    // At a start `before` is empty. The prover can't get from the rules above to all the rows.
    starts_valid = before.equipment.size() > 0 or after.has_no_retired_in_use()
    checks.guard_rule("no saved equipment is both retired and ticked", starts_valid)
    proved require if before.is_valid() and checks.have_passed() { after.is_valid() }
  }
}

// The board leaves retired equipment out, so a ticked piece's limits would be lost.
pub spec fn State.is_valid(self) -> Bool {
  every id: Text {
    if @equipment.row(id)?.is_retired == true { not was_last_ticked(self, id) }
  }
}

pub proof fn a_new_book_is_valid() { claim State {}.is_valid() }

fn State.has_no_retired_in_use(self) -> Bool {
  claim result == @is_valid()

  for (id, saved) in @equipment.all().to_list() {
    if saved.is_retired and is_ticked(self, id) { return false }
  }

  true
}
