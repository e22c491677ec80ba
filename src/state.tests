// These tests break each rule in `State.rules` on purpose. The mutations never do, so nothing else
// would notice if a rule were weakened or removed.

table role_of(user_id: Str) -> Role {
  "ines" or "tomas" => :engineer
  "marta"           => :operator
  "admin"           => :admin
  else              => :observer
}

const now = Moment.from_seconds(1_800_000_000)
const dome = Equipment { name: "Dome", description: "", engineer_id: "ines" }

// Returns whether the rules let `user_id` make this edit, to a book that has Ines's dome.
fn is_allowed(user_id: Str, make_edit: fn(edit State)) -> Bool {
  var before = State {}
  before.equipment.insert("dome", dome)
  var after = copy before, tx = saved_state.fake_tx(user_id, now, role_of(user_id).rank)
  make_edit(edit after)
  saved_state.run_rules(before, after, edit tx)
  tx.broken_rule is none
}

test "only an admin can set someone else's name" {
  expect is_allowed(each("ines", "admin"), db => db.names.put("ines", "Inés"))
  expect not is_allowed("tomas", db => db.names.put("ines", "Inés"))
}

test "only an engineer adds equipment, and it's their own" {
  expect is_allowed("ines", db => db.equipment.put("new", Equipment { ..dome, name: "Laser" }))
  laser = Equipment { ..dome, name: "Laser", engineer_id: "marta" }
  expect not is_allowed(each("ines", "marta"), db => db.equipment.put("new", laser))
}
