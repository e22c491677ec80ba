// These tests break each rule in `State.rules` on purpose. The mutations never do, so nothing else
// would notice if a rule were weakened or removed.

table role_of(user_id: Str) -> Role {
  "ines" or "tomas" => :engineer
  "marta"           => :operator
  "admin"           => :admin
  else              => :observer
}

const now = Moment.from_seconds(1_800_000_000)
const dome = Equipment { name: "Dome", description: "", engineer_id: "ines" }

fn signed_by(user_id: Str, at: Moment = now) -> Signature { Signature { user_id, at } }

fn withdrawal(signed: Signature) -> Revision {
  Revision { measure: :wind, limit: none, reason: "Braced.", signed }
}

fn calm(signed: Signature) -> Reading {
  Reading { conditions: Conditions { wind: 5, humidity: 40 }, note: "", signed }
}

fn hand_dome_over(edit db: State, to_id: Str, signed: Signature) {
  db.equipment.put("dome", Equipment { ..dome, engineer_id: to_id })
  db.handovers.put(("dome", "2"), Handover { from_id: "ines", to_id, signed })
}

// Returns whether the rules let `user_id` make this edit, to a book that has Ines's dome, which was
// handed to her, ticked and unticked, her mirror, which is ticked, and her retired camera. It
// has two people called Marta.
fn is_allowed(user_id: Str, make_edit: fn(edit State)) -> Bool {
  var before = State {}
  for id in ["marta", "twin"] { before.names.insert(id, "Marta") }
  before.equipment.insert("dome", dome)
  before.equipment.insert("mirror", Equipment { ..dome, name: "Mirror" })
  before.equipment.insert("camera", Equipment { ..dome, name: "Camera", is_retired: true })
  to_ines = Handover { from_id: "tomas", to_id: "ines", signed: signed_by("tomas", now - 1h) }
  before.handovers.insert(("dome", "0"), to_ines)
  before.revisions.insert(("dome", "1"), withdrawal(signed_by("ines", now - 1h)))
  before.readings.insert((now - 1h, "1"), calm(signed_by("marta", now - 1h)))
  for (key, is_in_use) in [(("dome", "0"), true), (("dome", "1"), false), (("mirror", "1"), true)] {
    before.ticks.insert(key, Tick { is_in_use, signed: signed_by("marta", now - 1h) })
  }

  before.corrections.insert(("1", "1"), calm(signed_by("marta", now - 1h)))
  var after = copy before, tx = saved_state.fake_tx(user_id, now, role_of(user_id).rank)
  make_edit(edit after)
  saved_state.run_rules(before, after, edit tx)
  tx.broken_rule is none
}

test "only an admin can set someone else's name" {
  expect is_allowed(each("ines", "admin"), db => db.names.put("ines", "Inés"))
  expect not is_allowed("tomas", db => db.names.put("ines", "Inés"))
}

test "nobody is given another person's name, but twins may keep theirs" {
  expect not is_allowed(each("ines", "admin"), db => db.names.put("ines", "MARTA"))
  expect is_allowed("admin", db => db.names.put("twin", "MARTA"))
  expect is_allowed("admin", db => db.names.put("admin", "MARTA"))  // as the server's settings do
}

test "only an engineer adds equipment, and it's their own" {
  expect is_allowed("ines", db => db.equipment.put("new", Equipment { ..dome, name: "Laser" }))
  laser = Equipment { ..dome, name: "Laser", engineer_id: "marta" }
  expect not is_allowed(each("ines", "marta"), db => db.equipment.put("new", laser))
}

test "only an equipment's own engineer changes its limits" {
  user_id: Str = each("ines", "tomas", "marta", "admin")
  revision = withdrawal(signed_by(user_id))
  expect is_allowed(user_id, db => db.revisions.put(("dome", "2"), revision)) == (user_id == "ines")
}

test "a revision can't be changed, erased, forged or backdated" {
  expect not is_allowed(
    "ines",
    db => db.revisions.put(("dome", "1"), withdrawal(signed_by("ines"))),
  )
  expect not is_allowed("ines", db => db.revisions.remove(("dome", "1")))
  forged = withdrawal(each(signed_by("tomas"), signed_by("ines", now - 1m)))
  expect not is_allowed("ines", db => db.revisions.put(("dome", "2"), forged))
}

test "only an operator logs a reading, and not for the future" {
  expect is_allowed("marta", db => db.readings.put((now, "2"), calm(signed_by("marta"))))
  expect not is_allowed("ines", db => db.readings.put((now, "2"), calm(signed_by("ines"))))
  expect not is_allowed("marta", db => db.readings.put((now + 1m, "2"), calm(signed_by("marta"))))
}

test "a reading is timed to the minute" {
  expect is_allowed("marta", db => db.readings.put((now - 60s, "2"), calm(signed_by("marta"))))
  expect not is_allowed("marta", db => db.readings.put((now - 59s, "2"), calm(signed_by("marta"))))
}

test "a late reading has its minute to itself" {
  (at, reading) = (now - each(0m, 1m, 1h), calm(signed_by("marta")))
  expect is_allowed("marta", db => db.readings.put((at, "2"), reading)) == (at != now - 1h)
  expect is_allowed("marta", db => {
    for id in ["2", "3"] { db.readings.put((at, id), reading) }
  }) == (at == now)
}

test "a reading can't be changed, erased or forged" {
  expect not is_allowed("marta", db => db.readings.put((now - 1h, "1"), calm(signed_by("marta"))))
  expect not is_allowed("marta", db => db.readings.remove((now - 1h, "1")))
  expect not is_allowed("marta", db => db.readings.put((now, "2"), calm(signed_by("admin"))))
}

test "only an operator ticks equipment, in their own name and for good" {
  (user_id, signer): (Str, Str) = (each("marta", "ines"), each("marta", "ines"))
  untick = Tick { is_in_use: false, signed: signed_by(signer) }
  expect is_allowed(user_id, db => db.ticks.put(("dome", "2"), untick))
    == (user_id == "marta" and signer == "marta")
  expect not is_allowed(user_id, db => db.ticks.remove(("dome", "1")))
}

test "only an operator corrects a reading, in their own name and for good" {
  (user_id, signer): (Str, Str) = (each("marta", "ines"), each("marta", "ines"))
  expect is_allowed(user_id, db => db.corrections.put(("1", "2"), calm(signed_by(signer))))
    == (user_id == "marta" and signer == "marta")
  expect not is_allowed(user_id, db => db.corrections.remove(("1", "1")))
}

test "equipment is never removed, taken or edited by another" {
  user_id: Str = each("ines", "tomas", "marta", "admin")
  retired = Equipment { ..dome, is_retired: true }
  expect is_allowed(user_id, db => db.equipment.put("dome", retired)) == (user_id == "ines")
  expect is_allowed(user_id, db => hand_dome_over(edit db, "admin", signed_by(user_id)))
    == (user_id == "ines")
  expect is_allowed(user_id, db => hand_dome_over(edit db, "tomas", signed_by(user_id)))
    == (user_id is "ines" | "admin")
  expect not is_allowed(user_id, db => db.equipment.remove("dome"))
}

test "a handover needs its record, and a record needs its handover" {
  user_id: Str = each("ines", "admin")
  handed_over = Equipment { ..dome, engineer_id: "tomas" }
  expect not is_allowed(user_id, db => db.equipment.put("dome", handed_over))
  invented = Handover { from_id: "ines", to_id: each("tomas", "ines"), signed: signed_by(user_id) }
  expect not is_allowed(user_id, db => db.handovers.put(("dome", "2"), invented))
}

test "a handover's record can't be false, changed or erased" {
  truth = Handover { from_id: "ines", to_id: "tomas", signed: signed_by("admin") }
  for (id, record) in [
    ("2", Handover { ..truth, from_id: "marta" }),
    ("2", Handover { ..truth, to_id: "marta" }),
    ("2", Handover { ..truth, signed: signed_by("ines") }),
    ("2", Handover { ..truth, signed: signed_by("admin", now - 1m) }),
    ("0", truth),
  ] {
    expect not is_allowed("admin", db => {
      hand_dome_over(edit db, "tomas", truth.signed)
      db.handovers.put(("dome", id), record)
    })
  }

  expect not is_allowed("admin", db => db.handovers.remove(("dome", "0")))
}

test "equipment is never both retired and ticked" {
  id: Str = each("dome", "mirror", "camera")
  tick = Tick { is_in_use: true, signed: signed_by("marta") }
  expect is_allowed("marta", db => db.ticks.put((id, "2"), tick)) == (id != "camera")
  expect is_allowed("ines", db => {
    _ = db.equipment.update(id, it => { it.is_retired = true })
  }) == (id != "mirror")
}
