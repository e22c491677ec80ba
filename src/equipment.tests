import tasks
import test_tabs { css }
import server/saved_state
import server/scenarios
import ../share/roles { Role }
import ./board
import ./helpers/acts { add_equipment, tick }
import ./helpers/cast { engineer, invited, signed_in }
import ./helpers/disguises { Disguise }
import ./helpers/scenes { Observatory, observatory }
import ./main { play }

test "an engineer adds equipment, and the book lists it by name" with scenarios, test_tabs {
  play(() => {
    tab = engineer("Ines").open_tab("/book")
    expect tab.is_visible("The book is empty")
    _ = add_equipment(engineer("Tomas"), "Primary mirror")
    tab.click("Add equipment")
    tab.type("Name", "dome shutter")
    tab.click("Add to the book")
    tab.visit("/book")
    expect tab.texts(css("tbody .name")) == ["dome shutter", "Primary mirror"]
  })
}

test "two pieces of equipment can't have names that look alike" with scenarios {
  play(() => {
    ines = engineer("Ines")
    _ = add_equipment(ines, "Dome shutter")
    expect add_equipment(ines, " dome SHUTTER") fails e
      and e.message == "The book already has equipment with that name."
  })
}

test "a second space doesn't make a name new" with scenarios {
  play(() => {
    _ = add_equipment(engineer("Ines"), "Dome shutter")
    expect add_equipment(engineer("Tomas"), "Dome  shutter") fails e
      and e.message == "The book already has equipment with that name."
  })
}

test "a space where there was none does make a name new" with scenarios {
  play(() => {
    ines = engineer("Ines")
    for name in ["FORS2", "FORS 2"] { _ = add_equipment(ines, name) }
    expect ines.send(Server.board.current()).choices.map(it => it.name) == ["FORS 2", "FORS2"]
  })
}

test "no disguise gets a name into the book twice, but a visible difference does" (
  disguises: (Disguise, Disguise, Disguise),
) {
  var db = State {}, tx = saved_state.fake_tx("ines", Moment.epoch(), Role.engineer.rank)
  _ = add(edit db, edit tx, Details { name: "Telón fijo", description: "" })
  twin = Details {
    name: disguises.0.over(disguises.1.over(disguises.2.over("Telón fijo"))),
    description: "",
  }

  other = Details { ..twin, name: "{twin.name} 2" }
  id = add(edit db, edit tx, other)
  expect add(edit db, edit tx, twin) fails calls.CallError { kind: :invalid, .. }
  expect describe(edit db, edit tx, id, Edit.of(other, twin)) fails calls.CallError {
    kind: :invalid,
    ..,
  }
}

test "only an engineer can add equipment" with scenarios, test_tabs {
  play(() => {
    (other, _) = invited("Marta", each(:observer, :operator))
    expect not other.open_tab("/book").is_visible("Add equipment")
    expect add_equipment(other, "Dome") fails e and e.kind is :forbidden
  })
}

test "only its engineer can rename or retire equipment" with scenarios, test_tabs {
  play(() => {
    Observatory { ines, tomas, mirror, .. } = observatory()
    renaming = Edit.of(
      Details { name: "Mirror", description: "" },
      Details { name: "Mine", description: "" },
    )
    expect ines.send(Server.equipment.describe(mirror, renaming)) fails e and e.kind is :forbidden
    expect ines.send(Server.equipment.set_retired(mirror, true)) fails e and e.kind is :forbidden

    tab = tomas.open_tab("/book/{mirror}")
    tab.click("Edit details")
    tab.type("Name", "dome")
    tab.click("Save")
    expect tab.has_text(css("dialog"), "The book already has equipment with that name.")
    tab.type("Name", "Primary mirror")
    tab.click("Save")
    expect tab.texts(css("h1")) == ["Primary mirror"]
  })
}

test "equipment is never both retired and in use" with scenarios, test_tabs {
  play(() => {
    Observatory { marta, ines, dome, .. } = observatory()
    tab = ines.open_tab("/book/{dome}")
    tab.click("Retire")
    expect tab.has_text(css("body"), "Ask a night operator to untick it first.")
    tick(marta, dome, false)
    tab.click("Retire")
    expect marta.send(Server.board.current()).choices.map(it => it.name) == ["Mirror"]
    expect tick(marta, dome) fails e and e.message == "Its engineer has retired that equipment."
    tab.click("Return to service")
    tick(marta, dome)
  })
}

// An admin does both jobs, since a short scene is tried in more orders.
test "if it's ticked and retired at once, exactly one of the two is refused" with scenarios {
  play(() => {
    admin = signed_in("admin")
    mirror = add_equipment(admin, "Mirror")
    replies = simulate(only: [], () => tasks.map_index(2, i => {
      if i == 0 { return admin.post_call(Server.ticks.set(mirror, true)) }
      admin.post_call(Server.equipment.set_retired(mirror, true))
    }))

    (was_ticked, was_retired) = (replies[0].status() == 200, replies[1].status() == 200)
    expect was_ticked != was_retired
    expect admin.send(Server.board.current()).choices.any(it => it.is_in_use) == was_ticked
    expect admin.send(Server.equipment.one(mirror)).is_retired == was_retired
  })
}
