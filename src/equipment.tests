import test_tabs { css }
import server/scenarios { TestClient }
import ./main { play }
import ./people { engineer, invited }

pub fn add_equipment(owner: TestClient, name: EquipmentName) -> Text {
  owner.send(Server.equipment.add(Details { name, description: "" }))
}

test "an engineer adds equipment, and the book lists it by name" with scenarios, test_tabs {
  play(() => {
    tab = engineer("Ines").open_tab("/book")
    expect tab.is_visible("The book is empty")
    _ = add_equipment(engineer("Tomas"), "Primary mirror")
    tab.click("Add equipment")
    tab.type("Name", "dome shutter")
    tab.click("Add to the book")
    tab.visit("/book")
    expect tab.texts(css("tbody .name")) == ["dome shutter", "Primary mirror"]
  })
}

test "two pieces of equipment can't have names that look alike" with scenarios {
  play(() => {
    ines = engineer("Ines")
    _ = add_equipment(ines, "Dome shutter")
    expect add_equipment(ines, " dome SHUTTER") fails e
      and e.message == "The book already has equipment with that name."
  })
}

test "only an engineer can add equipment" with scenarios, test_tabs {
  play(() => {
    (other, _) = invited("Marta", each(:observer, :operator))
    expect not other.open_tab("/book").is_visible("Add equipment")
    expect add_equipment(other, "Dome") fails e and e.kind is :forbidden
  })
}
