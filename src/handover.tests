import test_tabs { css }
import server/scenarios
import ./limits { dome_with_wind_limit, set_limit, worded }
import ./main { play }
import ./people { invited }
import ./equipment

test "after a handover, only the new engineer can change the limits" with scenarios, test_tabs {
  play(() => {
    (ines, dome) = dome_with_wind_limit()
    ((tomas, tomas_id), _) = (invited("Tomas", :engineer), invited("Marta", :operator))
    left_open = ines.open_tab("/book/{dome}/wind", browser: "laptop")
    left_open.type("Close at", "30")
    left_open.set_network(:late_request(10s))
    left_open.click("Publish")

    tab = ines.open_tab("/book/{dome}")
    tab.click("Hand over")
    expect tab.texts(css("option")) == ["Choose…", "Admin", "Tomas"]
    tab.type("New engineer", tomas_id)
    tab.click("Hand it over")
    expect tab.is_visible("Only Tomas can change these limits.")
    expect not tab.has_text(css("body"), "Only its engineer or an admin")

    refusal = "Only this equipment's own engineer can change it."
    scenarios.wait(15s)
    expect left_open.has_text(css("body"), refusal)
    expect tomas.send(Server.equipment.one(dome)).limits.map(it => it.author) == ["Ines"]
    set_limit(tomas, dome, :wind, worded(14, 12, 20))
    expect tomas.send(Server.equipment.one(dome)).limits.map(it => it.author) == ["Tomas"]
    expect tomas.send(Server.limits.history(dome)).map(it => it.author) == ["Tomas", "Ines"]
  })
}

test "nobody can take equipment, and an admin can give it only to a current engineer"
    with scenarios {
  play(() => {
    (_, dome) = dome_with_wind_limit()
    ((admin, admin_id), (tomas, tomas_id)) = (invited("Ana", :admin), invited("Tomas", :engineer))
    (marta_id, leaver_id) = (invited("Marta", :operator).1, invited("Leaver", :engineer).1)
    admin.send(Server.people.set_disabled(leaver_id, true))
    to_tomas = Server.handover.hand_over(dome, Seen.of("Ines"), tomas_id)
    expect tomas.send(to_tomas) fails e and e.kind is :forbidden
    for id in [admin_id, marta_id, leaver_id, "nobody"] {
      expect admin.send(Server.handover.hand_over(dome, Seen.of("Ines"), id)) fails e
        and e.kind is :invalid
    }

    admin.send(to_tomas)
    expect admin.send(to_tomas) fails e and e.code == "changed_elsewhere"

    admin.send(Server.people.set_role(tomas_id, :operator))
    expect set_limit(tomas, dome, :wind, worded(14, 12, 20)) fails e and e.kind is :forbidden
  })
}
