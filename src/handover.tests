import tasks
import test_tabs { BrowserTab, css }
import server/scenarios { kill, move_clock, start }
import ./equipment
import ./helpers/acts { add_equipment, set_limit, worded }
import ./helpers/cast { invited }
import ./helpers/scenes { dome_with_wind_limit }
import ./limits
import ./main { play }
import ./people
import ./plain_book { Piece, PlainChange }
import ./story { Story }

test "after a handover, only the new engineer can change the limits" with scenarios, test_tabs {
  play(() => {
    (ines, dome) = dome_with_wind_limit()
    ((tomas, tomas_id), _) = (invited("Tomas", :engineer), invited("Marta", :operator))
    left_open = ines.open_tab("/book/{dome}/wind", browser: "laptop")
    left_open.type("Close at", "30")
    left_open.set_network(:late_request(10s))
    left_open.click("Publish")

    tab = ines.open_tab("/book/{dome}")
    tab.click("Hand over")
    expect tab.texts(css("option")) == ["Choose…", "Admin", "Tomas"]
    tab.type("New engineer", tomas_id)
    tab.click("Hand it over")
    expect tab.is_visible("Only Tomas can change these limits.")
    expect not tab.has_text(css("body"), "Only its engineer or an admin")

    refusal = "Only this equipment's own engineer can change it."
    scenarios.wait(15s)
    expect left_open.has_text(css("body"), refusal)
    expect tomas.send(Server.equipment.one(dome)).limits.map(it => it.author) == ["Ines"]
    set_limit(tomas, dome, :wind, worded(14, 12, 20))
    expect tomas.send(Server.equipment.one(dome)).limits.map(it => it.author) == ["Tomas"]
    expect tomas.send(Server.limits.history(dome)).map(it => (it.author, it.act is :revised(_)))
      == [("Tomas", true), ("Ines", false), ("Ines", true)]
  })
}

test "nobody can take equipment, and an admin can give it only to a current engineer"
    with scenarios {
  play(() => {
    (_, dome) = dome_with_wind_limit()
    ((admin, admin_id), (tomas, tomas_id)) = (invited("Ana", :admin), invited("Tomas", :engineer))
    (marta_id, leaver_id) = (invited("Marta", :operator).1, invited("Leaver", :engineer).1)
    admin.send(Server.people.set_disabled(leaver_id, true))
    to_tomas = Server.handover.hand_over(dome, Seen.of("Ines"), tomas_id)
    expect tomas.send(to_tomas) fails e and e.kind is :forbidden
    for id in [admin_id, marta_id, leaver_id, "nobody"] {
      expect admin.send(Server.handover.hand_over(dome, Seen.of("Ines"), id)) fails e
        and e.kind is :invalid
    }

    admin.send(to_tomas)
    expect admin.send(to_tomas) fails e and e.code == "changed_elsewhere"
    expect admin.send(Server.limits.history(dome)).map(it => it.author) == ["Ana", "Ines"]

    admin.send(Server.people.set_role(tomas_id, :operator))
    expect set_limit(tomas, dome, :wind, worded(14, 12, 20)) fails e and e.kind is :forbidden
  })
}

fn listed(tab: BrowserTab) -> List<Text> {
  tab.texts(css(".revisions strong, .revisions small:last-child"))
    .chunks(2)
    .map(it => it.join(" | "))
}

test "anyone can see who handed equipment over, in order among its revisions"
    with scenarios, test_tabs {
  play(() => {
    ((ines, ines_id), (tomas, tomas_id)) = (invited("Ines", :engineer), invited("Tomas", :engineer))
    (ana, observer) = (invited("Ana", :admin).0, invited("Olga").0)
    dome = add_equipment(ines, "Dome")
    set_limit(ines, dome, :wind, worded(15, 12, 20))

    // The order doesn't go by the clock, which may have been set back.
    (step, time): (Duration, Str) = each((0m, "06:00"), (5m, "06:05"), (-5m, "05:55"))
    move_clock(step)
    ana.send(Server.handover.hand_over(dome, Seen.of("Ines"), tomas_id))
    set_limit(tomas, dome, :wind, worded(30, 12, 20))
    ana.send(Server.handover.hand_over(dome, Seen.of("Tomas"), ines_id))

    expected: List<Text> = [
      "Handed over from Tomas to Ines | By Ana, 1 Mar 2027, {time}",
      "Wind: Close at 30 m/s, reopen after 20 min below 12 m/s | Tomas, 1 Mar 2027, {time}",
      "Handed over from Ines to Tomas | By Ana, 1 Mar 2027, {time}",
      "Wind: Close at 15 m/s, reopen after 20 min below 12 m/s | Ines, 1 Mar 2027, 06:00",
    ]
    tab = observer.open_tab("/book/{dome}")
    expect listed(tab) == expected

    expect tomas.send(Server.handover.hand_over(dome, Seen.of("Ines"), tomas_id)) fails e
      and e.kind is :forbidden
    tab.reload()
    expect listed(tab) == expected

    kill()
    start([])
    tab.reload()
    expect listed(tab) == expected
  })
}

test "handing equipment to its own engineer records nothing" with scenarios, test_tabs {
  play(() => {
    ((ana, _), (_, ines_id)) = (invited("Ana", :admin), invited("Ines", :engineer))
    guider = add_equipment(ana, "Guider")
    ana.send(Server.handover.hand_over(guider, Seen.of("Ana"), ines_id))
    ana.send(Server.handover.hand_over(guider, Seen.of("Ines"), ines_id))
    tab = ana.open_tab("/book/{guider}")
    expect listed(tab) == ["Handed over from Ana to Ines | By Ana, 1 Mar 2027, 06:00"]
    expect tab.is_visible("No limit has been published yet.")
  })
}

test "of two handovers at once, only the one that took place is recorded" with scenarios {
  play(() => {
    ((_, dome), (ana, _)) = (dome_with_wind_limit(), invited("Ana", :admin))
    ids = ["Tomas", "Pablo"].map(name => invited(name, :engineer).1)
    replies =
      tasks.map(ids, id => ana.post_call(Server.handover.hand_over(dome, Seen.of("Ines"), id)))
    expect replies.count(it => it.status() == 200) == 1
    engineer = ana.send(Server.equipment.one(dome)).engineer
    acts = ana.send(Server.limits.history(dome)).map(it => it.act)
    expect acts.size == 2 and acts[0] == :handed_over("Ines", engineer)
  })
}

test "each equipment's history agrees with a plain model" (seed: Int) {
  var told = Story(seed)
  for _ in 0..80 { told.go_on() }
  for piece in Piece.all {
    shown = limits.history(told.db, told.equipment_ids[Int(piece)]).map(change => match change.act {
      :revised(it) => PlainChange.revised(it.measure, it.limit)
      :handed_over(giver, receiver) => :handed_over(giver, receiver)
    })

    expect shown.reversed() == told.model.changes.filter(it => it.0 == piece).map(it => it.1)
  }
}
