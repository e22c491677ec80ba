import tasks
import test_tabs { css }
import server/scenarios { TestClient, anonymous, checkpoint, start, wait }
import ./helpers/acts { log_reading, tonights_log }
import ./helpers/cast { id_of, invited, mailed_code, operator, signed_in }
import ./helpers/disguises { Disguise }
import ./main { play }
import ./people
import ./reset

test "an admin invites another, demotes them, and disables them" with scenarios, test_tabs {
  play(() => {
    (office, since) = (signed_in("admin").open_tab("/account"), checkpoint())
    office.click("People")
    office.type("Their name", "ann")
    office.type("Their email", "ann@example.com")
    office.click("Admin")
    office.click("Invite")
    anonymous().send(Server.reset.set_password(mailed_code("ann", since), "a-password"))

    ann = signed_in("ann")
    expect ann.send(Server.people.list()).size == 2
    office.click("Manage ann@example.com")
    office.click("Make observer")
    expect ann.send(Server.people.list()) fails e and e.kind is :forbidden
    office.click("Manage ann@example.com")
    office.click("Disable")
    expect ann.send(Server.people.list()) fails e and e.kind is :signed_out
  })
}

test "someone who is enabled again stays signed out, and keeps their password and role"
    with scenarios, test_tabs {
  play(() => {
    (marta, office) = (operator("Marta"), signed_in("admin").open_tab("/people"))
    for change in ["Disable", "Enable"] {
      office.click("Manage marta@example.com")
      office.click(change)
    }

    expect log_reading(marta, 6, 60) fails e and e.kind is :signed_out
    signed_in_again = signed_in("Marta")
    log_reading(signed_in_again, 6, 60)
    expect tonights_log(signed_in_again).map(it => it.current.operator) == ["Marta"]
  })
}

test "nobody but an admin can invite someone or give a role" with scenarios {
  play(() => {
    (ann, ann_id) = invited("ann", each(:observer, :operator, :engineer))
    inviting = Server.people.invite("cy", "cy@example.com", :observer)
    expect ann.send(inviting) fails e and e.kind is :forbidden
    expect ann.send(Server.people.set_role(ann_id, :admin)) fails e and e.kind is :forbidden
  })
}

test "an admin can disable another, even the first, but not themselves" with scenarios {
  play(() => {
    ((ann, ann_id), first) = (invited("ann", :admin), signed_in("admin"))
    ann.send(Server.people.set_disabled(id_of(ann, "admin"), true))
    expect first.send(Server.people.list()) fails e and e.kind is :signed_out
    expect ann.send(Server.people.set_disabled(ann_id, true)) fails e and e.kind is :forbidden
  })
}

// ## One name for each person

const name_taken = "Someone else already has that name."

// Returns the code in the link that's mailed.
fn invite_as(admin: TestClient, name: UserName, mailbox: Str) -> Text {
  since = checkpoint()
  admin.send(Server.people.invite(name, "{mailbox}@example.com", :engineer))
  mailed_code(mailbox, since)
}

fn expect_refused(admin: TestClient, name: UserName, mailbox: Str) {
  (everyone, since) = (admin.send(Server.people.list()), checkpoint())
  expect admin.send(Server.people.invite(name, "{mailbox}@example.com", :admin)) fails e
    and e.message == name_taken
  wait(20s)
  expect since.outgoing_calls("MAIL").is_empty() and admin.send(Server.people.list()) == everyone
}

test "nobody is invited under another person's name" with scenarios {
  play(() => {
    ((ana, _), (_, ines_id)) = (invited("Ana", :admin), invited("Ines", :engineer))
    for name in ["Ines", "INES"] { expect_refused(ana, name, "new") }
    ana.send(Server.people.set_disabled(ines_id, true))
    for name in ["Ines", "INES"] { expect_refused(ana, name, "new") }

    _ = invite_as(ana, "Ines Rojas", "new")
    last_code = invite_as(ana, "Ines Rojas", "new")
    expect_refused(ana, "Ines", "new")
    expect_refused(ana, "Ines Rojas", "other")

    is_withdrawn = each(false, true)
    if is_withdrawn { ana.send(Server.people.withdraw(id_of(ana, "new"))) }
    code = if is_withdrawn { invite_as(ana, "Ines Rojas", "other") } else { last_code }
    anonymous().send(Server.reset.set_password(code, "a-password"))
    newcomer = signed_in(if is_withdrawn { "other" } else { "new" })
    expect newcomer.send(Server.account.me()).name == "Ines Rojas"
  })
}

test "no disguise gets a person's name in twice, but a visible difference does" with scenarios {
  play(() => {
    admin = signed_in("admin")
    _ = invite_as(admin, "Telón fijo", "first")
    for disguise in Disguise.all { expect_refused(admin, disguise.over("Telón fijo"), "second") }
    _ = invite_as(admin, "Telon fijo", "second")
  })
}

test "a twin from an earlier release can be invited again under their own name" {
  var db = State {}
  for id in ["ines", "twin"] { db.names.insert(id, "Ines") }
  check_name_is_free(db, "Ines", "twin")
  expect check_name_is_free(db, "Ines", "third") fails e and e.message == name_taken
}

test "a name that's taken is refused at its field" with scenarios, test_tabs {
  play(() => {
    office = signed_in("admin").open_tab("/people")
    office.type("Their name", "admin")
    office.type("Their email", "ann@example.com")
    office.click("Engineer")
    office.click("Invite")
    expect office.texts(css(".field-error")) == [name_taken]
    expect office.value("Their email") == "ann@example.com"
  })
}

test "of two invitations under one name at once, only one is sent" with scenarios {
  play(() => {
    admins = [signed_in("admin"), invited("Ana", :admin).0]
    replies = tasks.map_index(2, i => {
      admins[i].post_call(Server.people.invite("Ines", "ines{i}@example.com", :engineer))
    })

    expect replies.count(it => it.contains(name_taken)) == 1
    expect admins[0].send(Server.people.list()).count(it => it.name == "Ines") == 1
  })
}

test "the server's settings add a second admin, though the first has the same name" with scenarios {
  play(() => {
    start(["ADMIN_EMAIL=rescuer@example.com"])
    expect signed_in("rescuer").send(Server.people.list()).map(it => it.name) == ["Admin", "Admin"]
  })
}
