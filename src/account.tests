import test_tabs { css, open_tab }
import server/scenarios { anonymous }
import ./helpers/cast { invited }
import ./helpers/screens { sign_in_by_form }
import ./main { play }

test "signing in takes the right password, which its owner can change" with scenarios, test_tabs {
  play(() => {
    (_, tab) = (invited("ann"), open_tab("/"))
    sign_in_by_form(tab, "ann", "a-wrong-one")
    expect tab.is_visible("Those details don't match an account.")
    sign_in_by_form(tab, "ann", "a-password")
    tab.visit("/account")
    tab.type("Current password", "a-password")
    tab.type("New password", "another-password")
    tab.click("Change password")
    expect tab.is_visible("Your password has been changed.")
  })
}

test "a stranger is told to ask for an invitation, and offered no account"
    with scenarios, test_tabs {
  play(() => {
    tab = open_tab("/")
    expect tab.is_visible("New on the mountain? Ask an admin to invite you.")
    expect tab.texts(css("button, a")) == ["Sign in", "Forgot your password?"]
  })
}

// This sends the JSON itself, so that it notices if a field is renamed.
test "a call to join is refused, and makes no account" with scenarios {
  play(() => {
    details = `"name": "bo", "email": "bo@example.com", "password": "a-password"`
    for code in ["", `, "code": ""`, `, "code": "123456"`] {
      reply = anonymous().post("/_calls/account/join", "\{{details}{code}}")
      expect reply.status() == 403 and reply.contains("You need an invitation to join.")
    }

    expect anonymous().send(Server.account.sign_in("bo@example.com", "a-password")) fails _
  })
}
