import test_tabs { open_tab }
import server/scenarios { anonymous, checkpoint }
import ./helpers/users { invited, sign_in_by_form, signed_in }
import ./main { play }

test "signing in takes the right password, which its owner can change" with scenarios, test_tabs {
  play(() => {
    (_, tab) = (invited("ann"), open_tab("/"))
    sign_in_by_form(tab, "ann", "a-wrong-one")
    expect tab.is_visible("Those details don't match an account.")
    sign_in_by_form(tab, "ann", "a-password")
    tab.visit("/account")
    tab.type("Current password", "a-password")
    tab.type("New password", "another-password")
    tab.click("Change password")
    expect tab.is_visible("Your password has been changed.")
  })
}

test "nobody joins without an invitation, with or without a code" with scenarios {
  play(() => {
    // It's written out, since no page makes this call.
    (since, code) = (checkpoint(), each("null", `""`, `"k7qm-2x9d-ht4b"`))
    request =
      `{"name": "bo", "email": "bo@example.com", "password": "a-password", "code": ` + code + "}"
    reply = anonymous().post("/_calls/account/join", request)
    expect reply.status() == 403 and reply.text_at("message") == "You need an invitation to join."
    expect anonymous().send(Server.account.sign_in("bo@example.com", "a-password")) fails _
    scenarios.wait(1m)
    expect since.outgoing_calls("MAIL bo@example.com").is_empty()
  })
}

test "the first chief modeler can give their own name" with scenarios, test_tabs {
  play(() => {
    chief = signed_in("admin")
    tab = chief.open_tab("/account")
    tab.type("Your name", "Inge Lehmann")
    tab.click("Change name")
    expect chief.send(Server.account.me()).name == "Inge Lehmann"
  })
}

test "the undo keys don't bring back a password that has been changed" with scenarios, test_tabs {
  play(() => {
    tab = signed_in("admin").open_tab("/account")
    tab.type("Current password", "a-password")
    tab.type("New password", "a-new-password")
    tab.press("enter")
    expect tab.is_visible("Your password has been changed.")
    for key in ["ctrl+z", "ctrl+y"] { tab.press_in("New password", key) }
    expect tab.value("New password") == ""
  })
}
