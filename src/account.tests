import test_tabs { css, open_tab }
import server/scenarios { anonymous }
import ./helpers { invited, sign_in_by_form }
import ./main { play }

test "signing in takes the right password, which its owner can change" with scenarios, test_tabs {
  play(() => {
    (_, tab) = (invited("ann"), open_tab("/"))
    sign_in_by_form(tab, "ann", "a-wrong-one")
    expect tab.is_visible("Those details don't match an account.")
    sign_in_by_form(tab, "ann")
    tab.visit("/account")
    tab.type("Current password", "a-password")
    tab.type("New password", "another-password")
    tab.click("Change password")
    expect tab.is_visible("Your password has been changed.")
  })
}

test "a visitor is offered no way to create an account" with scenarios, test_tabs {
  play(() => {
    tab = open_tab("/")
    expect tab.texts(css("label, button, a"))
      == ["Email", "Password", "Sign in", "Forgot your password?"]
    expect tab.is_visible("New here? Ask your group's leader to invite you.")
  })
}

test "nobody joins without an invitation" with scenarios {
  play(() => {
    joining = Server.account.join("bo", "bo@example.com", "a-password", each(none, some("")))
    reply = anonymous().post_call(joining)
    expect reply.status() == 403 and reply.text_at("message") == "You need an invitation to join."
    expect anonymous().send(Server.account.sign_in("bo@example.com", "a-password")) fails _
  })
}

test "a herder corrects their own name and family" with scenarios, test_tabs {
  play(() => {
    ann = invited("ann")
    tab = ann.open_tab("/account")
    tab.type("Name", "Ánne")
    tab.type("Family", "Sara")
    tab.click("Save")
    expect ann.send(Server.account.me()).details == OwnDetails { name: "Ánne", family: "Sara" }
  })
}
