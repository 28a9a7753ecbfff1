// Scenes get their users from `joined` and `signed_in`, and from people.tests.
import test_tabs { BrowserTab, open_tab }
import server/scenarios {
  Checkpoint, TestClient, anonymous, as_user, becomes_true, checkpoint, last_as_reply,
}
import ./main { play }
import ./people { invited }

// Returns a deckhand who has been invited, and has signed in.
pub fn joined(name: Str) -> TestClient { invited(name).0 }

// Returns the code that ends the link in the newest mail to them.
pub fn mailed_code(name: Str, since: Checkpoint) -> Text {
  to_them: Text = "MAIL {name.lower_ascii()}@example.com"
  expect becomes_true(20s, () => not since.outgoing_calls(to_them).is_empty())
  line = copy last_as_reply(since.outgoing_calls(to_them)).body.lines()[0]
  Text(line.cut('#').1 else panic("each mail starts with a link"))
}

// The settings in `play` add an admin, who is `signed_in("admin")`.
pub fn signed_in(name: Str) -> TestClient {
  signing_in = Server.account.sign_in("{name}@example.com", "a-password")
  as_user(name).with_login(anonymous().post_call(signing_in))
}

pub fn sign_in_by_form(tab: BrowserTab, name: Str, password: Str) {
  tab.type("Email", "{name}@example.com")
  tab.type("Password", password)
  tab.click("Sign in")
}

test "signing in takes the right password, which its owner can change" with scenarios, test_tabs {
  play(() => {
    (_, tab) = (joined("ann"), open_tab("/"))
    sign_in_by_form(tab, "ann", "a-wrong-one")
    expect tab.is_visible("Those details don't match an account.")
    sign_in_by_form(tab, "ann", "a-password")
    tab.visit("/account")
    tab.type("Current password", "a-password")
    tab.type("New password", "another-password")
    tab.click("Change password")
    expect tab.is_visible("Your password has been changed.")
  })
}

test "the first admin gives themselves a name" with scenarios, test_tabs {
  play(() => {
    admin = signed_in("admin")
    tab = admin.open_tab("/account")
    tab.type("Your name in the logbook", "Halina Berg")
    tab.click("Change name")
    expect admin.send(Server.account.me()).name == "Halina Berg"
  })
}

test "nobody can pass as someone else in the logbook" with scenarios {
  play(() => {
    (ann, _) = (joined("ann"), joined("bo"))
    expect ann.send(Server.account.rename(Edit.of("ann", "BO "))) fails e and e.kind is :invalid
    _ = ann.send(Server.account.rename(Edit.of("ann", "Ann")))
    expect ann.send(Server.logbook.lines(none, none)).items[0].text
      == "changed their name from ann to Ann"
  })
}

test "nobody joins without an invitation, with or without a code" with scenarios {
  play(() => {
    for code in [none, some(Text("")), some("123456")] {
      reply = anonymous().post_call(Server.account.join("bo", "bo@example.com", "a-password", code))
      expect reply.status() == 403 and reply.contains("You need an invitation to join.")
    }

    expect anonymous().send(Server.account.sign_in("bo@example.com", "a-password")) fails _
  })
}

test "nobody can take another's name by adding a character that doesn't show" with scenarios {
  play(() => {
    (ann, _) = (joined("ann"), joined("bo"))
    expect ann.send(Server.account.rename(Edit.of("ann", "bo\u{200e}"))) fails e
      and e.message == "Someone else in the crew has that name."
  })
}
