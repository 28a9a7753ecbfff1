import test_tabs { css, open_tab }
import server/scenarios { TestClient, anonymous, checkpoint }
import ./account { mailed_code, signed_in }
import ./main { play }
import ./people
import ./reset
import ./roles { Role }

// Returns someone whom the admin has invited, and their account's id.
pub fn invited(name: Str, role: Role = :deckhand) -> (TestClient, Text) {
  (admin, since) = (signed_in("admin"), checkpoint())
  admin.send(Server.people.invite(name, "{name}@example.com", role))
  anonymous().send(Server.reset.set_password(mailed_code(name, since), "a-password"))
  (signed_in(name), id_of(admin, name))
}

fn id_of(staff: TestClient, name: Str) -> Text {
  everyone = staff.send(Server.people.list())
  copy (everyone.first_where(it => it.email == "{name}@example.com") else panic("not listed")).id
}

test "an admin invites a harbormaster, demotes them, and disables them" with scenarios, test_tabs {
  play(() => {
    (office, since) = (signed_in("admin").open_tab("/"), checkpoint())
    office.click("Crew")
    office.click("Invite someone")
    office.type("Their name", "ann")
    office.type("Their email", "ann@example.com")
    office.type("Their role", "harbormaster")
    office.click("Invite")
    anonymous().send(Server.reset.set_password(mailed_code("ann", since), "a-password"))

    ann = signed_in("ann")
    expect ann.send(Server.people.list()).size == 2
    office.click("Change ann@example.com")
    office.click("Make deckhand")
    expect ann.send(Server.people.list()) fails e and e.kind is :forbidden
    office.click("Change ann@example.com")
    office.click("Disable")
    expect ann.send(Server.people.list()) fails e and e.kind is :signed_out
  })
}

test "a harbormaster can't give a role, or change their equals or an admin" with scenarios {
  play(() => {
    ((ann, _), _) = (invited("ann", :harbormaster), invited("bo", :harbormaster))
    inviting = Server.people.invite("cy", "cy@example.com", :harbormaster)
    expect ann.send(inviting) fails e and e.kind is :forbidden
    for person in ann.send(Server.people.list()) {
      expect ann.send(Server.people.set_disabled(person.id, true)) fails e and e.kind is :forbidden
    }
  })
}

test "an admin can disable another, even the first, but not themselves" with scenarios {
  play(() => {
    ((ann, ann_id), first) = (invited("ann", :admin), signed_in("admin"))
    ann.send(Server.people.set_disabled(id_of(ann, "admin"), true))
    expect first.send(Server.people.list()) fails e and e.kind is :signed_out
    expect ann.send(Server.people.set_disabled(ann_id, true)) fails e and e.kind is :forbidden
  })
}

test "nobody is invited under a name that someone else has, though they can be invited again"
    with scenarios {
  play(() => {
    ((office, _), _) = (invited("hal", :harbormaster), invited("ann"))
    expect office.send(Server.people.invite(" ANN", "hal2@example.com", :deckhand)) fails e
      and e.message == "Someone else in the crew has that name."
    for _ in 0..2 {
      office.send(Server.people.invite("Bo", "bo@example.com", :deckhand))
    }

    expect office.send(Server.people.list()).map(it => it.name).sorted()
      == ["Admin", "Bo", "ann", "hal"]
  })
}

test "withdrawing an invitation ends its link and frees its name" with scenarios, test_tabs {
  play(() => {
    ((office, _), since) = (invited("hal", :harbormaster), checkpoint())
    office.send(Server.people.invite("Cy", "cy@example.com", :deckhand))
    (code, inviting_other) =
      (mailed_code("cy", since), Server.people.invite("Cy", "other@example.com", :deckhand))
    expect office.send(inviting_other) fails e
      and e.message == "Someone else in the crew has that name."

    tab = office.open_tab("/people")
    expect tab.texts(css("tbody strong")) == ["Admin", "Cy", "hal"]
    tab.click("Change cy@example.com")
    tab.click("Withdraw the invitation")
    expect tab.texts(css("tbody strong")) == ["Admin", "hal"]
    expect anonymous().send(Server.reset.set_password(code, "a-password")) fails e
      and e.kind is :invalid

    office.send(inviting_other)
    expect office.send(Server.people.list()).filter(it => it.name == "Cy").map(it => it.email)
      == ["other@example.com"]
  })
}
