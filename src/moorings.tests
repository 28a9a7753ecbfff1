import calls { Edit }
import test_tabs { css }
import server/scenarios { anonymous, becomes_true }
import ./account { joined }
import ./main { play }
import ./test_harbor { add_mooring, harbormaster, mooring }
import ./test_moorings { wearing }

with scenarios

test "the harbormaster adds a mooring, and a deckhand sees it" with test_tabs {
  play(() => {
    (office, deck) = (harbormaster().open_tab("/"), joined("ann").open_tab("/"))
    office.click("Add a mooring")
    office.type("Name", "A1")
    office.type("Next lift", "2027-06-01")
    office.click("Add")
    expect becomes_true(5s, () => deck.has_text(css("main"), "A1"))
    expect not deck.is_visible("Add a mooring")
  })
}

test "a mooring needs a name of its own, and a lift within ten years" {
  play(() => {
    office = harbormaster()
    _ = office.send(Server.moorings.add(mooring("A1", "2027-06-01")))
    expect office.send(Server.moorings.add(mooring(" a1", "2027-06-01"))) fails e
      and e.message == "There's already a mooring called A1."
    for lift in ["2072-06-01", "0027-06-01"] {
      expect office.send(Server.moorings.add(mooring("A2", lift))) fails e
        and e.message.contains("Check the year")
    }
  })
}

test "neither a deckhand nor a stranger can add a mooring" {
  play(() => {
    adding = Server.moorings.add(mooring("A1", "2027-06-01"))
    expect joined("ann").send(adding) fails e
      and e.message == "Only the harbormaster can add a mooring."
    expect anonymous().send(adding) fails e and e.kind is :signed_out
  })
}

test "a change of lift is logged, and doesn't undo a change from another screen" with test_tabs {
  play(() => {
    office = harbormaster()
    address = "/moorings/{office.send(Server.moorings.add(mooring("A1", "2027-06-01")))}"
    (desk, launch) = (office.open_tab(address), office.open_tab(address, browser: "phone"))
    desk.click("Edit or set lift")
    launch.click("Edit or set lift")
    desk.type("Next lift", "2027-03-13")
    launch.type("Boat", "Puffin")
    desk.click("Save")
    launch.click("Save")
    expect launch.has_text(css("dialog"), "while you were editing")
    launch.click("Save")
    expect launch.texts(css(".stats dd"))[..2] == ["Mar 13, 2027", "in 12 days"]
    expect launch.texts(css(".log p")) == [
      "hal changed the details of A1.",
      "hal changed the next lift of A1 from Jun 1, 2027 to Mar 13, 2027.",
      "hal added mooring A1, to be lifted on Jun 1, 2027.",
    ]
  })
}

test "the harbormaster sees which parts a later lift would mark, and saving it marks them"
    with test_tabs {
  play(() => {
    office = harbormaster()
    a1 = add_mooring(office, "A1", "2027-03-01")
    wearing(office, a1, "C-1", 15.0)
    wearing(office, a1, "C-2", 17.0)
    tab = office.open_tab("/moorings/{a1}")
    expect tab.has_text(css(".alert"), "The lift is due today.")
    tab.click("Edit or set lift")
    tab.type("Next lift", "2027-05-02")
    expect tab.is_visible("With that date, no part is marked for replacement.")
    tab.type("Next lift", "2027-05-03")
    expect tab.is_visible("With that date, C-1 must be replaced.")
    tab.click("Save")
    expect tab.texts(css(".position .badge")) == ["Replace: won't last", "Sound"]
  })
}

test "a lift interval is 12 months until it's changed, to 1 to 60, which moves no date"
    with test_tabs {
  play(() => {
    office = harbormaster()
    tab = office.open_tab("/")
    tab.click("Add a mooring")
    expect tab.value("Lift interval (months)") == "12"
    tab.type("Name", "A1")
    tab.type("Next lift", "2027-06-01")
    tab.click("Add")

    tab.click("Edit or set lift")
    for months in ["0", "61"] {
      tab.type("Lift interval (months)", months)
      tab.click("Save")
      expect tab.is_visible("Enter a whole number of months, from 1 to 60.")
    }

    tab.type("Lift interval (months)", "60")
    tab.click("Save")
    expect tab.texts(css(".stats dd"))[0] == "Jun 1, 2027"
    expect tab.texts(css(".log p")) == [
      "hal changed the lift interval of A1 from 12 to 60 months.",
      "hal added mooring A1, to be lifted on Jun 1, 2027.",
    ]
  })
}

test "the server refuses an interval of 0 or 61, and any from a deckhand" {
  play(() => {
    office = harbormaster()
    for (months, status) in [(0, 400), (61, 400), (1, 200)] {
      fields = `"name":"B2","boat":"","note":"","next_lift":"2027-06-01","interval":`
      reply = office.post("/_calls/moorings/add", `{"mooring":{` + fields + "{months}}}")
      expect reply.status() == status
    }

    (a1, was) = (add_mooring(office, "A1", "2027-06-01"), mooring("A1", "2027-06-01"))
    change = Edit.of(was, Details { ..was, interval: 6 })
    expect joined("ann").send(Server.moorings.update(a1, change)) fails e and e.kind is :forbidden
    expect office.send(Server.moorings.one(a1)).details.interval == 12
  })
}
