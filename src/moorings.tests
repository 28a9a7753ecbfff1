import test_tabs { css }
import server/scenarios { anonymous, becomes_true }
import ./account { joined }
import ./main { play }
import ./overview { wearing }
import ./test_harbor { add_mooring, date, harbormaster, mooring }

with scenarios

test "the harbormaster adds a mooring, and a deckhand sees it" with test_tabs {
  play(() => {
    (office, deck) = (harbormaster().open_tab("/"), joined("ann").open_tab("/"))
    office.click("Add a mooring")
    office.type("Name", "A1")
    office.type("Next lift", "2027-06-01")
    office.click("Add")
    expect becomes_true(5s, () => deck.has_text(css("main"), "A1"))
    expect not deck.is_visible("Add a mooring")
  })
}

test "a mooring needs a name of its own, and a lift within ten years" {
  play(() => {
    office = harbormaster()
    _ = office.send(Server.moorings.add(mooring("A1", "2027-06-01")))
    expect office.send(Server.moorings.add(mooring(" a1", "2027-06-01"))) fails e
      and e.message == "There's already a mooring called A1."
    for lift in ["2072-06-01", "0027-06-01"] {
      expect office.send(Server.moorings.add(mooring("A2", lift))) fails e
        and e.message.contains("Check the year")
    }
  })
}

test "neither a deckhand nor a stranger can add a mooring" {
  play(() => {
    adding = Server.moorings.add(mooring("A1", "2027-06-01"))
    expect joined("ann").send(adding) fails e
      and e.message == "Only the harbormaster can add a mooring."
    expect anonymous().send(adding) fails e and e.kind is :signed_out
  })
}

test "a change of lift is logged, and doesn't undo a change from another screen" with test_tabs {
  play(() => {
    office = harbormaster()
    address = "/moorings/{office.send(Server.moorings.add(mooring("A1", "2027-06-01")))}"
    (desk, launch) = (office.open_tab(address), office.open_tab(address, browser: "phone"))
    desk.click("Edit or set lift")
    launch.click("Edit or set lift")
    desk.type("Next lift", "2027-03-13")
    launch.type("Boat", "Puffin")
    desk.click("Save")
    launch.click("Save")
    expect launch.has_text(css("dialog"), "while you were editing")
    launch.click("Save")
    expect launch.texts(css(".stats dd"))[..2] == ["Mar 13, 2027", "in 12 days"]
    expect launch.texts(css(".log p")) == [
      "hal changed the details of A1.",
      "hal changed the next lift of A1 from Jun 1, 2027 to Mar 13, 2027.",
      "hal added mooring A1, to be lifted on Jun 1, 2027.",
    ]
  })
}

test "the harbormaster sees which parts a later lift would mark, and saving it marks them"
    with test_tabs {
  play(() => {
    office = harbormaster()
    a1 = add_mooring(office, "A1", "2027-03-01")
    wearing(office, a1, "C-1", 15.0)
    wearing(office, a1, "C-2", 17.0)
    tab = office.open_tab("/moorings/{a1}")
    expect tab.has_text(css(".alert"), "The lift is due today.")
    tab.click("Edit or set lift")
    tab.type("Next lift", "2027-05-02")
    expect tab.is_visible("With that date, no part is marked for replacement.")
    tab.type("Next lift", "2027-05-03")
    expect tab.is_visible("With that date, C-1 must be replaced.")
    tab.click("Save")
    expect tab.texts(css(".position .badge")) == ["Replace: won't last", "Sound"]
  })
}
