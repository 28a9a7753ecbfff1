import test_tabs { css }
import server/scenarios { wait }
import ../share/part_survey { PartDetails }
import ./account { joined }
import ./main { play }
import ./parts
import ./test_harbor { chain, harbormaster, measure }
import ./test_moorings { mixed_harbor }

with scenarios, test_tabs

test "the list of parts says where each one is, and can be searched by mooring" {
  play(() => {
    office = harbormaster()
    mixed_harbor(office)

    // An old reading that's entered late isn't the last one.
    measure(office, office.send(Server.inventory.list())[2].id, "2025-01-01", 18.5)
    tab = office.open_tab("/parts")
    tab.click("Add spares")
    tab.type("Tag", "S-1")
    tab.type("Kind", "Shackle")
    tab.type("Thickness when new (mm)", "22.5")
    tab.type("Discard below (mm)", "17")
    tab.click("Add to the store")
    expect tab.value("Tag") == "" and tab.value("Discard below (mm)") == "17.0"
    tab.click("Done")
    expect tab.is_visible("6 on moorings, and 2 in the store")
    expect tab.texts(css(".row-link")) == ["C-5", "C-7", "C-2", "C-1", "C-3", "C-6", "C-4", "S-1"]
    expect tab.texts(css("tbody tr:last-child td"))
      == ["S-1", "", "22.5 mm shackle", "In the store", "–", "17.0 mm"]

    tab.type("Search", "late")
    wait(1s)
    expect tab.texts(css("tbody td"))
      == ["C-3", "Sound", "19 mm chain", "Late (C-3)", "17.0 mm", "14.0 mm"]
  })
}

test "a deckhand can't add a spare" {
  play(() => {
    ann = joined("ann")
    expect not ann.open_tab("/parts").is_visible("Add spares")
    expect ann.send(Server.parts.add_spare(PartDetails { tag: "C-1", spec: chain })) fails e
      and e.message == "Only the harbormaster can add a spare."
  })
}
