// Filling in a sheet and saving it, even with a slip or a bad connection.
import test_tabs { css }
import server/scenarios { kill, start, wait }
import ./account { joined }
import ./logbook
import ./main { play }
import ./test_harbor {
  add_mooring, crew_at_new_year, harbormaster, inspections_on, list_part, measure, readings_of,
}
import ./test_moorings { sound_riser }

with scenarios, test_tabs

test "a deckhand sees each verdict as they type, and saves the sheet" {
  play(() => {
    (office, ann) = (harbormaster(), joined("ann"))
    a1 = add_mooring(office, "A1", "2028-03-01")
    measure(ann, list_part(office, a1, "Riser", "C-1"), "2026-03-01", 18.0)
    _ = list_part(office, a1, "Tail", "C-2")
    _ = list_part(office, a1, "Ground chain", "C-3")
    tab = ann.open_tab("/moorings/{a1}")
    tab.click("Enter readings")

    // The year ahead has a leap day, so a second loss of 2 mm takes it just under 14.
    for (typed, verdict) in [
      ("16.1", "Sound"),
      ("13.9", "Replace: worn out"),
      ("16", "Replace: won't last"),
    ] {
      tab.type("Thickness of C-1", typed)
      expect tab.texts(css("output .badge")) == [verdict]
    }

    tab.type("Thickness of C-3", "17.5")
    tab.click("Save readings")
    expect tab.address() == "/moorings/{a1}" and tab.is_visible("Saved 2 readings.")
    expect tab.texts(css(".position .badge"))
      == ["Replace: won't last", "Can't project yet", "Can't project yet"]
    expect tab.texts(css(".log p"))[0]
      == "ann measured C-1 at 16.0 mm, C-3 at 17.5 mm on Mar 1, 2027."
  })
}

test "a slip on the sheet is explained, and none of the sheet is saved" {
  play(() => {
    office = harbormaster()
    a1 = add_mooring(office, "A1", "2028-03-01")
    _ = (list_part(office, a1, "Riser", "C-1"), list_part(office, a1, "Tail", "C-2"))
    tab = joined("ann").open_tab("/moorings/{a1}/inspect")
    tab.click("Save readings")
    expect tab.is_visible("Enter at least one thickness.")

    tab.type("Thickness of C-1", "22.8")
    tab.type("Thickness of C-2", "22.9")
    tab.click("Save readings")
    expect tab.texts(css("li .field-error")) == ["C-2 was only 19.0 mm when new. Check the figure."]

    tab.type("Thickness of C-2", "17")
    for (day, reason) in [
      ("2027-03-02", "That day hasn't come yet."),
      ("1927-03-01", "Check the year."),
    ] {
      tab.type("Day of the inspection", day)
      tab.click("Save readings")
      expect tab.has_text(css("form"), reason)
    }

    expect inspections_on(office, a1) == [0, 0] and tab.value("Thickness of C-1") == "22.8"
  })
}

test "a sheet is saved once, whatever the network does, and outlasts a restart" {
  play(() => {
    office = harbormaster()
    a1 = add_mooring(office, "A1", "2028-03-01")
    _ = list_part(office, a1, "Riser", "C-1")
    tab = joined("ann").open_tab("/moorings/{a1}/inspect")
    tab.type("Thickness of C-1", "17")
    tab.set_network(each(:lost_request(1), :lost_reply(1), :repeat(5s)))
    tab.click("Save readings")
    wait(45s)
    kill()
    start([])
    expect office.send(Server.logbook.lines(none, none)).items.count(it => it.topic is :reading)
      == 1
    expect inspections_on(office, a1) == [1]
  })
}

test "a sheet is saved once, though its reply is lost and the page reloads" {
  play(() => {
    (office, dee, _) = crew_at_new_year()
    (a1, c1) = sound_riser(office)
    tab = dee.open_tab("/moorings/{a1}/inspect")
    tab.type("Thickness of C-1", "13.5")
    tab.set_network(each(:lost_reply(1), :lost_request(1)))
    tab.click("Save readings")
    tab.reload()
    wait(45s)
    if tab.value("Thickness of C-1") != "" { tab.click("Save readings") }
    expect readings_of(dee, c1, by: "dee") == ["2027-01-01 13.5"]
  })
}
