import test_tabs { css }
import server/scenarios { kill, start, wait }
import ./account { joined }
import ./fitting
import ./main { play }
import ./test_harbor {
  add_mooring, date, harbormaster, inspections_on, list_part, measure, opening_on, seen,
}

with scenarios

test "a deckhand sees each verdict as they type, and saves the sheet" with test_tabs {
  play(() => {
    (office, ann) = (harbormaster(), joined("ann"))
    a1 = add_mooring(office, "A1", "2028-03-01")
    measure(ann, list_part(office, a1, "Riser", "C-1"), "2026-03-01", 18.0)
    _ = list_part(office, a1, "Tail", "C-2")
    _ = list_part(office, a1, "Ground chain", "C-3")
    tab = ann.open_tab("/moorings/{a1}")
    tab.click("Enter readings")

    // The year ahead has a leap day, so a second loss of 2 mm takes it just under 14.
    for (typed, verdict) in [
      ("16.1", "Sound"),
      ("13.9", "Replace: worn out"),
      ("16", "Replace: won't last"),
    ] {
      tab.type("Thickness of C-1", typed)
      expect tab.texts(css("output .badge")) == [verdict]
    }

    tab.type("Thickness of C-3", "17.5")
    tab.click("Save readings")
    expect tab.address() == "/moorings/{a1}" and tab.is_visible("Saved 2 readings.")
    expect tab.texts(css(".position .badge"))
      == ["Replace: won't last", "Can't project yet", "Can't project yet"]
    expect tab.texts(css(".log p"))[0]
      == "ann measured C-1 at 16.0 mm, C-3 at 17.5 mm on Mar 1, 2027."
  })
}

test "a slip on the sheet is explained, and none of the sheet is saved" with test_tabs {
  play(() => {
    office = harbormaster()
    a1 = add_mooring(office, "A1", "2028-03-01")
    _ = (list_part(office, a1, "Riser", "C-1"), list_part(office, a1, "Tail", "C-2"))
    tab = joined("ann").open_tab("/moorings/{a1}/inspect")
    tab.click("Save readings")
    expect tab.is_visible("Enter at least one thickness.")

    tab.type("Thickness of C-1", "22.8")
    tab.type("Thickness of C-2", "22.9")
    tab.click("Save readings")
    expect tab.texts(css("li .field-error")) == ["C-2 was only 19.0 mm when new. Check the figure."]

    tab.type("Thickness of C-2", "17")
    for (day, reason) in [
      ("2027-03-02", "That day hasn't come yet."),
      ("1927-03-01", "Check the year."),
    ] {
      tab.type("Day of the inspection", day)
      tab.click("Save readings")
      expect tab.has_text(css("form"), reason)
    }

    expect inspections_on(office, a1) == [0, 0] and tab.value("Thickness of C-1") == "22.8"
  })
}

test "a sheet is saved once, whatever the network does, and outlasts a restart" with test_tabs {
  play(() => {
    office = harbormaster()
    a1 = add_mooring(office, "A1", "2028-03-01")
    _ = list_part(office, a1, "Riser", "C-1")
    tab = joined("ann").open_tab("/moorings/{a1}/inspect")
    tab.type("Thickness of C-1", "17")
    tab.set_network(each(:lost_request(1), :lost_reply(1), :repeat(5s)))
    tab.click("Save readings")
    wait(45s)
    kill()
    start([])
    expect office.send(Server.logbook.lines(none, none)).items.count(it => it.topic is :reading)
      == 1
    expect inspections_on(office, a1) == [1]
  })
}

test "a sheet that has a part on it twice is refused" {
  play(() => {
    office = harbormaster()
    a1 = add_mooring(office, "A1", "2028-03-01")
    line = SheetLine { part_id: list_part(office, a1, "Riser", "C-1"), thickness: 18.0 }
    sheet = List.filled(each(2, 1000), line)
    expect joined("ann").send(Server.readings.record(date("2027-03-01"), sheet)) fails e
      and e.message == "C-1 is on this sheet twice."
    expect inspections_on(office, a1) == [0]
  })
}

test "today is the harbor's day, and not Greenwich's" {
  play(() => {
    office = harbormaster()
    part_id = list_part(office, add_mooring(office, "A1", "2028-03-01"), "Riser", "C-1")
    wait(3h)
    expect measure(office, part_id, "2027-03-02", 18.0) fails _
    kill()
    start(["TZ=NZDT-13"])
    measure(office, part_id, "2027-03-02", 18.0)
  })
}

test "on the day of a lift, the sheet says how long each part is good for" with test_tabs {
  play(() => {
    office = harbormaster()
    a1 = add_mooring(office, "A1", "2027-03-01")
    measure(office, list_part(office, a1, "Riser", "C-1"), "2026-03-01", 16.5)
    tab = joined("ann").open_tab("/moorings/{a1}/inspect")
    tab.type("Thickness of C-1", "14.5")
    expect tab.has_text(css(".alert"), "The next lift is still set for Mar 1, 2027.")

    // A quarter of a year's wear is left, which is 91 days.
    expect tab.texts(css("output > *")) == ["Sound", "Good until May 31, 2027"]
  })
}

test "a figure is still saved if someone replaces its part before the sheet is sent"
    with test_tabs {
  play(() => {
    (office, bo) = (harbormaster(), joined("bo"))
    a1 = add_mooring(office, "A1", "2028-03-01")
    (c1, _) = (list_part(office, a1, "Riser", "C-1"), list_part(office, a1, "Tail", "C-2"))
    tab = joined("ann").open_tab("/moorings/{a1}/inspect")
    tab.type("Thickness of C-1", "13.5")
    bo.send(Server.fitting.fit_new(opening_on(bo, a1), "C-3", 19.0, :keep))
    wait(5s)
    tab.type("Thickness of C-2", "17")
    tab.click("Save readings")
    expect bo.send(Server.fitting.fit_as_extra(seen(bo, c1), a1)) fails e
      and e.message == "C-1 is below its discard thickness, so it can't be fitted."
  })
}

test "a sheet that's sent the next morning doesn't clear a mark" with test_tabs {
  play(() => {
    office = harbormaster()
    a1 = add_mooring(office, "A1", "2028-03-01")
    c1 = list_part(office, a1, "Riser", "C-1")
    measure(office, c1, "2026-03-01", 18.0)
    measure(office, c1, "2027-03-01", 15.0)
    tab = joined("ann").open_tab("/moorings/{a1}/inspect")
    tab.type("Thickness of C-1", "15")
    wait(22h)
    expect tab.texts(css("output .badge")) == ["Replace: won't last"]
    tab.click("Save readings")
    expect tab.texts(css(".position .badge")) == ["Replace: won't last"]
  })
}

test "a figure without its decimal point isn't previewed as sound" with test_tabs {
  play(() => {
    office = harbormaster()
    a1 = add_mooring(office, "A1", "2028-03-01")
    measure(office, list_part(office, a1, "Riser", "C-1"), "2026-03-01", 17.0)
    tab = joined("ann").open_tab("/moorings/{a1}/inspect")
    tab.type("Thickness of C-1", "135")
    expect tab.texts(css("output .badge")) == ["Check the figure"]
  })
}

test "the sheet asks for a part that reads thicker than before to be measured again"
    with test_tabs {
  play(() => {
    office = harbormaster()
    a1 = add_mooring(office, "A1", "2028-03-01")
    measure(office, list_part(office, a1, "Riser", "C-1"), "2026-03-01", 15.0)
    tab = joined("ann").open_tab("/moorings/{a1}/inspect")
    tab.type("Thickness of C-1", "18.5")
    expect tab.has_text(css("output"), "Measure it again.")
  })
}
