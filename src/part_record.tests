import test_tabs { css }
import server/scenarios
import ./account { joined }
import ./fitting
import ./main { play }
import ./readings
import ./test_harbor { add_mooring, crew_at_new_year, harbormaster, list_part, measure, seen }
import ./test_moorings { sound_riser, wearing }

with scenarios, test_tabs

test "a part's screen shows its working, and its readings from every mooring that it's been on" {
  play(() => {
    (office, ann) = (harbormaster(), joined("ann"))
    (a1, b2) = (add_mooring(office, "A1", "2027-06-01"), add_mooring(office, "B2", "2028-03-01"))
    id = wearing(office, a1, "C-1", 17.0)
    office.send(Server.fitting.fit_as_extra(seen(ann, id), b2))
    tab = ann.open_tab("/moorings/{b2}")
    tab.click("C-1")
    tab.click("Add a reading")
    tab.type("Thickness (mm)", "16.5")
    tab.click("Save")

    // It has lost 0.5 mm in 59 days. It has 2.5 mm to spare, which is 295 days, and the lift is
    // in 366.
    expect tab.texts(css(".working dd")) == [
      "17.0 mm on Jan 1, 2027",
      "16.5 mm on Mar 1, 2027",
      "0.5 mm in 59 days",
      "3.1 mm",
      "13.3 mm on Mar 1, 2028",
      "14.0 mm",
      "Dec 21, 2027",
    ]
    expect tab.texts(css(".basis")) == ["This is the line through its last two inspections."]
    expect tab.texts(css("h1 .badge")) == ["Replace: won't last"]
      and tab.count(css(".inspection")) == 3
    expect tab.texts(css("tbody td")).filter(it => it != "").join(" | ")
      == "Mar 1, 2027 | 16.5 mm | B2 (Extra chain) | ann | Strike out | Jan 1, 2027 | 17.0 mm | A1 (C-1) | hal | Jan 1, 2026 | 18.0 mm | A1 (C-1) | hal"
  })
}

test "a part with no steady line is projected by its last two, in gray unless it falls short" {
  play(() => {
    (office, dee, _) = crew_at_new_year()
    (a1, _) = sound_riser(office)
    (c2, is_short) = (list_part(office, a1, "Tail", "C-2"), each(false, true))
    measure(office, c2, "2026-11-02", 19.0)
    measure(office, c2, "2027-01-01", if is_short { 17.0 } else { 18.8 })
    tab = dee.open_tab("/parts/{c2}")
    working = tab.texts(css(".working div > *")).join(" ")
    if is_short {
      expect tab.texts(css("h1 .badge")) == ["Replace: won't last"]
      expect working.contains("Good until Apr 1, 2027")
      expect tab.count(css(".projection.falls-short")) == 1
    } else {
      expect tab.texts(css("h1 .badge")) == ["Can't project yet"]
      expect working.contains("By the next lift 17.5 mm on Jan 1, 2028")
      expect tab.count(css(".projection.unsteady:not(.falls-short)")) == 1
    }
  })
}

test "a mistaken reading marks the part until it's struck out, and then stays in view" {
  play(() => {
    (office, ann) = (harbormaster(), joined("ann"))
    id = wearing(office, add_mooring(office, "A1", "2027-06-01"), "C-1", 17.0)
    measure(ann, id, "2027-03-01", 1.7)
    tab = ann.open_tab("/parts/{id}")
    expect tab.texts(css("h1 .badge")) == ["Replace: worn out"]
      and not tab.is_visible("Move to a mooring")

    tab.click("Strike out 1.7 mm on Mar 1, 2027")
    tab.click("Strike it out")
    expect tab.texts(css("h1 .badge")) == ["Sound"] and tab.count(css(".inspection")) == 2
    expect tab.texts(css("del")) == ["1.7 mm"] and tab.is_visible("Struck out by ann")
    expect tab.is_visible("ann struck out C-1's reading of 1.7 mm on Mar 1, 2027.")
  })
}

test "only its author or a harbormaster can strike out a reading" {
  play(() => {
    (office, ann, bo) = (harbormaster(), joined("ann"), joined("bo"))
    id = wearing(office, add_mooring(office, "A1", "2027-06-01"), "C-1", 17.0)
    measure(ann, id, "2027-03-01", 13.0)
    anns = copy bo.send(Server.part_record.one(id)).readings[2]
    striking = Server.readings.strike(id, anns.id)
    expect not anns.may_strike
    expect bo.send(striking) fails e
      and e.message == "Only the harbormaster can strike out someone else's reading."

    office.send(striking)
    ann.send(striking)
    expect bo.send(Server.part_record.one(id)).readings[2].struck_by == "hal"
  })
}

test "the screen says when the last two inspections are doubtful" {
  play(() => {
    office = harbormaster()
    id = wearing(office, add_mooring(office, "A1", "2027-06-01"), "C-1", 18.1)
    tab = office.open_tab("/parts/{id}")
    expect tab.has_text(css(".alert"), "It read thicker than the time before")
    measure(office, id, "2027-01-30", 18.0)
    tab.reload()
    expect tab.has_text(css(".alert"), "the rate of wear is rough")
  })
}

test "a part's screen takes a reading, wherever the part is" {
  play(() => {
    office = harbormaster()
    id = wearing(office, add_mooring(office, "A1", "2027-06-01"), "C-1", 17.0)
    office.send(Server.fitting.put_ashore(seen(office, id), each(fitting.Fate.all)))
    tab = joined("ann").open_tab("/parts/{id}")
    tab.click("Add a reading")
    tab.type("Thickness (mm)", "13.5")
    tab.click("Save")
    expect tab.has_text(css(".alert.danger"), "It measured 13.5 mm on Mar 1, 2027")
  })
}
