// Parts that have no steady line, and little left to lose. A quarter of the way from the chain's
// 14 mm to its 19 is 15.25.
import test_tabs { css }
import server/scenarios
import ./choices
import ./fitting
import ./main { play }
import ./test_harbor {
  add_mooring, expect_everywhere, harbormaster, list_part, measure, opening_on, seen, stock,
}
import ./test_moorings { wearing }
import ./work

with scenarios

test "a chain that's read once, at its discard thickness, is on the work list" {
  play(() => {
    office = harbormaster()
    a1 = add_mooring(office, "A1", "2028-03-01")
    measure(office, list_part(office, a1, "Riser", "C-1"), "2027-03-01", 14.0)
    expect office.send(Server.work.list()).map(it => it.jobs.size) == [1]
  })
}

test "a part is near discard at 15.2 and not at 15.3, even if it's read two days running" {
  play(() => {
    office = harbormaster()
    a1 = add_mooring(office, "A1", "2028-03-01")
    (c1, is_near) = (list_part(office, a1, "Riser", "C-1"), each(true, false))
    measure(office, c1, "2027-03-01", if is_near { 15.2 } else { 15.3 })
    if each(false, true) {
      measure(office, c1, "2027-02-28", if is_near { 15.2 } else { 15.3 })
    }

    expect_everywhere(office, a1, c1, if is_near { :near_discard } else { :unprojected })
  })
}

test "a spare that's near discard is offered for no job, but can still be fitted" {
  play(() => {
    office = harbormaster()
    (a1, spare) = (add_mooring(office, "A1", "2028-03-01"), stock(office, "C-2"))
    wearing(office, a1, "C-1", 13.0)
    measure(office, spare, "2027-03-01", 15.2)
    if each(false, true) { measure(office, spare, "2027-02-28", 15.2) }
    expect office.send(Server.work.list())[0].jobs[0].spare is none

    riser = opening_on(office, a1)
    expect office.send(Server.choices.spares(riser.value.position_id))[0].verdict is :near_discard
    office.send(Server.fitting.fit(seen(office, spare), riser, :scrap))
    expect_everywhere(office, a1, spare, :near_discard)
  })
}

test "each screen and preview marks a part that's near discard" with test_tabs {
  play(() => {
    office = harbormaster()
    a1 = add_mooring(office, "A1", "2028-03-01")
    _ = list_part(office, a1, "Riser", "C-1")
    tab = office.open_tab("/moorings/{a1}/inspect")
    tab.type("Thickness of C-1", "15.2")
    expect tab.texts(css("output .badge")) == ["Replace: near discard"]
    tab.click("Save readings")
    expect tab.texts(css("main .badge.danger")) == ["Replace parts", "Replace: near discard"]
    expect tab.texts(css(".stats dd"))[2..] == ["1", "of 1 part", "Unknown", "C-1 is near discard"]

    wearing(office, a1, "C-2", 17.0)
    tab.reload()
    expect tab.texts(css(".stats dd"))[5] == "set by C-2, but C-1 is near discard"
    tab.click("Edit or set lift")
    expect tab.is_visible("With that date, C-1 must be replaced.")

    tab.visit("/work")
    expect tab.texts(css(".visit li > div > small"))
      == ["It measured 15.2 mm on Mar 1, 2027, near its 14.0 mm, and has no steady line yet."]
    tab.visit("/")
    expect tab.texts(css(".string small")) == ["1 to replace"]
    tab.visit("/parts")
    expect tab.texts(css("td .badge")) == ["Replace: near discard", "Sound"]
  })
}
