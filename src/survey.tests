// What a mooring's screen shows.
import test_tabs { css }
import server/scenarios
import ./fitting
import ./main { play }
import ./test_harbor { add_mooring, harbormaster, list_part, seen }
import ./test_moorings { wearing }
import ./test_page { coordinate }

with scenarios, test_tabs

test "each part shows its last reading, its projection and its discard thickness" {
  play(() => {
    office = harbormaster()
    a1 = add_mooring(office, "A1", "2027-09-01")
    wearing(office, a1, "C-1", 17.0)
    wearing(office, a1, "C-2", 15.0)
    _ = list_part(office, a1, "Tail", "C-3")
    tab = office.open_tab("/moorings/{a1}")

    // The lift is 243 days after the last inspection. C-2 loses its spare millimeter in 121.
    expect tab.texts(css(".figures dd")).join(" | ")
      == "17.0 mm | 16.3 mm | 14.0 mm | 15.0 mm | 13.0 mm | 14.0 mm | – | – | 14.0 mm"
    expect tab.texts(css(".position .badge"))
      == ["Sound", "Replace: won't last", "Can't project yet"]
    expect tab.texts(css(".stats dd")).join(" | ")
      == "Sep 1, 2027 | in 6 months | 1 | of 3 parts | May 2, 2027 | set by C-2, with 1 not projected"
  })
}

test "the chart's projection ends at the lift, and below the discard line just if the part is marked" {
  play(() => {
    office = harbormaster()
    a1 = add_mooring(office, "A1", "2027-09-01")
    is_marked = each(false, true)
    wearing(office, a1, "C-1", if is_marked { 15.0 } else { 17.0 })
    tab = office.open_tab("/moorings/{a1}")
    expect tab.count(css(".inspection")) == 2

    // The plot has 684 days: 38 of margin, 365 between the inspections, 243 to the lift and 38
    // more.
    expect coordinate(tab, ".measured", "x1") == 5.56
      and coordinate(tab, ".measured", "x2") == 58.92
    expect coordinate(tab, ".projection line", "x1") == 58.92
    expect coordinate(tab, ".projection circle", "cx") == 94.44
      and coordinate(tab, ".lift", "x1") == 94.44

    // It runs from 19.6 mm down to 12.8, or from 19.7 to 11.6 to make room for a projection of
    // 13.0.
    heights = [
      (".measured", "y1"), (".measured", "y2"), (".projection circle", "cy"), (".discard", "y1"),
    ]
    expect heights.map(((selector, name)) => coordinate(tab, selector, name))
      == if is_marked { [20.99, 58.02, 82.72, 70.37] } else { [23.53, 38.24, 48.53, 82.35] }
    expect coordinate(tab, ".projection line", "y1") == coordinate(tab, ".measured", "y2")
    expect tab.count(css(".falls-short")) == if is_marked { 1 } else { 0 }
  })
}

test "once the lift has passed, the figures and the chart run to today" {
  play(() => {
    office = harbormaster()
    a1 = add_mooring(office, "A1", "2027-01-05")
    wearing(office, a1, "C-1", 14.1)
    tab = office.open_tab("/moorings/{a1}")

    // At 3.9 mm a year, it has lost 0.63 mm in the 59 days since it was measured.
    expect tab.texts(css(".figures div > *")).join(" ")
      == "Last reading 14.1 mm By today 13.4 mm Discard below 14.0 mm"
    expect tab.texts(css(".figures .danger")) == ["13.4 mm"]
    expect tab.texts(css(".stats dd"))[4..] == ["Unsafe now", "C-1 was good until Jan 10, 2027"]
    expect coordinate(tab, ".projection circle", "cx") > coordinate(tab, ".lift", "x1")
  })
}

test "a mooring with a gap or a worn-out part isn't said to be good until any date" {
  play(() => {
    office = harbormaster()
    a1 = add_mooring(office, "A1", "2027-06-01")
    wearing(office, a1, "C-1", 17.0)
    worn = wearing(office, a1, "C-2", 13.0)
    tab = office.open_tab("/moorings/{a1}")
    expect tab.texts(css(".stats dd"))[4..] == ["Unsafe now", "C-2 is worn out"]
    office.send(Server.fitting.put_ashore(seen(office, worn), :scrap))
    tab.reload()
    expect tab.texts(css(".stats dd"))[4..] == ["Unknown", "a part is missing"]
  })
}
