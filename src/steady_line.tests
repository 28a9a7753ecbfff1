// Parts that the last two inspections alone would pass. Each is a 19 mm chain that's discarded
// below 14, and today is January 1, 2027.
import calls { Edit, Seen }
import test_tabs { css }
import server/scenarios { TestClient, kill, start, wait }
import ../share/gear { Thickness }
import ./account { signed_in }
import ./fitting
import ./main { play }
import ./moorings
import ./part_record
import ./test_harbor {
  add_mooring, change_date, expect_everywhere, harbormaster, list_part, measure, mooring,
  opening_on, seen, stock,
}
import ./test_page { coordinate }

with scenarios

// Returns the harbormaster, and the ids of a mooring that's lifted in a year and of its one part.
fn riser_at_new_year() -> (TestClient, Text, Text) {
  change_date("2027-03-01", "2027-01-01")
  office = harbormaster()
  a1 = add_mooring(office, "A1", "2028-01-01")
  c1 = list_part(office, a1, "Riser", "C-1")
  (office, a1, c1)
}

fn good_until(crew: TestClient, part_id: Str) -> Text {
  crew.send(Server.part_record.one(part_id)).part.good_until?.text() else "no end"
}

test "measuring a marked part again the next day doesn't clear its mark" with test_tabs {
  play(() => {
    (office, a1, c1) = riser_at_new_year()
    measure(office, c1, "2026-01-01", 18.0)
    measure(office, c1, "2026-12-31", 15.0)
    tab = office.open_tab("/moorings/{a1}/inspect")
    tab.type("Thickness of C-1", "15")
    expect tab.value("Day of the inspection") == "2027-01-01"
    expect tab.texts(css("output > *"))[..2] == ["Replace: won't last", "Good until May 2, 2027"]
    tab.click("Save readings")
    expect_everywhere(office, a1, c1, :wont_last)
    expect good_until(office, c1) == "2027-05-02"
    expect tab.texts(css(".figures dd")) == ["15.0 mm", "12.0 mm", "14.0 mm"]

    tab.click("C-1")
    expect tab.texts(css(".basis")) == ["This is its steady line, which runs out first."]
    expect tab.texts(css(".working dd")) == [
      "18.0 mm on Jan 1, 2026",
      "15.0 mm on Jan 1, 2027",
      "3.0 mm in 365 days afloat",
      "3.0 mm",
      "12.0 mm on Jan 1, 2028",
      "14.0 mm",
      "May 2, 2027",
    ]
    expect tab.texts(css(".falls-short text")) == ["12.0"]
    tab.click("Work list")
    expect tab.is_visible("It's projected to fall below 14.0 mm after May 2, 2027.")
  })
}

test "a reading that's a little thicker doesn't clear a mark, though a year without wear does" {
  play(() => {
    ((office, a1, c1), is_thicker) = (riser_at_new_year(), each(true, false))
    measure(office, c1, "2025-01-01", 17.0)
    measure(office, c1, "2026-01-01", 15.0)
    measure(office, c1, "2027-01-01", if is_thicker { 15.1 } else { 15.0 })
    expect_everywhere(office, a1, c1, if is_thicker { :wont_last } else { :sound })
    expect good_until(office, c1) == if is_thicker { "2026-07-02" } else { "no end" }
  })
}

test "a part isn't sound until it has been watched for 90 days" {
  play(() => {
    ((office, a1, c1), first) = (riser_at_new_year(), each("2026-10-03", "2026-10-04"))
    measure(office, c1, first, 18.0)
    measure(office, c1, "2027-01-01", 18.0)
    expect_everywhere(office, a1, c1, if first == "2026-10-03" { :sound } else { :unprojected })
  })
}

test "a part with no steady line is still marked by its last two inspections" {
  play(() => {
    (office, a1, c1) = riser_at_new_year()
    measure(office, c1, "2026-11-02", 19.0)
    measure(office, c1, "2027-01-01", 17.0)
    expect_everywhere(office, a1, c1, :wont_last)
    expect good_until(office, c1) == "2027-04-01"
  })
}

// The same, for a part that lost 3 mm in 2023, lay three years in the store, and has just gone
// back.
fn refitted_riser() -> (TestClient, Text, Text) {
  change_date("2027-03-01", "2024-01-01")
  var office = harbormaster()
  a1 = add_mooring(office, "A1", "2028-01-01")
  c1 = list_part(office, a1, "Riser", "C-1")
  measure(office, c1, "2023-01-01", 19.0)
  measure(office, c1, "2024-01-01", 16.0)
  office.send(Server.fitting.put_ashore(seen(office, c1), :keep))

  change_date("2024-01-01", "2027-01-01")
  office = signed_in("hal")
  office.send(Server.fitting.fit(seen(office, c1), opening_on(office, a1), :keep))
  (office, a1, c1)
}

test "years in the store don't slow a part's rate of wear, before or after a restart" {
  play(() => {
    (office, a1, c1) = refitted_riser()
    measure(office, c1, "2027-01-01", 16.0)
    if each(false, true) {
      kill()
      start([])
    }

    expect_everywhere(office, a1, c1, :wont_last)
    expect good_until(office, c1) == "2027-09-01"

    var details = mooring("A1", "2028-01-01")
    for lift in ["2027-09-01", "2027-09-02"] {
      details = office.send(Server.moorings.update(a1, Edit.of(details, mooring("A1", lift))))
      expect_everywhere(office, a1, c1, if lift == "2027-09-01" { :sound } else { :wont_last })
    }
  })
}

test "the working and the chart leave out the days ashore, before the thinnest inspection or after"
    with test_tabs {
  play(() => {
    ((office, a1, c1), is_thinnest) = (refitted_riser(), each(true, false))
    last: Thickness = if is_thinnest { 16.0 } else { 16.1 }
    measure(office, c1, "2027-01-01", last)
    tab = office.open_tab("/moorings/{a1}")
    expect tab.texts(css(".figures dd")) == ["{last} mm", "13.0 mm", "14.0 mm"]
    tab.click("C-1")
    expect tab.texts(css(".working dd")) == [
      "19.0 mm on Jan 1, 2023",
      if is_thinnest { "16.0 mm on Jan 1, 2027" } else { "16.0 mm on Jan 1, 2024" },
      "3.0 mm in 365 days afloat",
      "1,096 days ashore",
      "3.0 mm",
      "13.0 mm on Jan 1, 2028",
      "14.0 mm",
      "Sep 1, 2027",
    ]

    // The projection stays at 16.0 until today, and only then falls.
    falling = ".falls-short line:last-of-type"
    expect tab.count(css(".projection line")) == if is_thinnest { 1 } else { 2 }
    expect coordinate(tab, falling, "x1") == coordinate(tab, ".today", "x1")
    expect coordinate(tab, falling, "y1") == coordinate(tab, ".inspection:nth-of-type(2)", "cy")
    expect coordinate(tab, falling, "x2") == coordinate(tab, ".lift", "x1")
  })
}

test "the previews of a figure and of a lift leave out the days ashore too" with test_tabs {
  play(() => {
    (office, a1, _) = refitted_riser()
    tab = office.open_tab("/moorings/{a1}")
    tab.click("Edit or set lift")
    tab.type("Next lift", "2027-09-01")
    expect tab.is_visible("With that date, C-1 must be replaced.")
    tab.click("Cancel")

    // That mark was from the last two inspections, which count every day, until this reading.
    tab.click("Enter readings")
    tab.type("Thickness of C-1", "16")
    expect tab.texts(css("output > *")) == ["Replace: won't last", "Good until Sep 1, 2027"]
    tab.click("Save readings")
    tab.click("Edit or set lift")
    tab.type("Next lift", "2027-09-01")
    expect tab.is_visible("With that date, no part is marked for replacement.")
    tab.type("Next lift", "2027-09-02")
    expect tab.is_visible("With that date, C-1 must be replaced.")
  })
}

type Landing = added | taken_off | scrapped | swapped_out | renewed | mooring_removed

test "a stay runs between the harbor's own dates, however the part goes ashore and comes back" {
  play(() => {
    (office, a1, riser) = riser_at_new_year()
    b2 = add_mooring(office, "B2", "2028-01-01")
    (other, landing) = (list_part(office, b2, "Riser", "C-2"), each(Landing.all))

    // At noon on January 1 in Greenwich, it's January 2 in Auckland.
    wait(3h)
    kill()
    start(["TZ=NZDT-13"])
    (id, opening) =
      (if landing is :added { stock(office, "C-3") } else { riser }, opening_on(office, a1))
    match landing {
      :added => {}
      :taken_off => office.send(Server.fitting.put_ashore(seen(office, id), :keep))
      :scrapped => office.send(Server.fitting.put_ashore(seen(office, id), :scrap))
      :swapped_out => office.send(Server.fitting.fit(seen(office, other), opening, :keep))
      :renewed => office.send(Server.fitting.fit_new(opening, "C-4", 19.0, :scrap))
      :mooring_removed => office.send(Server.moorings.remove(a1, Seen.of([opening.value])))
    }

    // It's fitted on January 12, having been in the store since the 6th at the latest.
    change_date("2027-01-02", "2027-01-06")
    office.send(Server.fitting.put_ashore(seen(office, id), :keep))
    change_date("2027-01-06", "2027-01-12")
    if each(true, false) {
      office.send(Server.fitting.fit(seen(office, id), opening_on(office, b2), :keep))
    } else {
      office.send(Server.fitting.fit_as_extra(seen(office, id), b2))
    }

    // It has 121 days afloat left on January 2, and the ten days ashore add to those.
    change_date("2027-01-12", "2027-01-20")
    measure(office, id, "2026-01-02", 18.0)
    measure(office, id, "2027-01-01", 15.0)
    measure(office, id, "2027-01-02", 15.0)
    expect good_until(office, id) == "2027-05-13"
  })
}
