// Several screens give a part's verdict, each by its own query. These tests ask all of them.
import test_tabs { BrowserTab, css }
import server/scenarios { TestClient, kill, start, wait }
import ../share/gear { Spec }
import ../share/wear { Verdict }
import ./choices
import ./fitting
import ./main { play }
import ./moorings
import ./overview
import ./part_record
import ./test_harbor {
  add_mooring, date, expect_everywhere, harbormaster, list_part, measure, opening_on, seen, stock,
}
import ./test_moorings { wearing }
import ./work

with scenarios

const heavy_chain = Spec { kind: :chain, size: 22.0, discard: 16.0 }

// Returns the ids of a mooring and its part. That will be 15 mm at the lift, which is above the
// position's discard thickness of 14 and below its own of 16.
fn heavy_in_light_position(office: TestClient) -> (Text, Text) {
  a1 = add_mooring(office, "A1", "2028-01-01")
  _ = list_part(office, a1, "Riser", "C-1")
  heavy = stock(office, "Heavy", heavy_chain)
  measure(office, heavy, "2026-01-01", 19.0)
  measure(office, heavy, "2027-01-01", 17.0)
  office.send(Server.fitting.fit(seen(office, heavy), opening_on(office, a1), :scrap))
  (a1, heavy)
}

test "a heavier part in a lighter position is judged by its own discard thickness" {
  play(() => {
    office = harbormaster()
    (a1, heavy) = heavy_in_light_position(office)
    expect_everywhere(office, a1, heavy, :wont_last)
    expect office.send(Server.moorings.one(a1)).positions[0].part?.good_until == date("2027-07-02")

    measure(office, heavy, "2027-03-01", 15.9)
    expect_everywhere(office, a1, heavy, :worn_out)
  })
}

test "what the page works out for itself goes by that part's own discard thickness too"
    with test_tabs {
  play(() => {
    office = harbormaster()
    (a1, _) = heavy_in_light_position(office)
    tab = office.open_tab("/work")
    expect tab.is_visible("It's projected to fall below 16.0 mm after Jul 2, 2027.")

    tab.visit("/moorings/{a1}")
    expect tab.texts(css(".figures dd")) == ["17.0 mm", "15.0 mm", "16.0 mm"]
    expect tab.texts(css(".figures .danger")) == ["15.0 mm"] and tab.count(css(".falls-short")) == 1
    tab.click("Edit or set lift")
    tab.type("Next lift", "2027-07-03")
    expect tab.is_visible("With that date, Heavy must be replaced.")

    tab.visit("/moorings/{a1}/inspect")
    for (typed, verdict) in [("15.9", "Replace: worn out"), ("16.8", "Replace: won't last")] {
      tab.type("Thickness of Heavy", typed)
      expect tab.texts(css("output .badge")) == [verdict]
    }
  })
}

test "a heavier spare is judged by its own discard thickness, wherever it's offered" {
  play(() => {
    office = harbormaster()
    a1 = add_mooring(office, "A1", "2028-01-01")
    wearing(office, a1, "C-1", 13.0)

    // Each would be good enough by the position's 14 mm.
    (worn, thinning) = (stock(office, "Worn", heavy_chain), stock(office, "Thinning", heavy_chain))
    measure(office, worn, "2027-01-01", 15.9)
    measure(office, thinning, "2026-01-01", 19.0)
    measure(office, thinning, "2027-01-01", 17.0)

    riser = opening_on(office, a1)
    offered = office.send(Server.choices.spares(riser.value.position_id))
    expect offered.map(it => (it.id, it.verdict)) == [(thinning, Verdict.wont_last)]
    expect office.send(Server.work.list())[0].jobs[0].spare is none
    expect office.send(Server.fitting.fit(seen(office, worn), riser, :scrap)) fails e
      and e.message == "Worn is below its discard thickness, so it can't be fitted."
  })
}

test "a swap's preview judges each part by its own discard thickness, and by its new mooring's lift" {
  play(() => {
    office = harbormaster()
    (_, heavy) = heavy_in_light_position(office)

    // Heavy is good until July 2, and C-2 until the day of A1's lift.
    is_in_time = each(true, false)
    b2 = add_mooring(office, "B2", if is_in_time { "2027-07-02" } else { "2027-07-03" })
    c2 = wearing(office, b2, "C-2", 16.0)
    expect previewed(office, heavy, c2) == [if is_in_time { :sound } else { :wont_last }, :sound]
  })
}

// The verdicts that two parts would have if they were swapped.
fn previewed(crew: TestClient, part_id: Str, other_id: Str) -> List<Verdict> {
  asking = Server.choices.swap_preview(seen(crew, part_id).value, seen(crew, other_id).value)
  :allowed(part, other) = crew.send(asking) else panic("they can be swapped")
  [part.verdict, other.verdict]
}

test "every query takes today from the harbor's time zone, on either side of Greenwich" {
  play(() => {
    office = harbormaster()
    a1 = add_mooring(office, "A1", "2027-03-01")

    // Both now lose 0.1 mm a day, and are at their discard thickness on March 1.
    (fitted, spare) = (list_part(office, a1, "Riser", "C-1"), stock(office, "C-2"))
    for id in [fitted, spare] {
      measure(office, id, "2026-03-01", 15.0)
      measure(office, id, "2027-02-27", 14.2)
      measure(office, id, "2027-02-28", 14.1)
    }

    // At noon on March 1 in Greenwich, it's March 2 in Auckland. Half a day on, it's still March 1
    // in Honolulu.
    is_east = each(true, false)
    wait(if is_east { 3h } else { 16h })
    kill()
    start([if is_east { "TZ=NZDT-13" } else { "TZ=HST10" }])
    today = date(if is_east { "2027-03-02" } else { "2027-03-01" })
    verdict: Verdict = if is_east { :wont_last } else { :sound }

    expect_everywhere(office, a1, fitted, verdict)
    expect office.send(Server.overview.harbor()).today == today
    expect office.send(Server.moorings.one(a1)).today == today
    expect office.send(Server.part_record.one(fitted)).today == today
    expect office.send(Server.work.list()).map(it => it.jobs[0].spare)
      == if is_east { [none] } else { [] }

    riser = opening_on(office, a1)
    expect office.send(Server.choices.spares(riser.value.position_id))[0].verdict == verdict
    office.send(Server.fitting.fit_new(riser, "C-3", 19.0, :scrap))
    expect office.send(Server.moorings.one(a1)).positions[0].part?.inspections[0].day == today

    office.send(Server.fitting.fit_as_extra(seen(office, spare), a1))
    expect previewed(office, spare, list_part(office, a1, "Tail", "C-4"))[0] == verdict
  })
}

test "a doubtful projection is called so on the sheet, on the mooring and on the part's screen"
    with test_tabs {
  play(() => {
    office = harbormaster()
    a1 = add_mooring(office, "A1", "2027-06-01")
    c1 = list_part(office, a1, "Riser", "C-1")

    // January 30 is 30 days before today.
    (earlier, typed) = (each("2027-01-30", "2027-01-31"), each("14.9", "15.0", "15.1"))
    measure(office, c1, earlier, 15.0)
    expected = (typed == "15.1", typed != "15.1" and earlier == "2027-01-31")
    tab = office.open_tab("/moorings/{a1}/inspect")
    tab.type("Thickness of C-1", typed)
    expect doubts_on(tab) == expected
    tab.click("Save readings")
    expect doubts_on(tab) == expected
    tab.click("C-1")
    expect doubts_on(tab) == expected
  })
}

// Whether the screen asks for the part to be measured again, and whether it calls its rate rough.
fn doubts_on(tab: BrowserTab) -> (Bool, Bool) {
  (tab.has_text(css("main"), "Measure it again"), tab.has_text(css("main"), "wear is rough"))
}
