import random
import test_tabs { css }
import server/scenarios { TestClient, wait }
import ../share/gear { Millimeters, Thickness }
import ../share/schedule { LiftInterval }
import ../share/wording { Tag }
import ./account { joined, signed_in }
import ./fitting
import ./lifts
import ./main { play }
import ./moorings
import ./test_harbor {
  add_mooring, chain, change_date, crew_at_new_year, date, harbormaster, measure, opening_on, seen,
  set_interval, set_lift, stock,
}
import ./test_moorings { mixed_harbor, sound_riser, wearing }

with scenarios, test_tabs

test "the work list has each job and its reason, most urgent first, and offers each spare once" {
  play(() => {
    (office, tab) = (harbormaster(), joined("ann").open_tab("/work"))
    expect tab.is_visible("Nothing to do")
    mixed_harbor(office)

    // It loses 3.9 mm a year, so its last 0.1 mm went in 9 days.
    wearing(office, add_mooring(office, "Fast", "2028-01-01"), "C-8", 14.1)
    _ = (
      stock(office, "Heavy", Spec { ..chain, size: 22.0, discard: 16.0 }),
      stock(office, "Plain"),
    )
    _ = stock(office, "Light", Spec { ..chain, discard: 10.0 })
    measure(office, stock(office, "Worn"), "2027-01-01", 13.0)
    thinning = stock(office, "Won't last")
    measure(office, thinning, "2026-01-01", 18.0)
    measure(office, thinning, "2027-01-01", 14.2)
    wait(5s)

    expect tab.texts(css(".visit h2")) == ["Gap", "Worn", "Fast", "Late"]
    expect tab.texts(css(".visit li strong")) == [
      "Fill the gap · C-4",
      "Replace C-5 · C-5",
      "Replace C-7 · C-7",
      "Replace C-8 · C-8",
      "Lift it, or set the date of its next lift",
    ]
    expect tab.texts(css(".visit li > div > small")) == [
      "There's no part there now.",
      "It measured 13.0 mm on Jan 1, 2027, below its 14.0 mm.",
      "It's projected to fall below 14.0 mm after May 2, 2027.",
      "It's projected to be below 14.0 mm already.",
      "It was due 1 day ago.",
    ]
    expect tab.texts(css(".supply small")) == [
      "Take C-4 from the store",
      "Take Plain from the store",
      "Take Heavy from the store",
      "None in the store",
    ]
    expect tab.is_visible("The store has spares for 3 of the 4 jobs.")
    expect tab.texts(css("aside li > *")) == ["19 mm chain", "× 1"]
  })
}

// Wears out A1's chain on January 1, 2027, and stocks S-1, which was read that day and a year
// before. Returns A1's id.
fn job_and_spare(office: TestClient, lift: Str, earlier: Thickness, latest: Thickness) -> Text {
  (a1, c1) = sound_riser(office)
  set_lift(office, a1, lift)
  measure(office, c1, "2027-01-01", 13.5)
  s1 = stock(office, "S-1")
  measure(office, s1, "2026-01-01", earlier)
  measure(office, s1, "2027-01-01", latest)
  a1
}

fn is_offered(crew: TestClient) -> Bool {
  crew.send(Server.work.list())[0].jobs[0].spare is not none
}

test "a spare that would be no use once the mooring is up isn't offered, so one is ordered" {
  play(() => {
    (office, dee, _) = crew_at_new_year()
    a1 = job_and_spare(office, "2027-01-10", 16.1, 14.1)
    tab = dee.open_tab("/work")
    expect tab.texts(css(".supply small")) == ["None in the store"]
    expect tab.texts(css(".columns aside li > *")) == ["19 mm chain", "× 1"]

    tab.visit("/moorings/{a1}")
    tab.click("Replace Riser")
    tab.click("From the store (1)")
    expect tab.texts(css(".choices :is(strong, .badge)")) == ["S-1", "Sound"]

    _ = stock(office, "S-2")
    tab.visit("/work")
    expect tab.texts(css(".supply small")) == ["Take S-2 from the store"]
  })
}

test "a spare has to last an interval from the due day of a coming lift, and otherwise from today" {
  play(() => {
    (office, dee, _) = crew_at_new_year()

    // It's good until January 1, 2028.
    a1 = job_and_spare(office, "2027-01-10", 18.0, 16.0)
    for (lift, expected) in [
      ("2026-12-20", true),
      ("2027-01-01", true),
      ("2027-01-02", false),
      ("2027-01-10", false),
      ("2027-03-02", false),
      ("2027-03-03", true),
      ("2028-01-02", false),
    ] {
      set_lift(office, a1, lift)
      expect is_offered(dee) == expected
    }

    // Once it's on deck, only its next lift counts.
    _ = dee.send(Server.lifts.raise(a1))
    expect is_offered(dee)
    set_interval(office, a1, 60)
    expect is_offered(dee)
  })
}

test "a spare that won't last a year is offered for a mooring that's lifted twice a year" {
  play(() => {
    (office, dee, _) = crew_at_new_year()

    // It's good until November 27.
    a1 = job_and_spare(office, "2027-03-03", 18.0, 15.9)
    expect not is_offered(dee)
    set_interval(office, a1, 6)
    expect is_offered(dee)
  })
}

test "a crew that raises the mooring and fits the spare that it was sent with finds it unmarked" {
  set_time_limit(5m)
  play(() => {
    (office, _, _) = crew_at_new_year()
    var dice = random.new(u64(each(0..24)))
    (a1, c1) = sound_riser(office)
    measure(office, c1, "2027-01-01", 13.5)
    days_to_go = [-400, -1, 0, 1, 30, 60, 61, 400][dice.below(8)]
    lift = date("2027-01-01").plus_days(days_to_go) else panic("that's near today")
    set_lift(office, a1, lift.text())
    set_interval(office, a1, LiftInterval(1 + dice.below(24)))

    // Those that run out soonest are stocked first, so the offer is one that only just lasts.
    var tenths = 140
    while tenths < 180 {
      spare = stock(office, Tag("S-{tenths}"))
      measure(office, spare, "2026-01-01", 18.0)
      measure(office, spare, "2027-01-01", Thickness(Millimeters.units(tenths)))
      tenths += 1 + dice.below(3)
    }

    offer =
      office.send(Server.work.list())[0].jobs[0].spare else panic("the thickest lasts for years")
    is_on_due_day = 0 <= days_to_go <= 60 and dice.below(4) > 0
    if is_on_due_day { change_date("2027-01-01", lift.text()) }
    crew = signed_in("dee")
    _ = crew.send(Server.lifts.raise(a1))
    crew.send(Server.fitting.fit(seen(crew, offer.part_id), opening_on(crew, a1), :scrap))
    expect crew.send(Server.moorings.one(a1)).positions[0].verdict == :sound
  })
}
