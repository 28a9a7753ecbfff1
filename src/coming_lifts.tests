// The work list's coming lifts. Today is January 1, 2027.
import test_tabs { css }
import server/scenarios
import ../share/gear { Spec }
import ../share/wording { Tag }
import ./lifts
import ./main { play }
import ./part_record
import ./test_harbor {
  add_mooring, chain, condition_of, crew_at_new_year, date, list_part, measure, set_interval,
  set_lift, stock,
}
import ./test_moorings { sound_riser, wearing }

with scenarios, test_tabs

test "a sound mooring that's due in 60 days shows the chain that wouldn't last another interval" {
  play(() => {
    (office, dee, _) = crew_at_new_year()
    a1 = add_mooring(office, "A1", "2027-03-02")
    set_interval(office, a1, 6)

    // It's good until September 1.
    c1 = list_part(office, a1, "Riser", "C-1")
    measure(dee, c1, "2025-01-01", 18.0)
    measure(dee, c1, "2026-01-01", 16.5)
    tab = dee.open_tab("/work")
    expect condition_of(dee, a1) == "Sound" and tab.is_visible("Nothing to do")
    expect tab.texts(css(".coming .card :is(h3, .due, p, li > *)")) == [
      "A1",
      "Due Mar 2, 2027",
      "1 part would be marked for a next lift on Sep 2, 2027.",
      "C-1 · Riser",
      "19 mm chain",
    ]
    expect tab.texts(css(".totals li > *")) == ["19 mm chain", "× 1"]

    set_interval(office, a1, 5)
    tab.reload()
    expect tab.texts(css(".coming .card h3")) == ["A1"] and tab.count(css(".coming li")) == 0

    set_lift(office, a1, "2027-03-03")
    tab.reload()
    expect tab.is_visible("No lift is coming up.")
  })
}

test "a coming lift whose parts would all last says that there's nothing to order" {
  play(() => {
    (office, dee, _) = crew_at_new_year()
    b2 = add_mooring(office, "B2", "2027-02-01")
    c2 = list_part(office, b2, "Riser", "C-2")
    measure(dee, c2, "2025-01-01", 19.0)
    measure(dee, c2, "2026-01-01", 18.5)
    expect dee.open_tab("/work").texts(css(".coming .card :is(h3, p, li)"))
      == ["B2", "Nothing to order so far."]
  })
}

test "the soonest comes first, one that's overdue goes by today, and one that's on deck is left out" {
  play(() => {
    (office, dee, _) = crew_at_new_year()
    (soon, late) =
      (add_mooring(office, "Soon", "2027-02-01"), add_mooring(office, "Late", "2026-06-01"))
    (up, _) = (add_mooring(office, "Up", "2027-01-01"), add_mooring(office, "Bare", "2027-01-01"))
    wearing(office, up, "C-1", 13.0)
    _ = dee.send(Server.lifts.raise(up))
    set_lift(office, up, "2027-01-15")

    // C-2 is good until December 31, and C-3 a day longer.
    measure(dee, wearing(office, late, "C-2", 16.0), "2026-01-02", 18.0)
    wearing(office, late, "C-3", 16.0)
    for (tag, listed) in [
      (Tag("S-1"), Spec { ..chain, kind: :shackle }),
      ("C-4", Spec { ..chain, size: 22.0 }),
      ("C-5", Spec { ..chain, discard: 15.0 }),
    ] {
      measure(dee, list_part(office, soon, tag, tag, listed), "2027-01-01", 14.5)
    }

    tab = dee.open_tab("/work")
    expect tab.texts(css(".coming .card :is(h3, .due, li > div)")).join(" | ")
      == "Late | Was due Jun 1, 2026 | C-2 · C-2 | Bare | Due Jan 1, 2027 | Soon | Due Feb 1, 2027 | S-1 · S-1 | C-4 · C-4 | C-5 · C-5"
    expect tab.texts(css(".totals li > *"))
      == ["19 mm chain", "× 2", "22 mm chain", "× 1", "19 mm shackle", "× 1"]
  })
}

test "a coming lift and its spare both go by the last day of a month that's too short" {
  play(() => {
    (office, dee, _) = crew_at_new_year()
    (a1, c1) = sound_riser(office)
    set_lift(office, a1, "2027-01-31")
    set_interval(office, a1, 1)
    measure(dee, c1, "2027-01-01", 13.5)
    (first_read, good_until, supply) = each(
      ("2026-09-07", "2027-02-28", "Take S-1 from the store"),
      ("2026-09-08", "2027-02-27", "None in the store"),
    )
    s1 = stock(office, "S-1")
    measure(office, s1, first_read, 17.0)
    measure(office, s1, "2027-01-01", 15.0)

    tab = dee.open_tab("/work")
    expect tab.texts(css(".coming .card p"))
      == ["1 part would be marked for a next lift on Feb 28, 2027."]
    expect dee.send(Server.part_record.one(s1)).part.good_until == date(good_until)
    expect tab.texts(css(".supply small")) == [supply]
  })
}
