// Parts that were signed off without a reading. Today is January 1, 2027.
import test_tabs { css }
import server/scenarios
import ./choices
import ./fitting
import ./lifts
import ./main { play }
import ./test_harbor {
  add_mooring, change_date, condition_of, crew_at_new_year, expect_everywhere, list_part, measure,
  opening_on, seen, sign_off, stock, verdicts_on,
}
import ./test_moorings { fouled_lift, wearing }
import ./work

with scenarios

test "a part that wasn't read is not measured, on any mooring, until it's read on or after that raising" {
  play(() => {
    (office, dee, _) = crew_at_new_year()
    (a1, _, c2) = fouled_lift(office, dee)
    _ = stock(office, "C-3")
    expect verdicts_on(dee, a1) == [:sound, :unmeasured] and condition_of(dee, a1) == "Not measured"
    expect dee.send(Server.work.list())
        .flat_map(it => it.jobs)
        .map(it => (it.position.part?.id, it.spare))
      == [(some(c2), none)]

    b2 = add_mooring(office, "B2", "2028-01-01")
    office.send(Server.fitting.fit_as_extra(seen(office, c2), b2))
    expect condition_of(dee, b2) == "Not measured"
    measure(dee, c2, "2026-12-31", 18.0)
    expect verdicts_on(dee, b2) == [:unmeasured]
    measure(dee, c2, "2027-01-01", 18.0)
    expect verdicts_on(dee, b2) == [:sound] and condition_of(dee, b2) == "Sound"
  })
}

test "a part that's not measured is offered as a spare, and every query then calls it so" {
  play(() => {
    (office, dee, _) = crew_at_new_year()
    a1 = add_mooring(office, "A1", "2027-01-01")
    c1 = list_part(office, a1, "Riser", "C-1")
    _ = dee.send(Server.lifts.raise(a1))
    expect_everywhere(dee, a1, c1, :unprojected)
    sign_off(office, a1, reason: "Fouled")
    dee.send(Server.fitting.put_ashore(seen(dee, c1), :keep))

    riser = opening_on(dee, a1)
    expect dee.send(Server.work.list())[0].jobs[0].spare?.tag == "C-1"
    expect dee.send(Server.choices.spares(riser.value.position_id))[0].verdict is :unmeasured
    dee.send(Server.fitting.fit(seen(dee, c1), riser, :keep))
    expect_everywhere(dee, a1, c1, :unmeasured)
  })
}

test "signing off an earlier raising doesn't let a part off a later one" {
  play(() => {
    (office, dee, _) = crew_at_new_year()
    (a1, b2) = (add_mooring(office, "A1", "2027-01-01"), add_mooring(office, "B2", "2027-01-01"))
    (c1, _) = (wearing(office, a1, "C-1", 17.0), wearing(office, b2, "C-2", 17.0))
    _ = dee.send(Server.lifts.raise(b2))
    change_date("2027-01-01", "2027-01-02")
    _ = dee.send(Server.lifts.raise(a1))
    sign_off(office, a1, reason: "Fouled")
    dee.send(Server.fitting.fit_as_extra(seen(dee, c1), b2))
    sign_off(dee, b2)
    expect verdicts_on(dee, b2) == [:sound, :unmeasured]
  })
}

test "each screen and preview says that a part is not measured, and nothing is ordered for it"
    with test_tabs {
  play(() => {
    (office, dee, _) = crew_at_new_year()
    (a1, _, c2) = fouled_lift(office, dee)
    reason = "It has no reading from the lift of Jan 1, 2027, or since."
    tab = dee.open_tab("/")
    expect tab.texts(css("td .badge, .string small")) == ["Not measured", "1 not measured"]
    tab.visit("/work")
    expect tab.texts(css(".visit li strong, .visit li small")) == ["Measure C-2 · Tail", reason]
    expect not tab.is_visible("To order")
    tab.visit("/parts/{c2}")
    expect tab.texts(css("h1 .badge, .alert")) == ["Not measured", reason]
    tab.visit("/moorings/{a1}")
    expect tab.texts(css(".position .badge")) == ["Sound", "Not measured"]
    expect tab.texts(css(".stats dd"))[2..]
      == ["0", "of 2 parts", "Dec 30, 2034", "set by C-1, with 1 not measured"]

    tab.click("Enter readings")
    tab.type("Thickness of C-2", "18")
    expect tab.texts(css("output .badge")) == ["Sound"]
    tab.type("Day of the inspection", "2026-12-31")
    expect tab.texts(css("output .badge")) == ["Not measured"]
  })
}
