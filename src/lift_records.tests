// The record of each lift that's signed off. Today is January 1, 2027.
import calls { Edit }
import test_tabs { css }
import server/scenarios { kill, start }
import ../share/part_survey { PartDetails }
import ./account
import ./fitting
import ./lifts
import ./main { play }
import ./part_record
import ./parts
import ./positions
import ./readings
import ./test_harbor {
  add_mooring, chain, change_date, crew_at_new_year, date, opening_on, seen, set_lift, sign_off,
  verdicts_on,
}
import ./test_moorings { fouled_lift, wearing }

with scenarios, test_tabs

test "a lift's record stays as it was, whatever is struck out, renamed or redated afterwards" {
  play(() => {
    (office, dee, _) = crew_at_new_year()
    (a1, c1, _) = fouled_lift(office, dee)
    dee.send(Server.readings.strike(c1, dee.send(Server.part_record.one(c1)).readings[2].id))
    expect verdicts_on(dee, a1) == [:unmeasured, :unmeasured]

    retagging =
      Edit.of(PartDetails { tag: "C-1", spec: chain }, PartDetails { tag: "C-9", spec: chain })
    _ = office.send(Server.parts.update(seen(office, c1), retagging))
    _ = office.send(
      Server.positions.rename(opening_on(office, a1).value.position_id, Edit.of("Riser", "Top"))
    )
    _ = dee.send(Server.account.rename(Edit.of("dee", "Deirdre")))
    set_lift(office, a1, "2027-06-01")
    kill()
    start([])

    tab = dee.open_tab("/moorings/{a1}")
    expect tab.texts(css(".past-lift summary, .past-lift p")) == [
      "Signed off by hal on Jan 1, 2027",
      "Raised by dee on Jan 1, 2027, to be lifted next on Jan 1, 2028.",
      "Reason: Fouled",
    ]
    expect tab.texts(css(".past-lift td")).join(" | ")
      == "Riser | C-1 | 18.0 mm on Jan 1, 2027 | Sound | Tail | C-2 | 18.5 mm on Jan 1, 2026 | Not measured"
  })
}

test "a mooring lists its own signed-off lifts, newest first, and none that was called off" {
  play(() => {
    (office, dee, bo) = crew_at_new_year()
    (a1, b2) = (add_mooring(office, "A1", "2027-01-01"), add_mooring(office, "B2", "2027-01-01"))
    c1 = wearing(office, a1, "C-1", 17.0)
    dee.send(Server.lifts.call_off(a1, dee.send(Server.lifts.raise(a1))))
    tab = dee.open_tab("/moorings/{a1}")
    expect tab.is_visible("No lift has been signed off yet.")

    _ = bo.send(Server.lifts.raise(a1))
    bo.send(Server.fitting.put_ashore(seen(bo, c1), :scrap))
    sign_off(office, a1, reason: "No spare")
    tab.reload()
    expect tab.texts(css(".past-lift td")) == ["C-1", "–", "–", "Missing"]

    _ = dee.send(Server.lifts.raise(a1))
    dee.send(Server.fitting.fit_new(opening_on(dee, a1), "C-2", 19.0, :scrap))
    change_date("2027-01-01", "2027-01-03")
    sign_off(bo, a1, reason: "A deckhand's reason isn't kept")
    tab.reload()
    expect tab.texts(css(".past-lift summary"))
      == ["Signed off by bo on Jan 3, 2027", "Signed off by hal on Jan 1, 2027"]
    expect tab.texts(css(".past-lift[open] p"))
      == ["Raised by dee on Jan 1, 2027, to be lifted next on Jan 1, 2028."]
    expect tab.texts(css(".past-lift[open] td"))
      == ["C-1", "C-2", "19.0 mm on Jan 1, 2027", "Can't project yet"]
    expect dee.send(Server.lift_records.list(b2)).is_empty()
  })
}

test "a reason that was saved before there was a limit is still given whole" {
  (day, reason) = (date("2026-06-01"), "x".repeat(2000))
  saved = Lift {
    raised_by: "dee",
    raised_on: day,
    signed_by: "hal",
    signed_on: day,
    reason,
    next_lift: day,
    positions: [],
  }

  expect record("lift", saved).reason == reason
}
