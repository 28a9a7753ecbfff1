// Raising a mooring, and calling its lift off. Today is January 1, 2027, unless a test changes it.
import calls { Seen }
import tasks
import test_tabs { css }
import server/scenarios { kill, start, wait }
import ../share/schedule { LiftInterval }
import ./fitting
import ./main { play }
import ./moorings
import ./state { Part, Position, Reading }
import ./test_harbor {
  add_mooring, chain, change_date, crew_at_new_year, date, due_on, harbormaster, inspections_on,
  list_part, measure, opening_on, seen, set_interval, set_lift, stock, tags_on,
}
import ./test_moorings { wearing }
import ./work

with scenarios

test "a mooring that's raised on August 31, with an interval of 6, is next lifted on February 29" {
  play(() => {
    change_date("2027-03-01", "2027-08-31")
    office = harbormaster()
    a1 = add_mooring(office, "A1", "2027-09-10")
    _ = list_part(office, a1, "Riser", "C-1")
    set_interval(office, a1, 6)
    expect due_on(office, a1) == "2027-09-10"
    _ = office.send(Server.lifts.raise(a1))
    expect due_on(office, a1) == "2028-02-29"
  })
}

test "a raising goes by the harbor's own date" {
  play(() => {
    (office, dee, _) = crew_at_new_year()
    a1 = add_mooring(office, "A1", "2027-01-01")
    _ = list_part(office, a1, "Riser", "C-1")

    // At noon on January 1 in Greenwich, it's January 2 in Auckland.
    wait(3h)
    kill()
    start(["TZ=NZDT-13"])
    _ = dee.send(Server.lifts.raise(a1))
    expect due_on(dee, a1) == "2028-01-02"
  })
}

test "a mooring with no positions isn't raised, and one that's on deck isn't removed" {
  play(() => {
    (office, dee, _) = crew_at_new_year()
    a1 = add_mooring(office, "A1", "2027-01-01")
    expect office.send(Server.lifts.raise(a1)) fails e
      and e.message == "The harbormaster has to list this mooring's parts first."

    _ = list_part(office, a1, "Riser", "C-1")
    lift = dee.send(Server.lifts.raise(a1))
    removing = Server.moorings.remove(a1, Seen.of([opening_on(office, a1).value]))
    expect office.send(removing) fails e and e.message == "A1 is on deck, so it can't be removed."
    dee.send(Server.lifts.call_off(a1, lift))
    office.send(removing)
  })
}

test "only its raiser or a harbormaster calls a lift off, and its readings and moves stay" {
  play(() => {
    (office, dee, bo) = crew_at_new_year()
    a1 = add_mooring(office, "A1", "2026-12-01")
    _ = list_part(office, a1, "Riser", "C-1")
    calling_off = Server.lifts.call_off(a1, dee.send(Server.lifts.raise(a1)))
    bo.send(Server.fitting.fit_new(opening_on(bo, a1), "C-2", 19.0, :scrap))
    expect bo.send(calling_off) fails e
      and e.message == "Only dee or the harbormaster can call off this lift."

    each(dee, office).send(calling_off)
    expect due_on(bo, a1) == "2026-12-01"
    expect tags_on(bo, a1) == ["C-2"] and inspections_on(bo, a1) == [1]
    expect bo.send(Server.logbook.lines(a1, none)).items
        .filter(it => it.topic is :lift)
        .map(it => it.text)
      == [
        "called off the lift of A1, which is due on Dec 1, 2026",
        "raised A1, to be lifted next on Jan 1, 2028",
      ]
  })
}

type Meanwhile = new_date | date_and_back | new_interval

test "calling off keeps a date that the harbormaster has changed, and only such a date" {
  play(() => {
    (office, dee, _) = crew_at_new_year()
    a1 = add_mooring(office, "A1", "2026-12-01")
    _ = list_part(office, a1, "Riser", "C-1")
    (lift, meanwhile) = (dee.send(Server.lifts.raise(a1)), each(Meanwhile.all))
    if meanwhile is :new_interval {
      set_interval(office, a1, 6)
    } else {
      set_lift(office, a1, "2027-06-01")
    }

    if meanwhile is :date_and_back { set_lift(office, a1, "2028-01-01") }
    dee.send(Server.lifts.call_off(a1, lift))
    expect due_on(dee, a1) == match meanwhile {
      :new_date => "2027-06-01"
      :date_and_back => "2028-01-01"
      :new_interval => "2026-12-01"
    }
  })
}

test "if two raise a mooring at once, there's one lift, and the second is told who raised it" {
  play(() => {
    (office, dee, bo) = crew_at_new_year()
    a1 = add_mooring(office, "A1", "2027-01-01")
    _ = list_part(office, a1, "Riser", "C-1")
    crew = [dee, bo]
    simulate(only: [], () => {
      replies = tasks.map_index(2, i => crew[i].post_call(Server.lifts.raise(a1)))
      if replies[0].status() == 200 {
        expect replies[1].contains("dee has already raised A1.")
      } else {
        expect replies[1].status() == 200 and replies[0].contains("bo has already raised A1.")
      }

      expect office.send(Server.logbook.lines(a1, none)).items.count(it => it.topic is :lift) == 1
    })
  })
}

test "raising a mooring takes no spare off the work list, though it may add one until it's called off" {
  play(() => {
    (office, dee, _) = crew_at_new_year()
    (due, interval) = each(("2027-02-01", LiftInterval(12)), ("2027-08-01", 6))
    a1 = add_mooring(office, "A1", due)
    set_interval(office, a1, interval)
    dee.send(Server.fitting.put_ashore(seen(dee, list_part(office, a1, "Riser", "C-1")), :scrap))

    // It's good until July 2.
    spare = stock(office, "C-2")
    measure(dee, spare, "2026-01-01", 17.0)
    measure(dee, spare, "2027-01-01", 15.0)
    expect dee.send(Server.work.list())[0].jobs[0].spare is none
    lift = dee.send(Server.lifts.raise(a1))
    expect (dee.send(Server.work.list())[0].jobs[0].spare?.tag == "C-2") == (interval == 6)
    dee.send(Server.lifts.call_off(a1, lift))
    expect dee.send(Server.work.list())[0].jobs[0].spare is none
  })
}

test "a mooring that's on deck says so wherever it's listed, and comes first on the work list"
    with test_tabs {
  play(() => {
    office = harbormaster()
    (a1, b2, c3) = (
      add_mooring(office, "A1", "2027-03-01"),
      add_mooring(office, "B2", "2027-02-01"),
      add_mooring(office, "C3", "2027-03-01"),
    )
    (_, c2) = (wearing(office, a1, "C-1", 13.0), wearing(office, b2, "C-2", 17.0))
    wearing(office, c3, "C-3", 15.0)
    for id in [b2, c3] { _ = office.send(Server.lifts.raise(id)) }

    tab = office.open_tab("/")
    expect tab.texts(css(".row-link")) == ["A1", "C3", "B2"]
    expect tab.texts(css("td .badge")) == ["Replace parts", "Replace parts", "On deck", "On deck"]
    expect tab.texts(css(".stats dd"))[0] == "3"
    tab.visit("/work")
    expect tab.texts(css(".visit h2, .visit .badge")) == ["C3", "On deck", "B2", "On deck", "A1"]
    expect tab.texts(css(".visit li strong"))
      == ["Replace C-3 · C-3", "Sign off its lift", "Sign off its lift", "Replace C-1 · C-1"]
    tab.visit("/parts")
    expect tab.is_visible("A1 (C-1)") and tab.is_visible("B2 (C-2), on deck")
    tab.visit("/parts/{c2}")
    expect tab.has_text(css("hgroup"), "mooring B2, which is on deck")
    tab.click("Move to a mooring")
    for (name, badges) in [("A1", 0), ("C3", 1)] {
      tab.type("To mooring", name)
      expect tab.count(css("[role=option] .badge", text: "On deck")) == badges
    }
  })
}

test "a deckhand raises a mooring from its screen, and calls off no lift but the one they were asked about"
    with test_tabs {
  play(() => {
    (office, dee, bo) = crew_at_new_year()
    a1 = add_mooring(office, "A1", "2026-12-01")
    tab = dee.open_tab("/moorings/{a1}")
    expect not tab.is_visible("Raise mooring")
    wearing(office, a1, "C-1", 17.0)
    wait(5s)
    tab.click("Raise mooring")
    expect tab.is_visible("Raised by dee on Jan 1, 2027") and not tab.is_visible("Raise mooring")
    expect not bo.open_tab("/moorings/{a1}").is_visible("Call off")

    tab.click("Call off")
    is_raised_again = each(false, true)
    if is_raised_again {
      first = dee.send(Server.lifts.under_way(a1)) else panic("it's on deck")
      office.send(Server.lifts.call_off(a1, first.id))
      _ = dee.send(Server.lifts.raise(a1))
      wait(5s)
      expect not tab.is_visible("Call it off")
    } else {
      tab.click("Call it off")
    }

    expect (tab.texts(css("h1 .badge")), due_on(dee, a1))
      == if is_raised_again {
        (["On deck"], "2028-01-01")
      } else {
        (["Lift overdue"], "2026-12-01")
      }
  })
}

// The store gives an old row each new field's default, so these rows name none of those fields.
test "a mooring from before lifts were recorded has an interval of 12, no lifts, and its old verdicts" {
  var db = State {}
  db.moorings.insert("a1", Mooring {
    name: "A1",
    boat: "",
    note: "",
    next_lift: date("2027-06-01"),
  })

  db.positions.insert("riser", Position { mooring_id: "a1", name: "Riser", rank: 0, spec: chain })
  db.parts.insert("c1", Part { tag: "C-1", spec: chain, place: :fitted("riser"), last_move: "" })
  for day in ["2025-01-01", "2026-01-01"] {
    db.readings.insert(("c1", day), Reading {
      day: date(day),
      thickness: 18.0,
      author_id: "",
      place: "",
    })
  }

  found = survey.of_mooring(db, "a1", date("2027-01-01"))
  expect (found.details.interval, found.is_on_deck, found.condition.label) == (12, false, "Sound")
  expect db.lifts.size() == 0
}
