// Signing off a lift. Today is January 1, 2027.
import tasks
import test_tabs { css }
import server/scenarios { wait }
import ./fitting
import ./lifts
import ./logbook
import ./main { play }
import ./moorings
import ./part_record
import ./positions
import ./readings { SheetLine }
import ./test_harbor {
  add_mooring, condition_of, crew_at_new_year, date, due_on, list_part, measure, opening_on, seen,
  set_lift, shown_on, sign_off,
}
import ./test_moorings { wearing }
import ./work

with scenarios

test "a chain that won't last until the lift after has to be replaced before a deckhand signs off" {
  play(() => {
    (office, dee, bo) = crew_at_new_year()
    a1 = add_mooring(office, "A1", "2027-01-01")
    c1 = list_part(office, a1, "Riser", "C-1")
    measure(dee, c1, "2026-01-01", 16.0)
    measure(dee, c1, "2027-01-01", 14.3)
    expect condition_of(dee, a1) == "Sound"

    _ = dee.send(Server.lifts.raise(a1))
    riser = dee.send(Server.moorings.one(a1)).positions[0]
    expect due_on(dee, a1) == "2028-01-01"
    expect riser.verdict == :wont_last and riser.part?.good_until == date("2027-03-06")
    expect sign_off(dee, a1, reason: each("", "It'll do")) fails e
      and e.message == "It can't be signed off yet. C-1 won't last until the next lift."

    dee.send(Server.fitting.fit_new(opening_on(dee, a1), "C-2", 19.0, :scrap))
    sign_off(bo, a1)
    expect condition_of(dee, a1) == "Can't project yet" and dee.send(Server.work.list()).is_empty()
    expect due_on(dee, a1) == "2028-01-01"
    line = dee.send(Server.logbook.lines(a1, none)).items[0]
    expect (line.author, line.text) == ("bo", "signed off the lift of A1")
  })
}

test "a reading from before the raising doesn't do, and nor does one that's struck out" {
  play(() => {
    (office, dee, bo) = crew_at_new_year()
    a1 = add_mooring(office, "A1", "2026-12-01")
    c1 = list_part(office, a1, "Riser", "C-1")
    measure(dee, c1, "2026-01-01", 18.5)
    measure(dee, c1, "2026-12-31", 18.0)
    lift = dee.send(Server.lifts.raise(a1))
    if each(false, true) {
      measure(dee, c1, "2027-01-01", 18.0)
      dee.send(Server.readings.strike(c1, dee.send(Server.part_record.one(c1)).readings[2].id))
    }

    expect condition_of(dee, a1) == "On deck"
    expect sign_off(dee, a1) fails e
      and e.message == "It can't be signed off yet. C-1 has no reading from Jan 1, 2027 or later."
    expect bo.send(Server.lifts.call_off(a1, lift)) fails e and e.kind is :forbidden

    is_redated = each(false, true)
    if is_redated { set_lift(office, a1, "2027-06-01") }
    dee.send(Server.lifts.call_off(a1, lift))
    expect (condition_of(dee, a1), due_on(dee, a1))
      == if is_redated { ("Sound", "2027-06-01") } else { ("Lift overdue", "2026-12-01") }
  })
}

test "a refusal names each thing, and the harbormaster's reason clears no mark" {
  play(() => {
    (office, dee, _) = crew_at_new_year()
    a1 = add_mooring(office, "A1", "2027-01-01")
    dee.send(Server.fitting.put_ashore(seen(dee, list_part(office, a1, "Riser", "C-1")), :keep))
    wearing(office, a1, "C-2", 13.5)
    measure(dee, list_part(office, a1, "Tail", "C-3"), "2026-12-31", 15.0)
    _ = dee.send(Server.lifts.raise(a1))
    expect sign_off(office, a1, reason: each("", " \u{a0}\u{200b}")) fails e
      and e.message
        == "Give a reason to sign it off anyway. There's a gap at Riser. C-2 is worn out. C-3 is near discard. C-3 has no reading from Jan 1, 2027 or later."

    sign_off(office, a1, reason: "Gale due")
    expect dee.send(Server.moorings.one(a1)).positions.map(it => it.verdict)
      == [none, some(:worn_out), some(:near_discard)]
    expect dee.send(Server.logbook.lines(a1, none)).items[0].text
      == "signed off the lift of A1, with 4 things outstanding, giving the reason “Gale due”"
  })
}

test "having no positions is outstanding" {
  play(() => {
    (office, dee, _) = crew_at_new_year()
    a1 = add_mooring(office, "A1", "2027-01-01")
    c1 = wearing(office, a1, "C-1", 17.0)
    _ = dee.send(Server.lifts.raise(a1))
    dee.send(Server.fitting.put_ashore(seen(dee, c1), :keep))
    office.send(Server.positions.remove(opening_on(office, a1)))
    expect sign_off(dee, a1) fails e and e.message.ends_with("A1 has no positions.")
    sign_off(office, a1, reason: "Laid up")
    expect condition_of(dee, a1) == "Part missing"
  })
}

test "a screen that's out of date signs off nothing that it didn't show, and ends no later lift" {
  play(() => {
    (office, dee, bo) = crew_at_new_year()
    a1 = add_mooring(office, "A1", "2027-01-01")
    (c1, c2) = (wearing(office, a1, "C-1", 17.0), wearing(office, a1, "C-2", 17.0))
    first = dee.send(Server.lifts.raise(a1))
    expect shown_on(dee, a1).is_empty()
    bo.send(Server.fitting.put_ashore(seen(bo, c1), :keep))
    expect dee.send(Server.lifts.sign_off(a1, first, [], "")) fails e
      and e.message == "It can't be signed off yet. There's a gap at C-1."

    gap = shown_on(office, a1)
    measure(bo, c2, "2027-01-01", 13.5)
    expect office.send(Server.lifts.sign_off(a1, first, gap, "No spare")) fails e
      and e.message
        == "More is outstanding than you were shown, so nothing was saved. C-2 is worn out."

    dee.send(Server.lifts.call_off(a1, first))
    second = dee.send(Server.lifts.raise(a1))
    ended = "That lift of A1 has already ended, so nothing was saved."
    expect dee.send(Server.lifts.call_off(a1, first)) fails e and e.message == ended
    expect office.send(Server.lifts.sign_off(a1, first, shown_on(office, a1), "No spare")) fails e
      and e.message == ended
    expect dee.send(Server.lifts.under_way(a1))?.id == second
  })
}

test "the harbormaster can sign off if less is outstanding than was shown, but not if a mark is worse" {
  play(() => {
    (office, dee, _) = crew_at_new_year()
    a1 = add_mooring(office, "A1", "2027-01-01")
    (c1, c2) = (wearing(office, a1, "C-1", 15.0), list_part(office, a1, "Tail", "C-2"))
    lift = dee.send(Server.lifts.raise(a1))
    signing = Server.lifts.sign_off(a1, lift, shown_on(office, a1), "No spare")
    is_worse = each(false, true)
    if is_worse {
      measure(dee, c1, "2027-01-01", 13.5)
    } else {
      measure(dee, c2, "2027-01-01", 19.0)
    }

    expect office.post_call(signing).contains("C-1 is worn out.") == is_worse
    expect (dee.send(Server.lifts.under_way(a1)) is none) == not is_worse
  })
}

type Rival = takes_off | finds_worn | strikes_out | signs_off | calls_off

test "a deckhand's sign-off is accepted only if it comes before a change that would stop it" {
  play(() => {
    (office, dee, bo) = crew_at_new_year()
    a1 = add_mooring(office, "A1", "2027-01-01")
    c1 = wearing(office, a1, "C-1", 17.0)
    (lift, rival, part) = (bo.send(Server.lifts.raise(a1)), each(Rival.all), seen(bo, c1))
    (signing, reading) =
      (Server.lifts.sign_off(a1, lift, [], ""), bo.send(Server.part_record.one(c1)).readings[1].id)
    sheet = [SheetLine { part_id: c1, thickness: 13.5 }]
    simulate(only: [], () => {
      replies = tasks.map_index(2, i => match (i, rival) {
        (0, _) => dee.post_call(signing)
        (_, :takes_off) => bo.post_call(Server.fitting.put_ashore(part, :keep))
        (_, :finds_worn) => bo.post_call(Server.readings.record(date("2027-01-01"), sheet))
        (_, :strikes_out) => office.post_call(Server.readings.strike(c1, reading))
        (_, :signs_off) => bo.post_call(signing)
        (_, :calls_off) => bo.post_call(Server.lifts.call_off(a1, lift))
      })

      // Whoever came first is just after the raising in the logbook.
      lines = office.send(Server.logbook.lines(a1, none)).items
      raised_at = lines.find_where(it => it.text.starts_with("raised")) else panic("it was")
      is_dee_first = lines[raised_at - 1].author == "dee"
      expect replies[0].status() == if is_dee_first { 200 } else { 400 }
      expect replies[1].status()
        == if is_dee_first and rival is :signs_off | :calls_off { 400 } else { 200 }
    })
  })
}

test "the screen lists what's outstanding, and a deckhand signs off once it's been seen to"
    with test_tabs {
  play(() => {
    (office, dee, bo) = crew_at_new_year()
    a1 = add_mooring(office, "A1", "2027-01-01")
    wearing(office, a1, "C-1", 15.0)
    c2 = list_part(office, a1, "Tail", "C-2")
    tab = dee.open_tab("/moorings/{a1}")
    tab.click("Raise mooring")
    things: List<Text> = [
      "C-1 won't last until the next lift.",
      "C-2 has no reading from Jan 1, 2027 or later.",
    ]
    expect tab.texts(css(".outstanding li")) == things and not tab.is_visible("Sign off anyway")
    tab.click("Sign off")
    expect tab.screen().contains("It can't be signed off yet. {things.join(" ")}")

    bo.send(Server.fitting.fit_new(opening_on(bo, a1), "C-3", 19.0, :scrap))
    measure(bo, c2, "2027-01-01", 19.0)
    wait(5s)
    expect tab.is_visible("Nothing is outstanding.")
    tab.click("Sign off")
    expect tab.texts(css("h1 .badge")) == ["Can't project yet"]
      and not tab.is_visible("Lift under way")
  })
}

test "what turns up while the harbormaster types a reason stops the sign-off once, and is then listed"
    with test_tabs {
  play(() => {
    (office, dee, bo) = crew_at_new_year()
    a1 = add_mooring(office, "A1", "2027-01-01")
    (c1, c2) = (wearing(office, a1, "C-1", 17.0), wearing(office, a1, "C-2", 17.0))
    _ = dee.send(Server.lifts.raise(a1))
    bo.send(Server.fitting.put_ashore(seen(bo, c1), :keep))
    tab = office.open_tab("/moorings/{a1}")
    tab.click("Sign off anyway")
    tab.type("Reason", "No spare")
    measure(bo, c2, "2027-01-01", 13.5)
    if each(false, true) { wait(5s) }
    expect tab.texts(css("dialog li")) == ["There's a gap at C-1."]
    tab.click("Sign off")
    expect tab.has_text(css("dialog"), "More is outstanding than you were shown")
    expect tab.texts(css("dialog li")) == ["There's a gap at C-1.", "C-2 is worn out."]

    tab.click("Sign off")
    expect tab.count(css("dialog")) == 0 and tab.texts(css("h1 .badge")) == ["Replace parts"]
    expect tab.texts(css(".log p"))[0]
      == "hal signed off the lift of A1, with 2 things outstanding, giving the reason “No spare”."
  })
}

test "a reason of 501 characters is refused by the page and by the server, and one of 500 is saved"
    with test_tabs {
  play(() => {
    (office, dee, _) = crew_at_new_year()
    a1 = add_mooring(office, "A1", "2028-01-01")
    _ = list_part(office, a1, "Riser", "C-1")
    (lift, letter) = (dee.send(Server.lifts.raise(a1)), each("x", "ø"))
    refusal = "Keep the reason to 500 characters."
    tab = office.open_tab("/moorings/{a1}")
    tab.click("Sign off anyway")
    tab.type("Reason", letter.repeat(501))
    tab.click("Sign off")
    expect tab.is_visible(refusal)

    body = "\{\"mooring_id\": \"{a1}\", \"lift_id\": \"{lift}\", \"shown\": [], \"reason\": \"{letter.repeat(501)}\"}"
    expect office.post("/_calls/lifts/sign_off", body).contains(refusal)
    expect condition_of(dee, a1) == "On deck"

    tab.type("Reason", letter.repeat(500))
    tab.click("Sign off")
    expect tab.is_visible("Reason: {letter.repeat(500)}")
    expect dee.send(Server.lifts.under_way(a1)) is none
  })
}
