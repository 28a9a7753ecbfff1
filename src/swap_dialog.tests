// Swapping two parts through the page. Today is January 1, 2027.
import test_tabs { BrowserTab, css }
import server/scenarios { TestClient, kill, start, wait }
import ./fitting
import ./main { play }
import ./moorings
import ./test_harbor {
  condition_of, crew_at_new_year, date, list_part, measure, opening_on, places, readings_of, seen,
  stock, tags_on,
}
import ./test_moorings { two_risers }
import ./work

with scenarios, test_tabs

// Opens the dialog from the part's screen, and chooses a mooring's riser.
fn moving_to_riser(crew: TestClient, part_id: Str, mooring: Str) -> BrowserTab {
  tab = crew.open_tab("/parts/{part_id}")
  choose_riser(tab, mooring)
  tab
}

fn choose_riser(tab: BrowserTab, mooring: Str) {
  tab.click("Move to a mooring")
  tab.type("To mooring", mooring)
  tab.press("enter")
  tab.click("Riser")
}

fn answers(tab: BrowserTab) -> List<Text> { tab.texts(css("dialog fieldset label")) }

fn preview(tab: BrowserTab) -> List<Text> { tab.texts(css(".swap p")) }

test "a swap from either end makes both moorings sound, is in all four histories, and outlasts a restart" {
  play(() => {
    (office, dee, bo) = crew_at_new_year()
    (a1, b2, c1, c2) = two_risers(office)
    expect condition_of(dee, a1) == "Replace parts"
    is_dee = each(true, false)
    tab = if is_dee { moving_to_riser(dee, c1, "B2") } else { moving_to_riser(bo, c2, "A1") }
    expect answers(tab) == ["Scrap it", "Keep it in the store", "Swap them"]
    expect tab.is_checked("Scrap it") and preview(tab).is_empty()
    tab.click("Swap them")
    expect preview(tab)
      == if is_dee {
        ["C-2 will go to A1 (Riser).", "C-1 in B2 (Riser): Sound", "C-2 in A1 (Riser): Sound"]
      } else {
        ["C-1 will go to B2 (Riser).", "C-2 in A1 (Riser): Sound", "C-1 in B2 (Riser): Sound"]
      }

    tab.click("Move it")
    expect tab.count(css("dialog")) == 0
    if each(false, true) {
      kill()
      start([])
    }

    expect places(dee) == "B2 (Riser), A1 (Riser)" and dee.send(Server.work.list()).is_empty()
    expect (condition_of(dee, a1), condition_of(dee, b2)) == ("Sound", "Sound")
    expect readings_of(dee, c1) == ["2025-01-01 18.0", "2026-01-01 16.5"]
    expect readings_of(dee, c2) == ["2025-01-01 19.0", "2026-01-01 18.5"]
    for address in ["/parts/{c1}", "/parts/{c2}", "/moorings/{a1}", "/moorings/{b2}"] {
      tab.visit(address)
      expect tab.texts(css(".log p"))[0]
        == if is_dee {
          "dee swapped C-1 from A1 (Riser) with C-2 from B2 (Riser)."
        } else {
          "bo swapped C-2 from B2 (Riser) with C-1 from A1 (Riser)."
        }
    }
  })
}

test "swapping back shows that a part won't last, and still fits it" {
  play(() => {
    (office, _, bo) = crew_at_new_year()
    (a1, _, _, c2) = two_risers(office)
    tab = moving_to_riser(bo, c2, "A1")
    tab.click("Swap them")
    tab.click("Move it")

    choose_riser(tab, "B2")
    expect tab.is_checked("Scrap it") and preview(tab).is_empty()
    tab.click("Swap them")
    expect preview(tab) == [
      "C-1 will go to A1 (Riser).",
      "C-2 in B2 (Riser): Sound",
      "C-1 in A1 (Riser): Replace: won't last",
    ]
    tab.click("Move it")
    expect tags_on(bo, a1) == ["C-1"] and condition_of(bo, a1) == "Replace parts"
    expect bo.send(Server.moorings.one(a1)).positions[0].part?.good_until == date("2027-09-01")
  })
}

test "two parts of one mooring are swapped from its screen" {
  play(() => {
    (office, dee, _) = crew_at_new_year()
    (a1, _, _, _) = two_risers(office)
    _ = list_part(office, a1, "Tail", "C-3")
    tab = dee.open_tab("/moorings/{a1}")
    tab.click("More for Riser")
    tab.click(css("[role=menuitem]", text: "Move to a mooring"))
    tab.type("To mooring", "A1")
    tab.press("enter")
    tab.click("Tail")
    tab.click("Swap them")
    expect preview(tab)[0] == "C-3 will go to A1 (Riser)."
    tab.click("Move it")
    expect tab.texts(css(".position .name :is(h3, a)")) == ["Riser", "C-3", "Tail", "C-1"]
  })
}

test "there's no swap for a spare or a new part" {
  play(() => {
    (office, dee, _) = crew_at_new_year()
    (_, b2, _, _) = two_risers(office)
    tab = moving_to_riser(dee, stock(office, "C-3"), "B2")
    expect answers(tab) == ["Scrap it", "Keep it in the store"]

    tab.click("Cancel")
    tab.visit("/moorings/{b2}")
    tab.click("Replace Riser")
    expect answers(tab) == ["Scrap it", "Keep it in the store"]
    tab.click("From the store (1)")
    tab.click("C-3")
    expect answers(tab) == ["Scrap it", "Keep it in the store"]
  })
}

test "there's no swap for a gap or an extra, and a move with the answer that it starts with scraps" {
  play(() => {
    (office, dee, _) = crew_at_new_year()
    (a1, b2, c1, _) = two_risers(office)
    dee.send(Server.fitting.put_ashore(seen(dee, list_part(office, b2, "Tail", "C-3")), :keep))
    tab = moving_to_riser(dee, c1, "B2")
    if each(false, true) {
      tab.click("Swap them")
      tab.click(each("Tail", "As an extra part"))
      expect answers(tab).is_empty() and preview(tab).is_empty()
      tab.click("Riser")
    }

    expect tab.is_checked("Scrap it") and preview(tab).is_empty()
    tab.click("Move it")
    expect places(dee) == "B2 (Riser), Scrapped, In the store" and tags_on(dee, a1) == ["gap"]
  })
}

test "the preview follows the chosen position and new readings, and goes if the answer is changed" {
  play(() => {
    (office, dee, bo) = crew_at_new_year()
    (_, b2, c1, _) = two_risers(office)
    c3 = list_part(office, b2, "Tail", "C-3")
    tab = moving_to_riser(dee, c1, "B2")
    tab.click("Swap them")
    tab.click("Tail")
    expect preview(tab).last() == "C-3 in A1 (Riser): Can't project yet"

    measure(bo, c3, "2027-01-01", 13.9)
    wait(5s)
    expect preview(tab)
      == ["They can't be swapped. C-3 is below its discard thickness, so it can't be fitted."]

    tab.click("Keep it in the store")
    expect preview(tab).is_empty()
    tab.click("Move it")
    expect places(dee) == "B2 (Tail), B2 (Riser), In the store"
  })
}

test "a swap is refused, naming who got there first, if either part has moved since it was chosen" {
  play(() => {
    (office, dee, bo) = crew_at_new_year()
    (a1, b2, c1, _) = two_risers(office)
    tab = moving_to_riser(dee, c1, "B2")
    tab.click("Swap them")
    is_other = each(true, false)
    bo.send(
      Server.fitting.fit_new(opening_on(bo, if is_other { b2 } else { a1 }), "C-4", 19.0, :scrap)
    )
    if each(false, true) { wait(5s) }

    moved = if is_other { "C-2 from B2" } else { "C-1 from A1" }
    for _ in 0..2 {
      tab.click("Move it")
      expect tab.texts(css("dialog .form-error"))
        == ["bo has already moved {moved} (Riser) to the scrap heap, so nothing was saved."]
      expect tags_on(dee, a1) + tags_on(dee, b2)
        == if is_other { ["C-1", "C-4"] } else { ["C-4", "C-2"] }
    }
  })
}

test "a swap whose reply is lost isn't undone by being sent again" {
  play(() => {
    (office, dee, _) = crew_at_new_year()
    (_, _, c1, _) = two_risers(office)
    tab = moving_to_riser(dee, c1, "B2")
    tab.click("Swap them")
    tab.set_network(:lost_reply(1))
    tab.click("Move it")
    wait(1m)
    expect tab.count(css("dialog")) == 0 and places(dee) == "B2 (Riser), A1 (Riser)"
  })
}
