// Replacing and moving parts through the page.
import test_tabs { BrowserTab, css }
import server/scenarios { becomes_true, wait }
import ../share/gear { Spec }
import ./account { joined }
import ./main { play }
import ./test_harbor { add_mooring, chain, harbormaster, list_part, measure, stock, tags_on }
import ./moorings
import ./inventory

with scenarios, test_tabs

fn choose_spare(tab: BrowserTab, tag: Str) {
  tab.click("Replace Riser")
  tab.click(css("[role=tab][aria-selected=false]"))
  tab.click(tag)
}

test "a deckhand replaces a worn part with a new one, which starts with its own reading" {
  play(() => {
    (office, ann) = (harbormaster(), joined("ann"))
    a1 = add_mooring(office, "A1", "2027-06-01")
    measure(ann, list_part(office, a1, "Riser", "C-1"), "2027-01-01", 13.0)
    tab = ann.open_tab("/moorings/{a1}")
    tab.click("Replace Riser")
    tab.type("Tag", "C-2")
    tab.type("Thickness today (mm)", "19.2")
    tab.click("Fit it")
    expect tab.texts(css(".position .badge")) == ["Can't project yet"]
    expect tab.texts(css(".log p"))[..2] == [
      "ann put C-2, 19 mm chain (discard at 14.0 mm), in A1 (Riser).",
      "ann moved C-1 from A1 (Riser) to the scrap heap.",
    ]

    fitted = ann.send(Server.moorings.one(a1)).positions[0].part else panic("it was fitted")
    expect fitted.inspections.map(it => "{it.day} {it.thickness}") == ["2027-03-01 19.2"]
  })
}

test "the store offers just the spares that suit, and says which wouldn't last" {
  play(() => {
    office = harbormaster()
    a1 = add_mooring(office, "A1", "2028-06-01")
    _ = (list_part(office, a1, "Riser", "C-1"), stock(office, "Unused"))
    _ = stock(office, "Light", Spec { ..chain, discard: 10.0 })
    measure(office, stock(office, "Worn"), "2027-01-01", 13.0)
    wearing = stock(office, "Wearing")
    measure(office, wearing, "2026-01-01", 18.0)
    measure(office, wearing, "2027-01-01", 16.0)

    tab = joined("ann").open_tab("/moorings/{a1}")
    choose_spare(tab, "Unused")
    expect tab.texts(css(".choices strong")) == ["Unused", "Wearing"]
    expect tab.texts(css(".choices .badge")) == ["Can't project yet", "Replace: won't last"]
    tab.click("Keep it in the store")
    tab.click("Fit it")
    expect tags_on(office, a1) == ["Unused"]
    expect tab.is_visible("ann moved C-1 from A1 (Riser) to the store.")
  })
}

test "of two deckhands who pick the same spare, the second is told who has it" {
  play(() => {
    office = harbormaster()
    (a1, b2) = (add_mooring(office, "A1", "2027-06-01"), add_mooring(office, "B2", "2027-06-01"))
    _ = (
      list_part(office, a1, "Riser", "C-1"),
      list_part(office, b2, "Riser", "C-2"),
      stock(office, "C-3"),
    )
    (ann, bo) = (joined("ann").open_tab("/moorings/{a1}"), joined("bo").open_tab("/moorings/{b2}"))
    choose_spare(ann, "C-3")
    choose_spare(bo, "C-3")

    // Bo presses first, on a slow connection, and Ann's request overtakes his.
    bo.set_network(:late_request(2s))
    bo.click("Fit it")
    ann.click("Fit it")
    refusal = "ann has already moved C-3 from the store to A1 (Riser), so nothing was saved."
    expect becomes_true(10s, () => bo.has_text(css("body"), refusal))
    expect tags_on(office, a1) == ["C-3"] and tags_on(office, b2) == ["C-2"]
  })
}

test "a dialog that's open while someone else replaces the part doesn't scrap theirs" {
  play(() => {
    office = harbormaster()
    a1 = add_mooring(office, "A1", "2027-06-01")
    _ = (list_part(office, a1, "Riser", "C-1"), stock(office, "C-2"), stock(office, "C-3"))
    (ann, bo) = (joined("ann").open_tab("/moorings/{a1}"), joined("bo").open_tab("/moorings/{a1}"))
    choose_spare(bo, "C-3")
    choose_spare(ann, "C-2")
    ann.click("Fit it")
    wait(5s)
    for _ in 0..2 {
      bo.click("Fit it")
      expect bo.has_text(css("body"), "ann has already moved C-2")
        and tags_on(office, a1) == ["C-2"]
    }
  })
}

test "a deckhand moves a part to another mooring, and takes one off" {
  play(() => {
    office = harbormaster()
    (a1, b2) = (add_mooring(office, "A1", "2027-06-01"), add_mooring(office, "B2", "2027-06-01"))
    _ = (list_part(office, a1, "Riser", "C-1"), list_part(office, a1, "Tail", "C-2"))
    _ = list_part(office, b2, "Top chain", "C-3")
    _ = list_part(office, b2, "Ground chain", "C-4", Spec { ..chain, discard: 15.0 })
    tab = joined("ann").open_tab("/moorings/{a1}")
    tab.click("More for Riser")
    tab.click("Move to a mooring")
    tab.type("To mooring", "b")
    tab.press("enter")
    expect tab.texts(css(".choices strong")) == ["Top chain", "As an extra part"]
    is_extra = each(false, true)
    tab.click(if is_extra { "As an extra part" } else { "Top chain" })
    tab.click("Move it")
    expect tags_on(office, b2).join(" ") == if is_extra { "C-3 C-4 C-1" } else { "C-1 C-4" }

    tab.click("More for Tail")
    tab.click("Take off and keep")
    tab.click("Put it in the store")
    expect tab.texts(css(".position .badge")) == ["Missing", "Missing"]
  })
}

test "a spare is fitted from its own screen, which gives its verdict on each mooring" {
  play(() => {
    office = harbormaster()
    (_, later) =
      (add_mooring(office, "Soon", "2027-06-01"), add_mooring(office, "Later", "2028-06-01"))
    _ = list_part(office, later, "Riser", "C-1")
    spare = stock(office, "C-2")
    measure(office, spare, "2026-01-01", 18.0)
    measure(office, spare, "2027-01-01", 16.0)
    tab = joined("ann").open_tab("/parts/{spare}")
    tab.click("Move to a mooring")
    for (name, verdict) in [("Soon", "Sound"), ("Later", "Replace: won't last")] {
      tab.type("To mooring", name)
      tab.press("enter")
      expect tab.texts(css("dialog .badge")) == [verdict]
    }

    tab.click("Move it")
    expect tab.is_visible("Choose where it goes.")
    tab.click("Riser")
    tab.click("Keep it in the store")
    tab.click("Move it")
    expect tab.has_text(css("main hgroup"), "Riser on mooring Later")
    expect office.send(Server.inventory.list()).map(it => it.place)
      == ["In the store", "Later (Riser)"]
  })
}

test "an extra on a mooring that has no positions is only offered to a harbormaster" {
  play(() => {
    (office, is_deckhand) = (harbormaster(), each(true, false))
    (_, spare) = (add_mooring(office, "A1", "2027-06-01"), stock(office, "C-1"))
    crew = if is_deckhand { joined("ann") } else { copy office }
    tab = crew.open_tab("/parts/{spare}")
    tab.click("Move to a mooring")
    tab.type("To mooring", "A1")
    tab.press("enter")
    expect tab.is_visible("As an extra part") != is_deckhand
    expect tab.is_visible("The harbormaster has to list this mooring's parts first.") == is_deckhand
  })
}
