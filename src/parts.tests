import test_tabs { BrowserTab, css }
import server/scenarios { wait }
import ./account { joined }
import ./fitting
import ./main { play }
import ./moorings
import ./part_record
import ./positions { Listing }
import ./test_harbor { add_mooring, chain, harbormaster, list_part, opening_on, seen, stock }
import ./test_moorings { wearing }

with scenarios

fn fill_in(tab: BrowserTab, position: Str, tag: Str, kind: Str, size: Str, discard: Str) {
  tab.type("Position", position)
  tab.type("Tag", tag)
  tab.type("Kind", kind)
  tab.type("Thickness when new (mm)", size)
  tab.type("Discard below (mm)", discard)
  tab.click("Add part")
}

test "the harbormaster lists a mooring's parts from the buoy down, and corrects one"
    with test_tabs {
  play(() => {
    office = harbormaster()
    tab = office.open_tab("/moorings/{add_mooring(office, "A1", "2027-06-01")}")
    tab.click("List parts")
    fill_in(tab, "Top shackle", "S-1", "Shackle", "22", "17.5")
    fill_in(tab, "Riser", "C-1", "Chain", "19", "12")
    tab.click("Done")
    tab.click("More for Riser")
    tab.click("Edit part")
    tab.type("Discard below (mm)", "14")
    tab.click("Save")
    expect tab.texts(css(".position h3")) == ["Top shackle", "Riser"]
    expect tab.texts(css(".log p"))[..2] == [
      "hal changed C-1 from 19 mm chain (discard at 12.0 mm) to 19 mm chain (discard at 14.0 mm).",
      "hal put C-1, 19 mm chain (discard at 12.0 mm), in A1 (Riser).",
    ]
  })
}

test "a tag that's taken, or thicknesses that make no sense, are explained" with test_tabs {
  play(() => {
    office = harbormaster()
    a1 = add_mooring(office, "A1", "2027-06-01")
    _ = list_part(office, a1, "Riser", "C-1")
    tab = office.open_tab("/moorings/{a1}")
    tab.click("List parts")
    fill_in(tab, "Ground chain", "c-1", "Chain", "19", "14")
    expect tab.has_text(css("dialog"), "There's already a part tagged C-1, in A1 (Riser).")
    fill_in(tab, "Ground chain", "C-2", "Chain", "19", "19")
    expect tab.has_text(css("dialog"), "has to be less than the thickness when new")
    fill_in(tab, "Ground chain", "C-2", "Chain", "19", "0")
    expect tab.has_text(css("dialog"), "Enter a thickness from 0.1 to 200 mm.")
    expect office.send(Server.moorings.one(a1)).positions.size == 1
  })
}

test "a deckhand can't list a part or change its discard thickness" with test_tabs {
  play(() => {
    (office, ann) = (harbormaster(), joined("ann"))
    a1 = add_mooring(office, "A1", "2027-06-01")
    id = list_part(office, a1, "Riser", "C-1")
    expect not ann.open_tab("/moorings/{a1}").is_visible("List parts")

    listed = PartDetails { tag: "C-1", spec: chain }
    lowered = PartDetails { tag: "C-2", spec: Spec { ..chain, discard: 1.0 } }
    expect ann.send(Server.parts.update(seen(ann, id), Edit.of(listed, lowered))) fails e
      and e.kind is :forbidden
    expect ann.send(Server.positions.list_part(a1, Listing { name: "Tail", part: lowered })) fails e
      and e.message == "Only the harbormaster can list a mooring's parts."
  })
}

test "a higher discard thickness marks the part, and holds for the one that replaces it" {
  play(() => {
    (office, ann) = (harbormaster(), joined("ann"))
    a1 = add_mooring(office, "A1", "2027-06-01")
    id = wearing(office, a1, "C-1", 17.0)
    listed = PartDetails { tag: "C-1", spec: chain }
    stricter = PartDetails { ..listed, spec: Spec { ..chain, discard: 16.8 } }
    _ = office.send(Server.parts.update(seen(office, id), Edit.of(listed, stricter)))
    expect ann.send(Server.moorings.one(a1)).positions[0].verdict == :wont_last

    ann.send(Server.fitting.fit_new(opening_on(ann, a1), "C-2", 19.0, :scrap))
    expect ann.send(Server.moorings.one(a1)).positions[0].part?.details.spec == stricter.spec
  })
}

test "editing a spare doesn't lower the bar on a mooring that it was fitted to meanwhile"
    with test_tabs {
  play(() => {
    (office, ann) = (harbormaster(), joined("ann"))
    (a1, spare) = (add_mooring(office, "A1", "2027-06-01"), stock(office, "C-2"))
    _ = list_part(office, a1, "Riser", "C-1")
    tab = office.open_tab("/parts/{spare}")
    tab.click("More")
    tab.click("Edit part")
    tab.type("Discard below (mm)", "10")
    ann.send(Server.fitting.fit(seen(ann, spare), opening_on(ann, a1), :scrap))
    wait(5s)
    tab.click("Save")
    expect opening_on(ann, a1).value.spec == chain
    expect tab.has_text(css("dialog"), "ann has already moved C-2 from the store to A1 (Riser)")
  })
}

// Where a deckhand takes a part while the harbormaster's edit of it is on its way.
type Detour = nowhere | into_position | as_extra | to_store

test "an edit only changes the position where the harbormaster saw the part" with test_tabs {
  play(() => {
    (office, ann) = (harbormaster(), joined("ann"))
    (a1, b2) = (add_mooring(office, "A1", "2027-06-01"), add_mooring(office, "B2", "2027-06-01"))
    (fitted, spare) = (list_part(office, a1, "Riser", "C-1"), stock(office, "C-2"))
    _ = list_part(office, b2, "Riser", "C-3")
    (is_fitted, detour) = (each(true, false), each(Detour.all))
    id = if is_fitted { fitted } else { spare }
    tab = office.open_tab(if is_fitted { "/moorings/{a1}" } else { "/parts/{id}" })
    tab.click(if is_fitted { "More for Riser" } else { "More" })
    tab.click("Edit part")
    tab.type("Discard below (mm)", "10")
    tab.set_network(:late_request(2s))
    tab.click("Save")
    match detour {
      :nowhere => {}
      :into_position => ann.send(Server.fitting.fit(seen(ann, id), opening_on(ann, b2), :scrap))
      :as_extra => ann.send(Server.fitting.fit_as_extra(seen(ann, id), b2))
      :to_store => ann.send(Server.fitting.put_ashore(seen(ann, id), :keep))
    }

    wait(10s)
    is_saved = detour is :nowhere or (detour is :to_store and not is_fitted)
    lowered = Spec { ..chain, discard: 10.0 }
    expect ann.send(Server.moorings.one(b2)).positions.all(it => it.opening.spec == chain)
    expect opening_on(ann, a1).value.spec == if is_saved and is_fitted { lowered } else { chain }
    expect ann.send(Server.part_record.one(id)).part.details.spec
      == if is_saved { lowered } else { chain }
  })
}
