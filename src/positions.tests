import test_tabs { css }
import server/scenarios { TestClient, becomes_true }
import ./account { joined }
import ./fitting
import ./inventory
import ./main { play }
import ./moorings
import ./test_harbor { add_mooring, harbormaster, list_part, opening_on, seen, tags_on }

with scenarios

fn position_ids(crew: TestClient, mooring_id: Str) -> List<Text> {
  crew.send(Server.moorings.one(mooring_id)).positions.map(it => it.id)
}

test "a deckhand puts a mooring's parts in order" with test_tabs {
  play(() => {
    office = harbormaster()
    a1 = add_mooring(office, "A1", "2027-06-01")
    _ = (list_part(office, a1, "Tail", "C-1"), list_part(office, a1, "Riser", "C-2"))
    tab = joined("ann").open_tab("/moorings/{a1}")
    tab.click("Reorder")
    tab.press_in(css("dialog li:first-child button"), "space")
    tab.press("arrowdown")
    tab.press("space")
    tab.click("Save")
    _ = list_part(office, a1, "Ground chain", "C-3")
    expect tags_on(office, a1) == ["C-2", "C-1", "C-3"]
  })
}

test "an order is refused if the list has changed, or it isn't an order of that list" {
  play(() => {
    (office, ann) = (harbormaster(), joined("ann"))
    a1 = add_mooring(office, "A1", "2027-06-01")
    _ = (list_part(office, a1, "Tail", "C-1"), list_part(office, a1, "Riser", "C-2"))
    ids = position_ids(ann, a1)
    expect ann.send(Server.positions.reorder(a1, Seen.of(ids), [ids[0], ids[0]])) fails e
      and e.kind is :invalid
    _ = list_part(office, a1, "Ground chain", "C-3")
    expect ann.send(Server.positions.reorder(a1, Seen.of(ids), ids.reversed())) fails e
      and e.code == "changed_elsewhere"
  })
}

test "the harbormaster renames one position, and removes another once it's empty" with test_tabs {
  play(() => {
    office = harbormaster()
    a1 = add_mooring(office, "A1", "2027-06-01")
    (c1, _) = (list_part(office, a1, "Riser", "C-1"), list_part(office, a1, "Tail", "C-2"))
    expect office.send(Server.positions.remove(opening_on(office, a1))) fails e
      and e.message == "Take C-1 off first."

    office.send(Server.fitting.put_ashore(seen(office, c1), :keep))
    tab = office.open_tab("/moorings/{a1}")
    tab.click("More for Tail")
    tab.click("Rename position")
    tab.type("Position", "Main chain")
    tab.click("Save")
    tab.click("More for Riser")
    tab.click("Remove position")
    tab.click("Remove it")
    expect tab.texts(css(".position h3")) == ["Main chain"]
    expect tab.texts(css("h1 .badge")) == ["Can't project yet"]
  })
}

test "removing a mooring sends its parts to the store, and tells whoever has it open"
    with test_tabs {
  play(() => {
    office = harbormaster()
    a1 = add_mooring(office, "A1", "2027-06-01")
    _ = (list_part(office, a1, "Riser", "C-1"), list_part(office, a1, "Tail", "C-2"))
    (desk, deck) = (office.open_tab("/moorings/{a1}"), joined("ann").open_tab("/moorings/{a1}"))
    desk.click("Edit or set lift")
    desk.click("Remove mooring")
    desk.click("Remove it")
    expect desk.is_visible("No moorings yet")
    expect office.send(Server.inventory.list()).map(it => it.place)
      == ["In the store", "In the store"]
    expect becomes_true(
      10s,
      () => deck.has_text(css("body"), "That mooring isn't in the harbor's list."),
    )
  })
}

test "a deckhand can't hide a gap, or change or remove a mooring" with test_tabs {
  play(() => {
    (office, ann) = (harbormaster(), joined("ann"))
    a1 = add_mooring(office, "A1", "2027-06-01")
    ann.send(Server.fitting.put_ashore(seen(ann, list_part(office, a1, "Riser", "C-1")), :keep))
    tab = ann.open_tab("/moorings/{a1}")
    expect not tab.is_visible("More for Riser") and not tab.is_visible("Edit or set lift")

    mooring = ann.send(Server.moorings.one(a1))
    unchanged = Edit.of(mooring.details, mooring.details)
    expect ann.send(Server.positions.remove(opening_on(ann, a1))) fails e and e.kind is :forbidden
    expect ann.send(
      Server.positions.rename(mooring.positions[0].id, Edit.of("Riser", "Top"))
    ) fails e and e.kind is :forbidden
    expect ann.send(Server.moorings.update(a1, unchanged)) fails e and e.kind is :forbidden
    expect ann.send(Server.moorings.remove(a1, Seen.of([mooring.positions[0].opening]))) fails e
      and e.kind is :forbidden
  })
}
