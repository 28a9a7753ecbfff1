// A sheet keeps its figures, whatever someone else does to its parts or its mooring.
import calls { Edit, Seen }
import test_tabs { css }
import server/scenarios { kill, start, wait }
import ./account { joined }
import ./fitting
import ./inventory
import ./main { play }
import ./moorings
import ./positions
import ./test_harbor {
  add_mooring, crew_at_new_year, harbormaster, list_part, mooring, opening_on, readings_of,
  remove_mooring, seen, stock,
}
import ./test_moorings { sound_riser }
import ./work

with scenarios, test_tabs

const not_listed = "That mooring isn't in the harbor's list."

// What someone else does to the top part of the mooring.
type Upset = new_part | spare | taken_off | moved_away | moved_down | reordered | position_removed

test "each figure is saved under its own part, whatever is done to the mooring meanwhile" {
  play(() => {
    office = harbormaster()
    (a1, b2) = (add_mooring(office, "A1", "2028-03-01"), add_mooring(office, "B2", "2028-03-01"))
    (c1, c2) = (list_part(office, a1, "Riser", "C-1"), list_part(office, a1, "Tail", "C-2"))
    (c3, is_typed) = (stock(office, "C-3"), each(true, false))
    tab = joined("ann").open_tab("/moorings/{a1}/inspect")
    if is_typed { tab.type("Thickness of C-1", "15") }

    (part, riser, upset) = (seen(office, c1), opening_on(office, a1), each(Upset.all))
    order = office.send(Server.moorings.one(a1)).positions.map(it => it.id)
    match upset {
      :new_part => office.send(Server.fitting.fit_new(riser, "C-4", 19.0, :keep))
      :spare => office.send(Server.fitting.fit(seen(office, c3), riser, :keep))
      :taken_off | :position_removed => office.send(Server.fitting.put_ashore(part, :keep))
      :moved_away => office.send(Server.fitting.fit_as_extra(part, b2))
      :moved_down => office.send(Server.fitting.fit_as_extra(part, a1))
      :reordered => office.send(Server.positions.reorder(a1, Seen.of(order), order.reversed()))
    }

    wait(5s)
    if upset is :position_removed { office.send(Server.positions.remove(opening_on(office, a1))) }
    tab.type("Thickness of C-2", "17")
    wait(5s)
    expect tab.is_visible("Thickness of C-1") == (is_typed or upset is :moved_down | :reordered)
    tab.click("Save readings")
    expect readings_of(office, c1) == if is_typed { ["2027-03-01 15.0"] } else { [] }
    expect readings_of(office, c2) == ["2027-03-01 17.0"] and readings_of(office, c3).is_empty()
  })
}

test "a figure is still saved if someone replaces its part before the sheet is sent" {
  play(() => {
    (office, bo) = (harbormaster(), joined("bo"))
    a1 = add_mooring(office, "A1", "2028-03-01")
    (c1, _) = (list_part(office, a1, "Riser", "C-1"), list_part(office, a1, "Tail", "C-2"))
    tab = joined("ann").open_tab("/moorings/{a1}/inspect")
    tab.type("Thickness of C-1", "13.5")
    bo.send(Server.fitting.fit_new(opening_on(bo, a1), "C-3", 19.0, :keep))
    wait(5s)
    tab.type("Thickness of C-2", "17")
    tab.click("Save readings")
    expect bo.send(Server.fitting.fit_as_extra(seen(bo, c1), a1)) fails e
      and e.message == "C-1 is below its discard thickness, so it can't be fitted."
  })
}

test "the figure that condemned a part is saved, though the part is scrapped meanwhile" {
  play(() => {
    (office, bo) = (harbormaster(), joined("bo"))
    a1 = add_mooring(office, "A1", "2028-03-01")
    (c1, c2) = (list_part(office, a1, "Riser", "C-1"), list_part(office, a1, "Tail", "C-2"))
    tab = joined("ann").open_tab("/moorings/{a1}/inspect")
    tab.type("Thickness of C-1", "13.5")
    tab.type("Thickness of C-2", "17")
    bo.send(Server.fitting.fit_new(opening_on(bo, a1), "C-3", 19.0, :scrap))
    wait(5s)
    tab.click("Save readings")
    expect readings_of(office, c1) == ["2027-03-01 13.5"]
    expect readings_of(office, c2) == ["2027-03-01 17.0"]

    office.send(Server.fitting.put_ashore(seen(office, c1), :keep))
    expect bo.send(Server.inventory.list())[0].verdict == :worn_out
    expect bo.send(Server.fitting.fit(seen(bo, c1), opening_on(bo, a1), :keep)) fails e
      and e.message == "C-1 is below its discard thickness, so it can't be fitted."
  })
}

test "a part that's swapped away keeps its figure, and the one that takes its place gets a row" {
  play(() => {
    (office, dee, bo) = crew_at_new_year()
    (a1, c1) = sound_riser(office)
    c2 = list_part(office, add_mooring(office, "B2", "2028-01-01"), "Riser", "C-2")
    tab = dee.open_tab("/moorings/{a1}/inspect")
    tab.type("Thickness of C-1", "13.5")
    bo.send(Server.fitting.swap(seen(bo, c1), seen(bo, c2)))
    wait(5s)

    expect (tab.value("Thickness of C-1"), tab.value("Thickness of C-2")) == ("13.5", "")
    expect tab.texts(css(".sheet li:has([aria-label='Thickness of C-1']) output > *"))
      == ["Taken off"]
    expect tab.count(css("output > *")) == 1
    tab.click("Save readings")
    expect readings_of(dee, c1, by: "dee") == ["2027-01-01 13.5"]
      and readings_of(dee, c2).is_empty()
    tab.visit("/parts/{c1}")
    expect tab.texts(css("tbody td"))[..4] == ["Jan 1, 2027", "13.5 mm", "B2 (Riser)", "dee"]
  })
}

test "the figures on a removed mooring's sheet are still saved, so its worn chain isn't offered" {
  play(() => {
    (office, dee, _) = crew_at_new_year()
    (a1, c1) = sound_riser(office)
    c2 = list_part(office, a1, "Tail", "C-2")
    c3 = list_part(office, add_mooring(office, "B2", "2028-01-01"), "Riser", "C-3")
    office.send(Server.fitting.put_ashore(seen(office, c3), :scrap))
    tab = dee.open_tab("/moorings/{a1}/inspect")
    tab.type("Thickness of C-1", "13.5")
    tab.type("Thickness of C-2", "18")
    remove_mooring(office, a1)
    wait(5s)
    if each(false, true) { tab.reload() }

    expect not tab.is_visible(not_listed) and tab.has_text(css("main"), "A1 has been removed.")
    expect (tab.value("Thickness of C-1"), tab.value("Thickness of C-2")) == ("13.5", "18")
    tab.click("Save readings")
    expect tab.address() == "/"
    expect readings_of(dee, c1, by: "dee") == ["2027-01-01 13.5"]
    expect readings_of(dee, c2, by: "dee") == ["2027-01-01 18.0"]
    expect dee.send(Server.inventory.list())[0].verdict == :worn_out
    expect dee.send(Server.work.list())[0].jobs.map(it => it.spare?.tag) == [some("C-2")]
  })
}

test "a removed mooring's sheet has its last name after a restart, and can be canceled" {
  play(() => {
    (office, dee, _) = crew_at_new_year()
    (a1, c1) = sound_riser(office)
    tab = dee.open_tab("/moorings/{a1}/inspect")
    tab.type("Thickness of C-1", "13.5")
    renamed = Edit.of(mooring("A1", "2028-01-01"), mooring("North 1", "2028-01-01"))
    _ = office.send(Server.moorings.update(a1, renamed))
    remove_mooring(office, a1)
    kill()
    start([])
    tab.reload()

    expect tab.texts(css("h1")) == ["Inspect North 1"]
    expect tab.has_text(css("main"), "North 1 has been removed.")
    expect tab.value("Thickness of C-1") == "13.5"
    tab.click("Cancel")
    expect tab.address() == "/" and readings_of(dee, c1, by: "dee").is_empty()
  })
}

test "a sheet with no figure gives way when its mooring is removed" {
  play(() => {
    (office, dee, _) = crew_at_new_year()
    (a1, _) = sound_riser(office)
    tab = dee.open_tab("/moorings/{a1}/inspect")
    if each(false, true) { tab.type("Day of the inspection", "2026-12-30") }
    remove_mooring(office, a1)
    wait(5s)
    if each(false, true) { tab.reload() }
    expect tab.is_visible(not_listed) and not tab.is_visible("Save readings")
    tab.visit("/moorings/never-listed/inspect")
    expect tab.is_visible(not_listed)
  })
}

test "the only figure can be retyped after its mooring is removed, and is still checked" {
  play(() => {
    (office, dee, _) = crew_at_new_year()
    (a1, c1) = sound_riser(office)
    _ = list_part(office, a1, "Tail", "C-2")
    tab = dee.open_tab("/moorings/{a1}/inspect")
    tab.type("Thickness of C-2", "135")
    remove_mooring(office, a1)
    tab.reload()
    tab.click("Save readings")
    expect tab.texts(css("li .field-error")) == ["C-2 was only 19.0 mm when new. Check the figure."]
    tab.type("Thickness of C-2", "")
    tab.type("Thickness of C-2", "13.5")
    tab.click("Save readings")
    expect dee.send(Server.inventory.list()).map(it => it.verdict) == [none, some(:worn_out)]
    expect readings_of(dee, c1, by: "dee").is_empty()
  })
}
