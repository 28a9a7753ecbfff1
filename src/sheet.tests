// What's saved has to be what the deckhand typed and was shown, whatever happens to an open sheet.
import calls { Seen }
import test_tabs { css }
import server/scenarios { wait }
import ./account { joined }
import ./fitting
import ./inventory
import ./main { play }
import ./moorings
import ./positions
import ./test_harbor {
  add_mooring, change_date, harbormaster, list_part, measure, opening_on, readings_of, seen,
  set_interval, set_lift, stock,
}

with scenarios, test_tabs

// What someone else does to the top part of the mooring.
type Upset = new_part | spare | taken_off | moved_away | moved_down | reordered | position_removed

test "each figure is saved under its own part, whatever is done to the mooring meanwhile" {
  play(() => {
    office = harbormaster()
    (a1, b2) = (add_mooring(office, "A1", "2028-03-01"), add_mooring(office, "B2", "2028-03-01"))
    (c1, c2) = (list_part(office, a1, "Riser", "C-1"), list_part(office, a1, "Tail", "C-2"))
    (c3, is_typed) = (stock(office, "C-3"), each(true, false))
    tab = joined("ann").open_tab("/moorings/{a1}/inspect")
    if is_typed { tab.type("Thickness of C-1", "15") }

    (part, riser, upset) = (seen(office, c1), opening_on(office, a1), each(Upset.all))
    order = office.send(Server.moorings.one(a1)).positions.map(it => it.id)
    match upset {
      :new_part => office.send(Server.fitting.fit_new(riser, "C-4", 19.0, :keep))
      :spare => office.send(Server.fitting.fit(seen(office, c3), riser, :keep))
      :taken_off | :position_removed => office.send(Server.fitting.put_ashore(part, :keep))
      :moved_away => office.send(Server.fitting.fit_as_extra(part, b2))
      :moved_down => office.send(Server.fitting.fit_as_extra(part, a1))
      :reordered => office.send(Server.positions.reorder(a1, Seen.of(order), order.reversed()))
    }

    wait(5s)
    if upset is :position_removed { office.send(Server.positions.remove(opening_on(office, a1))) }
    tab.type("Thickness of C-2", "17")
    wait(5s)
    expect tab.is_visible("Thickness of C-1") == (is_typed or upset is :moved_down | :reordered)
    tab.click("Save readings")
    expect readings_of(office, c1) == if is_typed { ["2027-03-01 15.0"] } else { [] }
    expect readings_of(office, c2) == ["2027-03-01 17.0"] and readings_of(office, c3).is_empty()
  })
}

test "the figure that condemned a part is saved, though the part is scrapped meanwhile" {
  play(() => {
    (office, bo) = (harbormaster(), joined("bo"))
    a1 = add_mooring(office, "A1", "2028-03-01")
    (c1, c2) = (list_part(office, a1, "Riser", "C-1"), list_part(office, a1, "Tail", "C-2"))
    tab = joined("ann").open_tab("/moorings/{a1}/inspect")
    tab.type("Thickness of C-1", "13.5")
    tab.type("Thickness of C-2", "17")
    bo.send(Server.fitting.fit_new(opening_on(bo, a1), "C-3", 19.0, :scrap))
    wait(5s)
    tab.click("Save readings")
    expect readings_of(office, c1) == ["2027-03-01 13.5"]
    expect readings_of(office, c2) == ["2027-03-01 17.0"]

    office.send(Server.fitting.put_ashore(seen(office, c1), :keep))
    expect bo.send(Server.inventory.list())[0].verdict == :worn_out
    expect bo.send(Server.fitting.fit(seen(bo, c1), opening_on(bo, a1), :keep)) fails e
      and e.message == "C-1 is below its discard thickness, so it can't be fitted."
  })
}

type Return = reload | back | new_tab

test "all that's typed on a sheet comes back, however the deckhand returns to it" {
  set_time_limit(2m)
  play(() => {
    (office, ann) = (harbormaster(), joined("ann"))
    a1 = add_mooring(office, "A1", "2028-03-01")
    (c1, c2) = (list_part(office, a1, "Riser", "C-1"), list_part(office, a1, "Tail", "C-2"))
    var tab = ann.open_tab("/moorings/{a1}/inspect")
    day = each("2027-03-01", "2027-02-20")
    tab.type("Thickness of C-1", "15")
    if day != "2027-03-01" { tab.type("Day of the inspection", day) }
    tab.type("Thickness of C-2", "17")
    if each(false, true) { wait(16h) }

    match each(Return.all) {
      :reload => tab.reload()
      :back => {
        tab.click("Parts")
        tab.back()
      }
      :new_tab => {
        tab.close()
        tab = ann.open_tab("/moorings/{a1}/inspect")
      }
    }

    tab.click("Save readings")
    expect readings_of(office, c1) + readings_of(office, c2) == ["{day} 15.0", "{day} 17.0"]
  })
}

test "a sheet for an earlier day comes back after a reload too" {
  play(() => {
    office = harbormaster()
    a1 = add_mooring(office, "A1", "2028-03-01")
    _ = list_part(office, a1, "Riser", "C-1")
    tab = joined("ann").open_tab("/moorings/{a1}/inspect")
    tab.type("Day of the inspection", "2027-02-20")
    tab.type("Thickness of C-1", "15")
    tab.reload()
    expect tab.value("Thickness of C-1") == "15"
    expect tab.value("Day of the inspection") == "2027-02-20"
  })
}

type Night = before_typing | after_typing | after_typing_and_reload | after_choosing_a_day

test "a reading is dated when it was typed, unless another day was chosen" {
  set_time_limit(2m)
  play(() => {
    office = harbormaster()
    a1 = add_mooring(office, "A1", "2028-03-01")
    c1 = list_part(office, a1, "Riser", "C-1")
    wait(14h + 50m)
    (is_sheet, night) = (each(true, false), each(Night.all))
    tab = joined("ann").open_tab(if is_sheet { "/moorings/{a1}/inspect" } else { "/parts/{c1}" })
    if not is_sheet { tab.click("Add a reading") }
    (figure, day, save) = if is_sheet {
      ("Thickness of C-1", "Day of the inspection", "Save readings")
    } else {
      ("Thickness (mm)", "Day", "Save")
    }

    if night is :after_choosing_a_day { tab.type(day, "2027-02-20") }
    if night is not :before_typing { tab.type(figure, "15") }
    wait(1h)

    // A reload closes the dialog, and quotes its figure.
    if night is :after_typing_and_reload and is_sheet { tab.reload() }
    if night is :before_typing { tab.type(figure, "15") }
    tab.click(save)
    expect readings_of(office, c1) == match night {
      :before_typing => ["2027-03-02 15.0"]
      :after_typing | :after_typing_and_reload => ["2027-03-01 15.0"]
      :after_choosing_a_day => ["2027-02-20 15.0"]
    }
  })
}

test "the sheet previews a verdict just if the figure will be saved, and it's the one that results" {
  set_time_limit(2m)
  play(() => {
    office = harbormaster()
    a1 = add_mooring(office, "A1", "2028-03-01")
    measure(office, list_part(office, a1, "Riser", "C-1"), "2026-03-01", 17.0)
    tab = joined("ann").open_tab("/moorings/{a1}/inspect")
    tab.type("Thickness of C-1", each("13.9", "14.5", "22.8", "22.9", "135"))
    tab.type("Day of the inspection", each("2027-03-01", "2027-03-02", "1997-03-02", "1997-03-01"))
    previewed = tab.texts(css("output .badge")).filter(it => not it.starts_with("Check the"))
    tab.click("Save readings")
    expect previewed == tab.texts(css(".position .badge"))
  })
}

test "the warning of a near lift offers to raise the mooring, which keeps the typed figures" {
  play(() => {
    office = harbormaster()
    a1 = add_mooring(office, "A1", "2027-03-31")
    c1 = list_part(office, a1, "Riser", "C-1")
    measure(office, c1, "2026-03-01", 16.0)

    // After a month's interval the next lift is near again, but this one is under way.
    set_interval(office, a1, 1)
    change_date("2027-03-01", "2027-02-28")
    tab = joined("ann").open_tab("/moorings/{a1}/inspect")
    expect not tab.is_visible("Raise mooring")
    set_lift(office, a1, "2027-03-01")
    wait(5s)

    // It's good for 19 more days.
    tab.type("Thickness of C-1", "14.1")
    expect tab.texts(css("output .badge")) == ["Sound"]
    tab.click("Raise mooring")
    if each(false, true) { tab.reload() }
    expect tab.texts(css(".sheet .badge")) == ["On deck", "Replace: won't last"]
    expect tab.count(css(".alert")) == 0 and readings_of(office, c1).size == 1
    tab.click("Save readings")
    expect readings_of(office, c1) == ["2026-03-01 16.0", "2027-02-28 14.1"]
  })
}
