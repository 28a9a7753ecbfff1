// A sheet keeps its figures when their parts or their mooring go. Today is January 1, 2027.
import test_tabs { css, in_row }
import server/scenarios { wait }
import ./fitting
import ./inventory
import ./main { play }
import ./test_harbor {
  add_mooring, change_date, crew_at_new_year, list_part, readings_of, remove_mooring, seen,
}
import ./test_moorings { sound_riser }
import ./work

with scenarios, test_tabs

const not_listed = "That mooring isn't in the harbor's list."

test "the figures on a removed mooring's sheet are still saved, so its worn chain isn't offered" {
  play(() => {
    (office, dee, _) = crew_at_new_year()
    (a1, c1) = sound_riser(office)
    c2 = list_part(office, a1, "Tail", "C-2")
    c3 = list_part(office, add_mooring(office, "B2", "2028-01-01"), "Riser", "C-3")
    office.send(Server.fitting.put_ashore(seen(office, c3), :scrap))
    tab = dee.open_tab("/moorings/{a1}/inspect")
    tab.type("Thickness of C-1", "13.5")
    tab.type("Thickness of C-2", "18")
    remove_mooring(office, a1)
    wait(5s)
    if each(false, true) { tab.reload() }

    expect not tab.is_visible(not_listed) and tab.has_text(css("main"), "A1 has been removed.")
    expect (tab.value("Thickness of C-1"), tab.value("Thickness of C-2")) == ("13.5", "18")
    tab.click("Save readings")
    expect tab.address() == "/"
    expect readings_of(dee, c1, by: "dee") == ["2027-01-01 13.5"]
    expect readings_of(dee, c2, by: "dee") == ["2027-01-01 18.0"]
    expect dee.send(Server.inventory.list())[0].verdict == :worn_out
    expect dee.send(Server.work.list())[0].jobs.map(it => it.spare?.tag) == [some("C-2")]
  })
}

test "a sheet with no figure gives way when its mooring is removed" {
  play(() => {
    (office, dee, _) = crew_at_new_year()
    (a1, _) = sound_riser(office)
    tab = dee.open_tab("/moorings/{a1}/inspect")
    if each(false, true) { tab.type("Day of the inspection", "2026-12-30") }
    remove_mooring(office, a1)
    wait(5s)
    if each(false, true) { tab.reload() }
    expect tab.is_visible(not_listed) and not tab.is_visible("Save readings")
    tab.visit("/moorings/never-listed/inspect")
    expect tab.is_visible(not_listed)
  })
}

test "the figure for a part that's been put in the store comes back after a reload, with its day" {
  play(() => {
    (office, dee, bo) = crew_at_new_year()
    (a1, c1) = sound_riser(office)
    c2 = list_part(office, a1, "Tail", "C-2")
    tab = dee.open_tab("/moorings/{a1}/inspect")
    tab.type("Thickness of C-1", "13.5")
    tab.type("Thickness of C-2", "18")
    tab.type("Day of the inspection", "2026-12-30")
    bo.send(Server.fitting.put_ashore(seen(bo, c1), :keep))
    if each(false, true) { wait(5s) }
    tab.reload()

    expect (tab.value("Thickness of C-1"), tab.value("Thickness of C-2")) == ("13.5", "18")
    expect tab.value("Day of the inspection") == "2026-12-30"
    expect tab.texts(in_row("Riser", css(".badge"))) == ["Taken off"]
    tab.click("Save readings")
    expect readings_of(dee, c1, by: "dee") + readings_of(dee, c2, by: "dee")
      == ["2026-12-30 13.5", "2026-12-30 18.0"]
    expect dee.send(Server.work.list())[0].jobs.map(it => it.spare?.tag) == [none]

    tab.click("Enter readings")
    expect tab.texts(css(".sheet li strong")) == ["Tail"] and tab.value("Thickness of C-2") == ""
    expect tab.value("Day of the inspection") == "2027-01-01"
  })
}

test "the only figure can be retyped after its mooring is removed, and is still checked" {
  play(() => {
    (office, dee, _) = crew_at_new_year()
    (a1, c1) = sound_riser(office)
    _ = list_part(office, a1, "Tail", "C-2")
    tab = dee.open_tab("/moorings/{a1}/inspect")
    tab.type("Thickness of C-2", "135")
    remove_mooring(office, a1)
    tab.reload()
    tab.click("Save readings")
    expect tab.texts(css("li .field-error")) == ["C-2 was only 19.0 mm when new. Check the figure."]
    tab.type("Thickness of C-2", "")
    tab.type("Thickness of C-2", "13.5")
    tab.click("Save readings")
    expect dee.send(Server.inventory.list()).map(it => it.verdict) == [none, some(:worn_out)]
    expect readings_of(dee, c1, by: "dee").is_empty()
  })
}

type Ending = cancel | discard | erase

test "a figure that was canceled, discarded or erased leaves neither itself nor its day behind" {
  play(() => {
    (office, dee, _) = crew_at_new_year()
    (a1, c1) = sound_riser(office)
    _ = list_part(office, a1, "Tail", "C-2")
    tab = dee.open_tab("/moorings/{a1}/inspect")
    tab.type("Thickness of C-1", "13.5")
    ending = each(Ending.all)
    if ending is not :erase { tab.type("Day of the inspection", "2026-12-30") }
    match ending {
      :cancel => tab.click("Cancel")
      :discard => {
        tab.reload()
        tab.click("Discard")
        expect tab.value("Day of the inspection") == "2027-01-01"
      }
      :erase => tab.type("Thickness of C-1", "")
    }

    office.send(Server.fitting.put_ashore(seen(office, c1), :keep))
    change_date("2027-01-01", "2027-01-10")
    tab.visit("/moorings/{a1}/inspect")
    expect tab.texts(css(".sheet li strong")) == ["Tail"] and not tab.is_visible("Discard")
    expect tab.value("Day of the inspection") == "2027-01-10"
  })
}

test "a sheet is saved once, though its reply is lost and the page reloads" {
  play(() => {
    (office, dee, _) = crew_at_new_year()
    (a1, c1) = sound_riser(office)
    tab = dee.open_tab("/moorings/{a1}/inspect")
    tab.type("Thickness of C-1", "13.5")
    tab.set_network(each(:lost_reply(1), :lost_request(1)))
    tab.click("Save readings")
    tab.reload()
    wait(45s)
    if tab.value("Thickness of C-1") != "" { tab.click("Save readings") }
    expect readings_of(dee, c1, by: "dee") == ["2027-01-01 13.5"]
  })
}
