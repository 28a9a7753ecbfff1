// An unsaved sheet comes back after a reload, a link or a closed tab, unless it was given up.
import test_tabs { BrowserTab, css, in_row }
import server/scenarios { wait }
import ./account { joined, sign_in_by_form }
import ./fitting
import ./main { play }
import ./test_harbor {
  add_mooring, change_date, crew_at_new_year, harbormaster, list_part, readings_of, seen,
}
import ./test_moorings { sound_riser }
import ./test_page { Visit }
import ./work

with scenarios, test_tabs

test "all that's typed on a sheet comes back, however the deckhand returns to it" {
  set_time_limit(2m)
  play(() => {
    (office, ann) = (harbormaster(), joined("ann"))
    a1 = add_mooring(office, "A1", "2028-03-01")
    (c1, c2) = (list_part(office, a1, "Riser", "C-1"), list_part(office, a1, "Tail", "C-2"))
    var tab = ann.open_tab("/moorings/{a1}/inspect")
    day = each("2027-03-01", "2027-02-20")
    tab.type("Thickness of C-1", "15")
    if day != "2027-03-01" { tab.type("Day of the inspection", day) }
    tab.type("Thickness of C-2", "17")
    if each(false, true) { wait(16h) }

    each(Visit.all).pay(edit tab, ann, a1)
    tab.click("Save readings")
    expect readings_of(office, c1) + readings_of(office, c2) == ["{day} 15.0", "{day} 17.0"]
  })
}

test "a sheet for an earlier day comes back after a reload too" {
  play(() => {
    office = harbormaster()
    a1 = add_mooring(office, "A1", "2028-03-01")
    _ = list_part(office, a1, "Riser", "C-1")
    tab = joined("ann").open_tab("/moorings/{a1}/inspect")
    tab.type("Day of the inspection", "2027-02-20")
    tab.type("Thickness of C-1", "15")
    tab.reload()
    expect tab.value("Thickness of C-1") == "15"
    expect tab.value("Day of the inspection") == "2027-02-20"
  })
}

test "an unsaved sheet outlasts a sign-out, and only comes back for the same account" {
  play(() => {
    (office, dee, _) = crew_at_new_year()
    (a1, _) = sound_riser(office)
    tab = dee.open_tab("/moorings/{a1}/inspect")
    tab.type("Thickness of C-1", "13.5")
    tab.click("Logbook")

    take_over_and_open_sheet(tab, "bo")
    expect tab.value("Thickness of C-1") == "" and not tab.is_visible("Discard")

    take_over_and_open_sheet(tab, "dee")
    expect tab.value("Thickness of C-1") == "13.5" and tab.is_visible("Discard")
    expect tab.texts(css("output .badge")) == ["Replace: worn out"]
  })
}

// Signs out whoever has the phone, signs this person in, and presses "Enter readings" on A1.
fn take_over_and_open_sheet(tab: BrowserTab, name: Str) {
  tab.click("Your account")
  tab.click("Sign out")
  sign_in_by_form(tab, name, "a-password")
  tab.click("A1")
  tab.click("Enter readings")
}

test "the figure for a part that's been put in the store comes back after a reload, with its day" {
  play(() => {
    (office, dee, bo) = crew_at_new_year()
    (a1, c1) = sound_riser(office)
    c2 = list_part(office, a1, "Tail", "C-2")
    tab = dee.open_tab("/moorings/{a1}/inspect")
    tab.type("Thickness of C-1", "13.5")
    tab.type("Thickness of C-2", "18")
    tab.type("Day of the inspection", "2026-12-30")
    bo.send(Server.fitting.put_ashore(seen(bo, c1), :keep))
    if each(false, true) { wait(5s) }
    tab.reload()

    expect (tab.value("Thickness of C-1"), tab.value("Thickness of C-2")) == ("13.5", "18")
    expect tab.value("Day of the inspection") == "2026-12-30"
    expect tab.texts(in_row("Riser", css(".badge"))) == ["Taken off"]
    tab.click("Save readings")
    expect readings_of(dee, c1, by: "dee") + readings_of(dee, c2, by: "dee")
      == ["2026-12-30 13.5", "2026-12-30 18.0"]
    expect dee.send(Server.work.list())[0].jobs.map(it => it.spare?.tag) == [none]

    tab.click("Enter readings")
    expect tab.texts(css(".sheet li strong")) == ["Tail"] and tab.value("Thickness of C-2") == ""
    expect tab.value("Day of the inspection") == "2027-01-01"
  })
}

type Ending = cancel | discard | erase

test "a figure that was canceled, discarded or erased leaves neither itself nor its day behind" {
  play(() => {
    (office, dee, _) = crew_at_new_year()
    (a1, c1) = sound_riser(office)
    _ = list_part(office, a1, "Tail", "C-2")
    tab = dee.open_tab("/moorings/{a1}/inspect")
    tab.type("Thickness of C-1", "13.5")
    ending = each(Ending.all)
    if ending is not :erase { tab.type("Day of the inspection", "2026-12-30") }
    match ending {
      :cancel => tab.click("Cancel")
      :discard => {
        tab.reload()
        tab.click("Discard")
        expect tab.value("Day of the inspection") == "2027-01-01"
      }
      :erase => tab.type("Thickness of C-1", "")
    }

    office.send(Server.fitting.put_ashore(seen(office, c1), :keep))
    change_date("2027-01-01", "2027-01-10")
    tab.visit("/moorings/{a1}/inspect")
    expect tab.texts(css(".sheet li strong")) == ["Tail"] and not tab.is_visible("Discard")
    expect tab.value("Day of the inspection") == "2027-01-10"
  })
}

// These names are how a later release finds its way into the sheets that this one leaves on phones.
test "an unsaved sheet is stored under the same names as in earlier releases" {
  play(() => {
    (office, dee, _) = crew_at_new_year()
    (a1, c1) = sound_riser(office)
    tab = dee.open_tab("/moorings/{a1}/inspect")
    tab.type("Thickness of C-1", "13.5")
    tab.type("Day of the inspection", "2026-12-30")
    wait(5s)
    stored = tab.stored_keys(:unsent).filter_map(it => tab.stored(:unsent, it)).join("")
    line = "lines,[./site/src/inspection_screen.Line,{c1}]"
    for name in [
      "place:/moorings/{a1}/inspect#sheet,",
      "[{line},thickness]",
      "[{line},position]",
      "[begun_on]",
      "[chosen_day]",
    ] {
      expect stored.replace(`\`, "").replace(`"`, "").contains(name)
    }
  })
}
