// The day of a figure that's typed with no signal. Each scene starts at 09:00 on January 1, 2027.
import test_tabs { BrowserTab, css, open_blank_tab }
import server/scenarios { TestClient, move_clock, wait }
import ./lifts
import ./main { play }
import ./test_harbor { crew_at_new_year, dees_readings, sign_off, sound_riser }

with scenarios, test_tabs

table Form | figure: Str        | day: Str                | save: Str {
  sheet    | "Thickness of C-1" | "Day of the inspection" | "Save readings"
  dialog   | "Thickness (mm)"   | "Day"                   | "Save"
}

// Opens the screen that has this form, on a phone that's in this time zone.
fn Form.open(self, dee: TestClient, a1: Str, c1: Str, zone: Str = "UTC") -> BrowserTab {
  open_blank_tab(browser: "phone").set_time_zone(zone)
  address = if self is :sheet { "/moorings/{a1}/inspect" } else { "/parts/{c1}" }
  dee.open_tab(address, browser: "phone")
}

fn Form.reconnect_and_save(self, tab: BrowserTab) {
  tab.set_network(:ok)
  wait(1m)
  tab.click(@save)
}

test "a figure that's typed with no signal on the day of the raising counts for that lift" {
  set_time_limit(5m)
  play(() => {
    (office, dee, bo) = crew_at_new_year()
    ((a1, c1), form) = (sound_riser(office), each(Form.all))
    tab = form.open(dee, a1, c1, zone: each("UTC", "America/Los_Angeles"))
    if form is :dialog { tab.click("Add a reading") }
    tab.set_network(:offline)
    wait(22h)
    _ = bo.send(Server.lifts.raise(a1))
    tab.type(form.figure, "17.4")
    expect tab.value(form.day) == "2027-01-02"
    if form is :sheet { expect tab.texts(css("output .badge")) == ["Sound"] }

    form.reconnect_and_save(tab)
    expect dees_readings(dee, c1) == ["2027-01-02 17.4"]
    sign_off(dee, a1)
  })
}

type Choice = no_day | before_typing | after_typing

test "a figure that's typed with no signal keeps that day, or the one that was chosen" {
  set_time_limit(5m)
  play(() => {
    (office, dee, _) = crew_at_new_year()
    ((a1, c1), form, choice) = (sound_riser(office), each(Form.all), each(Choice.all))
    move_clock(14h + 40m)
    tab = form.open(dee, a1, c1)
    if form is :dialog { tab.click("Add a reading") }
    tab.set_network(:offline)
    if choice is :before_typing { tab.type(form.day, "2026-12-30") }
    wait(if choice is :before_typing { 30m } else { 10m })
    tab.type(form.figure, "17.4")
    if choice is :after_typing { tab.type(form.day, "2026-12-30") }
    wait(30m)

    form.reconnect_and_save(tab)
    expect dees_readings(dee, c1)
      == if choice is :no_day { ["2027-01-01 17.4"] } else { ["2026-12-30 17.4"] }
  })
}
