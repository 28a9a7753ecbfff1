// The day that a figure gets, on the sheet and in "Add a reading", with or without a signal. Each
// scene starts at 09:00 UTC, on March 1, 2027, or on January 1 with `crew_at_new_year`.
import random
import test_tabs { BrowserTab, css, open_blank_tab }
import zone
import server/scenarios { TestClient, host, kill, main_host, move_clock, start, wait }
import ./account { joined, signed_in }
import ./lifts
import ./main { play }
import ./moorings
import ./test_dice { pick }
import ./test_harbor {
  add_mooring, change_date, crew_at_new_year, date, harbormaster, list_part, measure, readings_of,
  sign_off,
}
import ./test_moorings { sound_riser }

with scenarios, test_tabs

// The two forms that take a figure for C-1, and their labels.
table Form | figure: Str        | day: Str                | save: Str {
  sheet    | "Thickness of C-1" | "Day of the inspection" | "Save readings"
  dialog   | "Thickness (mm)"   | "Day"                   | "Save"
}

// Opens the screen that has this form, on a phone that's in this time zone.
fn Form.open(self, dee: TestClient, a1: Str, c1: Str, phone_zone: Str = "UTC") -> BrowserTab {
  open_blank_tab(browser: "phone").set_time_zone(phone_zone)
  address = if self is :sheet { "/moorings/{a1}/inspect" } else { "/parts/{c1}" }
  dee.open_tab(address, browser: "phone")
}

fn Form.reconnect_and_save(self, tab: BrowserTab) {
  tab.set_network(:ok)
  wait(1m)
  tab.click(@save)
}

type Night = before_typing | after_typing | after_typing_and_reload | after_choosing_a_day

test "a reading is dated when it was typed, unless another day was chosen" {
  set_time_limit(2m)
  play(() => {
    office = harbormaster()
    a1 = add_mooring(office, "A1", "2028-03-01")
    c1 = list_part(office, a1, "Riser", "C-1")
    wait(14h + 50m)
    (form, night) = (each(Form.all), each(Night.all))
    tab = form.open(joined("ann"), a1, c1)
    if form is :dialog { tab.click("Add a reading") }
    if night is :after_choosing_a_day { tab.type(form.day, "2027-02-20") }
    if night is not :before_typing { tab.type(form.figure, "15") }
    wait(1h)

    // A reload closes the dialog, and quotes its figure.
    if night is :after_typing_and_reload and form is :sheet { tab.reload() }
    if night is :before_typing { tab.type(form.figure, "15") }
    tab.click(form.save)
    expect readings_of(office, c1) == match night {
      :before_typing => ["2027-03-02 15.0"]
      :after_typing | :after_typing_and_reload => ["2027-03-01 15.0"]
      :after_choosing_a_day => ["2027-02-20 15.0"]
    }
  })
}

test "a figure that's retyped after midnight keeps its day, unless the page reloads while it's blank" {
  play(() => {
    (office, dee, _) = crew_at_new_year()
    ((a1, c1), is_reloaded) = (sound_riser(office), each(false, true))
    move_clock(14h + 50m)
    tab = dee.open_tab("/moorings/{a1}/inspect")
    tab.type("Thickness of C-1", "17.4")
    wait(20m)
    tab.type("Thickness of C-1", "")
    if is_reloaded { tab.reload() }
    tab.type("Thickness of C-1", "17.3")
    tab.click("Save readings")
    expect readings_of(dee, c1, by: "dee")
      == if is_reloaded { ["2027-01-02 17.3"] } else { ["2027-01-01 17.3"] }
  })
}

test "an unsaved sheet keeps its day, even for a figure that's typed months later" {
  play(() => {
    (office, dee, _) = crew_at_new_year()
    (a1, c1) = sound_riser(office)
    january = dee.open_tab("/moorings/{a1}/inspect", browser: "phone")
    january.type("Thickness of C-1", "17")
    january.close()

    change_date("2027-01-01", "2027-05-01")
    tab = signed_in("dee").open_tab("/moorings/{a1}", browser: "phone")
    tab.click("Enter readings")
    expect (tab.value("Thickness of C-1"), tab.value("Day of the inspection"))
      == ("17", "2027-01-01")
    expect tab.is_visible("Discard")
    tab.type("Thickness of C-1", "16.8")
    tab.click("Save readings")
    expect readings_of(signed_in("dee"), c1, by: "dee") == ["2027-01-01 16.8"]
  })
}

test "a sheet that's sent the next morning doesn't clear a mark" {
  play(() => {
    office = harbormaster()
    a1 = add_mooring(office, "A1", "2028-03-01")
    c1 = list_part(office, a1, "Riser", "C-1")
    measure(office, c1, "2026-03-01", 18.0)
    measure(office, c1, "2027-03-01", 15.0)
    tab = joined("ann").open_tab("/moorings/{a1}/inspect")
    tab.type("Thickness of C-1", "15")
    wait(22h)
    expect tab.texts(css("output .badge")) == ["Replace: won't last"]
    tab.click("Save readings")
    expect tab.texts(css(".position .badge")) == ["Replace: won't last"]
  })
}

test "a figure that's typed with no signal on the day of the raising counts for that lift" {
  set_time_limit(5m)
  play(() => {
    (office, dee, bo) = crew_at_new_year()
    ((a1, c1), form) = (sound_riser(office), each(Form.all))
    tab = form.open(dee, a1, c1, phone_zone: each("UTC", "America/Los_Angeles"))
    if form is :dialog { tab.click("Add a reading") }
    tab.set_network(:offline)
    move_clock(22h)
    _ = bo.send(Server.lifts.raise(a1))
    tab.type(form.figure, "17.4")
    expect tab.value(form.day) == "2027-01-02"
    if form is :sheet { expect tab.texts(css("output .badge")) == ["Sound"] }

    form.reconnect_and_save(tab)
    expect readings_of(dee, c1, by: "dee") == ["2027-01-02 17.4"]
    sign_off(dee, a1)
  })
}

type Choice = no_day | before_typing | after_typing

test "a figure that's typed with no signal keeps that day, or the one that was chosen" {
  set_time_limit(5m)
  play(() => {
    (office, dee, _) = crew_at_new_year()
    ((a1, c1), form, choice) = (sound_riser(office), each(Form.all), each(Choice.all))
    move_clock(14h + 40m)
    tab = form.open(dee, a1, c1)
    if form is :dialog { tab.click("Add a reading") }
    tab.set_network(:offline)
    if choice is :before_typing { tab.type(form.day, "2026-12-30") }
    wait(if choice is :before_typing { 30m } else { 10m })
    tab.type(form.figure, "17.4")
    if choice is :after_typing { tab.type(form.day, "2026-12-30") }
    wait(30m)

    form.reconnect_and_save(tab)
    expect readings_of(dee, c1, by: "dee")
      == if choice is :no_day { ["2027-01-01 17.4"] } else { ["2026-12-30 17.4"] }
  })
}

// The last two put their clocks forward and back shortly before January 2 begins.
const harbor_zones: List<Text> = [
  "UTC0", "NZDT-13", "NST3:30", "STD-1DST,J1/22:30,J300", "STD-1DST,J200,J1/23:59",
]

test "a figure gets the harbor's day when it was typed, whatever the time zones and the signal" {
  set_time_limit(5m)
  play(() => {
    (office, dee, _) = crew_at_new_year()
    ((a1, c1), harbor_zone) = (sound_riser(office), harbor_zones[each(0..harbor_zones.size)])
    var dice = random.new(u64(harbor_zone.size * 10 + each(0..6)))
    kill()
    start(["TZ={harbor_zone}"])
    rules = zone.parse_posix(harbor_zone) else panic("that's a zone")
    midnight = rules.start_of_day(date("2027-01-02"))

    (form, to_midnight) = (pick(edit dice, Form.all), pick(edit dice, [1m, 70m]))
    move_clock(midnight - to_midnight - Clock.now())
    tab = form.open(dee, a1, c1, phone_zone: pick(edit dice, ["UTC", "Asia/Tokyo", "Pacific/Apia"]))
    if dice.below(4) > 0 { tab.set_network(:offline) }
    wait(to_midnight + pick(edit dice, [-30s, 30s, 20m]))
    if form is :dialog { tab.click("Add a reading") }
    today = dee.send(Server.moorings.one(a1)).today.text()
    expect tab.value(form.day) == today
    tab.type(form.figure, "17.4")
    if form is :sheet { expect tab.texts(css("output .badge")) == ["Sound"] }

    wait(1m)
    expect tab.value(form.day) == today
    form.reconnect_and_save(tab)
    expect readings_of(dee, c1, by: "dee") == ["{today} 17.4"]
  })
}

// A tab has the clock of the machine that a step is taken on. Moving that runs none of its timers.
test "a phone that sleeps through midnight with no signal goes by the time that has passed on it" {
  play(() => {
    (office, dee, _) = crew_at_new_year()
    ((a1, c1), form, phone) = (sound_riser(office), each(Form.all), host("phone"))
    phone.move_clock(each(0s, 3m, -3m, 50h, -50h))
    (asleep, day) = each((14h + 59m, "2027-01-01"), (15h + 1m, "2027-01-02"))
    tab = phone.run_function(() => {
      opened = form.open(dee, a1, c1)
      if form is :dialog { opened.click("Add a reading") }
      opened.set_network(:offline)
      opened
    })

    phone.move_clock(asleep)
    main_host().move_clock(asleep)
    phone.run_function(() => tab.type(form.figure, "17.4"))
    form.reconnect_and_save(tab)
    expect readings_of(dee, c1, by: "dee") == ["{day} 17.4"]
  })
}
