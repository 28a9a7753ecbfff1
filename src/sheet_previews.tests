// What the sheet says of a figure as it's typed, in any language, and of a lift that's near.
import random
import test_tabs { BrowserTab, css, open_blank_tab }
import server/scenarios { TestClient, wait }
import ./account { joined }
import ./main { play }
import ./part_record
import ./readings
import ./test_harbor {
  add_mooring, change_date, crew_at_new_year, harbormaster, list_part, measure, readings_of,
  set_interval, set_lift,
}
import ./test_moorings { sound_riser }

with scenarios, test_tabs

test "on the day of a lift, the sheet says how long each part is good for" {
  play(() => {
    office = harbormaster()
    a1 = add_mooring(office, "A1", "2027-03-01")
    measure(office, list_part(office, a1, "Riser", "C-1"), "2026-03-01", 16.5)
    tab = joined("ann").open_tab("/moorings/{a1}/inspect")
    tab.type("Thickness of C-1", "14.5")
    expect tab.has_text(css(".alert"), "The next lift is still set for Mar 1, 2027.")

    // A quarter of a year's wear is left, which is 91 days.
    expect tab.texts(css("output > *")) == ["Sound", "Good until May 31, 2027"]
  })
}

test "a figure without its decimal point isn't previewed as sound" {
  play(() => {
    office = harbormaster()
    a1 = add_mooring(office, "A1", "2028-03-01")
    measure(office, list_part(office, a1, "Riser", "C-1"), "2026-03-01", 17.0)
    tab = joined("ann").open_tab("/moorings/{a1}/inspect")
    tab.type("Thickness of C-1", "135")
    expect tab.texts(css("output .badge")) == ["Check the figure"]
  })
}

test "the sheet asks for a part that reads thicker than before to be measured again" {
  play(() => {
    office = harbormaster()
    a1 = add_mooring(office, "A1", "2028-03-01")
    measure(office, list_part(office, a1, "Riser", "C-1"), "2026-03-01", 15.0)
    tab = joined("ann").open_tab("/moorings/{a1}/inspect")
    tab.type("Thickness of C-1", "18.5")
    expect tab.has_text(css("output"), "Measure it again.")
  })
}

test "the sheet previews a verdict just if the figure will be saved, and it's the one that results" {
  set_time_limit(2m)
  play(() => {
    office = harbormaster()
    a1 = add_mooring(office, "A1", "2028-03-01")
    measure(office, list_part(office, a1, "Riser", "C-1"), "2026-03-01", 17.0)
    tab = joined("ann").open_tab("/moorings/{a1}/inspect")
    tab.type("Thickness of C-1", each("13.9", "14.5", "22.8", "22.9", "135"))
    tab.type("Day of the inspection", each("2027-03-01", "2027-03-02", "1997-03-02", "1997-03-01"))
    previewed = tab.texts(css("output .badge")).filter(it => not it.starts_with("Check the"))
    tab.click("Save readings")
    expect previewed == tab.texts(css(".position .badge"))
  })
}

test "the warning of a near lift offers to raise the mooring, which keeps the typed figures" {
  play(() => {
    office = harbormaster()
    a1 = add_mooring(office, "A1", "2027-03-31")
    c1 = list_part(office, a1, "Riser", "C-1")
    measure(office, c1, "2026-03-01", 16.0)

    // After a month's interval the next lift is near again, but this one is under way.
    set_interval(office, a1, 1)
    change_date("2027-03-01", "2027-02-28")
    tab = joined("ann").open_tab("/moorings/{a1}/inspect")
    expect not tab.is_visible("Raise mooring")
    set_lift(office, a1, "2027-03-01")
    wait(5s)

    // It's good for 19 more days.
    tab.type("Thickness of C-1", "14.1")
    expect tab.texts(css("output .badge")) == ["Sound"]
    tab.click("Raise mooring")
    if each(false, true) { tab.reload() }
    expect tab.texts(css(".sheet .badge")) == ["On deck", "Replace: won't last"]
    expect tab.count(css(".alert")) == 0 and readings_of(office, c1).size == 1
    tab.click("Save readings")
    expect readings_of(office, c1) == ["2026-03-01 16.0", "2027-02-28 14.1"]
  })
}

fn open_sheet_in(language: Str, dee: TestClient, mooring_id: Str) -> BrowserTab {
  open_blank_tab(browser: "phone").set_language(language)
  dee.open_tab("/moorings/{mooring_id}/inspect", browser: "phone")
}

test "a figure with a decimal comma gets its verdict where that's the custom, and is saved" {
  play(() => {
    (office, dee, _) = crew_at_new_year()
    (a1, c1) = sound_riser(office)
    tab = open_sheet_in(each("nb-NO", "de-DE"), dee, a1)
    typed = each("13,5", "14,5", "17,9")
    tab.type("Thickness of C-1", typed)
    if each(false, true) { tab.reload() }
    shown = tab.texts(css("output > *"))
    expect match typed {
      "13,5" => shown == ["Replace: worn out"]
      "14,5" => shown == ["Replace: won't last", "Good until Mar 2, 2027"]
      else => shown.first() == "Sound" and tab.has_text(css("output"), "It read thicker")
    }

    tab.click("Save readings")
    expect readings_of(dee, c1, by: "dee") == ["2027-01-01 {typed.replace(",", ".")}"]
  })
}

test "a decimal point works in each language, and a figure that's refused gets no verdict" {
  play(() => {
    (office, dee, _) = crew_at_new_year()
    (a1, c1) = sound_riser(office)
    language = each("en-US", "nb-NO", "de-DE")
    tab = open_sheet_in(language, dee, a1)
    tab.type("Thickness of C-1", "13.5")
    expect tab.texts(css("output > *")) == ["Replace: worn out"]

    tab.type("Thickness of C-1", each("17.50", if language == "en-US" { "13,5" } else { "17,50" }))
    expect tab.count(css("output > *")) == 0
    tab.click("Save readings")
    expect tab.count(css("li > .field-error")) == 1 and readings_of(dee, c1, by: "dee").is_empty()
  })
}

// The first of each is the usual one. The digits are also Arabic, Persian and full-width.
const starts: List<Text> = ["", " ", "0", "+", "-"]
const wholes: List<Text> = ["13", "14", "17", "23", "", "1 3", "١٣", "۱۴", "１７"]
const marks: List<Text> = [".", ",", "٫", "", "'"]
const fractions: List<Text> = ["5", "", "0", "50", "55", "500", "٥", "۹"]
const ends: List<Text> = ["", " ", "\u{a0}", " mm", "e0"]
const days: List<Text> = ["2027-01-01", "2026-12-30", "2027-01-02", ""]

// Three times in four, it's one of the first two.
fn draw(edit dice: random.Rng, options: [Text]) -> Text {
  copy options[dice.below(if dice.below(4) == 0 { options.size } else { 2 })]
}

test "in any language, just what's saved gets a verdict, and that's the one that results" {
  set_time_limit(5m)
  play(() => {
    (office, dee, _) = crew_at_new_year()
    (a1, c1) = sound_riser(office)
    language = each("en-US", "nb-NO", "de-DE", "de-CH", "ar-EG", "fa-IR")
    tab = open_sheet_in(language, dee, a1)
    var dice = random.new(u64(language.bytes.sum(it => Int(it)))), saves = 0
    for _ in 0..40 {
      figure = [starts, wholes, marks, fractions, ends].map(it => draw(edit dice, it)).join("")
      tab.type("Thickness of C-1", figure)
      tab.type("Day of the inspection", draw(edit dice, days))
      previewed = tab.texts(css("output .badge")).filter(it => not it.starts_with("Check the"))
      tab.click("Save readings")
      expect previewed == tab.texts(css(".position .badge"))
      if previewed.is_empty() { continue }

      saves += 1
      saved = dee.send(Server.part_record.one(c1)).readings.last() else panic("it was saved")
      dee.send(Server.readings.strike(c1, saved.id))
      tab.click("Enter readings")
    }

    expect 5 <= saves <= 35
  })
}
