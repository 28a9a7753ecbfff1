// The sheet's verdict for a figure, as it's typed in each language. Today is January 1, 2027.
import random
import test_tabs { BrowserTab, css, open_blank_tab }
import server/scenarios { TestClient }
import ./main { play }
import ./part_record
import ./readings
import ./test_harbor { crew_at_new_year, readings_of }
import ./test_moorings { sound_riser }

with scenarios, test_tabs

fn open_sheet_in(language: Str, dee: TestClient, mooring_id: Str) -> BrowserTab {
  open_blank_tab(browser: "phone").set_language(language)
  dee.open_tab("/moorings/{mooring_id}/inspect", browser: "phone")
}

test "a figure with a decimal comma gets its verdict where that's the custom, and is saved" {
  play(() => {
    (office, dee, _) = crew_at_new_year()
    (a1, c1) = sound_riser(office)
    tab = open_sheet_in(each("nb-NO", "de-DE"), dee, a1)
    typed = each("13,5", "14,5", "17,9")
    tab.type("Thickness of C-1", typed)
    if each(false, true) { tab.reload() }
    shown = tab.texts(css("output > *"))
    expect match typed {
      "13,5" => shown == ["Replace: worn out"]
      "14,5" => shown == ["Replace: won't last", "Good until Mar 2, 2027"]
      else => shown.first() == "Sound" and tab.has_text(css("output"), "It read thicker")
    }

    tab.click("Save readings")
    expect readings_of(dee, c1, by: "dee") == ["2027-01-01 {typed.replace(",", ".")}"]
  })
}

test "a decimal point works in each language, and a figure that's refused gets no verdict" {
  play(() => {
    (office, dee, _) = crew_at_new_year()
    (a1, c1) = sound_riser(office)
    language = each("en-US", "nb-NO", "de-DE")
    tab = open_sheet_in(language, dee, a1)
    tab.type("Thickness of C-1", "13.5")
    expect tab.texts(css("output > *")) == ["Replace: worn out"]

    tab.type("Thickness of C-1", each("17.50", if language == "en-US" { "13,5" } else { "17,50" }))
    expect tab.count(css("output > *")) == 0
    tab.click("Save readings")
    expect tab.count(css("li > .field-error")) == 1 and readings_of(dee, c1, by: "dee").is_empty()
  })
}

// The first of each is the usual one. The digits are also Arabic, Persian and full-width.
const starts: List<Text> = ["", " ", "0", "+", "-"]
const wholes: List<Text> = ["13", "14", "17", "23", "", "1 3", "١٣", "۱۴", "１７"]
const marks: List<Text> = [".", ",", "٫", "", "'"]
const fractions: List<Text> = ["5", "", "0", "50", "55", "500", "٥", "۹"]
const ends: List<Text> = ["", " ", "\u{a0}", " mm", "e0"]
const days: List<Text> = ["2027-01-01", "2026-12-30", "2027-01-02", ""]

// Three times in four, it's one of the first two.
fn draw(edit dice: random.Rng, options: [Text]) -> Text {
  copy options[dice.below(if dice.below(4) == 0 { options.size } else { 2 })]
}

test "in any language, just what's saved gets a verdict, and that's the one that results" {
  set_time_limit(5m)
  play(() => {
    (office, dee, _) = crew_at_new_year()
    (a1, c1) = sound_riser(office)
    language = each("en-US", "nb-NO", "de-DE", "de-CH", "ar-EG", "fa-IR")
    tab = open_sheet_in(language, dee, a1)
    var dice = random.new(u64(language.bytes.sum(it => Int(it)))), saves = 0
    for _ in 0..40 {
      figure = [starts, wholes, marks, fractions, ends].map(it => draw(edit dice, it)).join("")
      tab.type("Thickness of C-1", figure)
      tab.type("Day of the inspection", draw(edit dice, days))
      previewed = tab.texts(css("output .badge")).filter(it => not it.starts_with("Check the"))
      tab.click("Save readings")
      expect previewed == tab.texts(css(".position .badge"))
      if previewed.is_empty() { continue }

      saves += 1
      saved = dee.send(Server.part_record.one(c1)).readings.last() else panic("it was saved")
      dee.send(Server.readings.strike(c1, saved.id))
      tab.click("Enter readings")
    }

    expect 5 <= saves <= 35
  })
}
