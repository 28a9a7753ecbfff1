// The sheet's verdict for a figure, as it's typed in each language. Today is January 1, 2027.
import test_tabs { BrowserTab, css, open_blank_tab }
import server/scenarios { TestClient }
import ./main { play }
import ./test_harbor { crew_at_new_year, dees_readings, sound_riser }

with scenarios, test_tabs

fn open_sheet_in(language: Str, dee: TestClient, mooring_id: Str) -> BrowserTab {
  open_blank_tab(browser: "phone").set_language(language)
  dee.open_tab("/moorings/{mooring_id}/inspect", browser: "phone")
}

test "a figure with a decimal comma gets its verdict where that's the custom, and is saved" {
  play(() => {
    (office, dee, _) = crew_at_new_year()
    (a1, c1) = sound_riser(office)
    tab = open_sheet_in(each("nb-NO", "de-DE"), dee, a1)
    typed = each("13,5", "14,5", "17,9")
    tab.type("Thickness of C-1", typed)
    shown = tab.texts(css("output > *"))
    expect match typed {
      "13,5" => shown == ["Replace: worn out"]
      "14,5" => shown == ["Replace: won't last", "Good until Mar 2, 2027"]
      else => shown.first() == "Sound" and tab.has_text(css("output"), "It read thicker")
    }

    tab.click("Save readings")
    expect dees_readings(dee, c1) == ["2027-01-01 {typed.replace(",", ".")}"]
  })
}

test "a decimal point works in each language, and a figure that's refused gets no verdict" {
  play(() => {
    (office, dee, _) = crew_at_new_year()
    (a1, c1) = sound_riser(office)
    language = each("en-US", "nb-NO", "de-DE")
    tab = open_sheet_in(language, dee, a1)
    tab.type("Thickness of C-1", "13.5")
    expect tab.texts(css("output > *")) == ["Replace: worn out"]

    tab.type("Thickness of C-1", each("17.50", if language == "en-US" { "13,5" } else { "17,50" }))
    expect tab.count(css("output > *")) == 0
    tab.click("Save readings")
    expect tab.count(css("li .field-error")) == 1 and dees_readings(dee, c1).is_empty()
  })
}
