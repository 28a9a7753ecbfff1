// Choosing a mooring by typing, in the move dialog.
import test_tabs { BrowserTab, css }
import server/scenarios { TestClient }
import ./main { play }
import ./moorings { Details }
import ./test_harbor { add_mooring, crew_at_new_year, mooring, sound_riser }

with scenarios, test_tabs

fn start_moving(crew: TestClient, part_id: Str) -> BrowserTab {
  tab = crew.open_tab("/parts/{part_id}")
  tab.click("Move to a mooring")
  tab
}

// Returns the moorings that are listed, and expects Enter to choose the first.
fn listed_for(tab: BrowserTab, typed: Str) -> List<Text> {
  tab.type("To mooring", typed)
  listed = tab.texts(css("[role=option] strong"))
  tab.press("enter")
  if listed.first() is some(first) { expect tab.has_text(css("form"), "Its verdict on {first}:") }
  listed
}

test "a mooring whose whole name is typed comes before the others that match" {
  play(() => {
    (office, dee, _) = crew_at_new_year()
    (_, c1) = sound_riser(office)
    _ = (add_mooring(office, "AB2", "2028-01-01"), add_mooring(office, "B2", "2028-01-01"))
    _ = add_mooring(office, "7", "2028-01-01")
    _ = office.send(Server.moorings.add(Details { ..mooring("2", "2028-01-01"), boat: "Pilot 7" }))
    tab = start_moving(dee, c1)
    expect listed_for(tab, "B2") == ["B2", "AB2"] and listed_for(tab, "b2") == ["B2", "AB2"]
    expect listed_for(tab, "7") == ["7", "2"]
    expect listed_for(tab, "Pilot") == ["2"] and listed_for(tab, "AB") == ["AB2"]
  })
}
