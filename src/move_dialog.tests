// Choosing a mooring by typing, in the move dialog.
import random
import test_tabs { BrowserTab, css }
import text_search
import unicode
import server/scenarios { TestClient }
import ../share/wording { BoatName, MooringName }
import ./main { play }
import ./moorings { Details }
import ./overview
import ./test_harbor { add_mooring, crew_at_new_year, mooring }
import ./test_moorings { sound_riser }

with scenarios, test_tabs

fn start_moving(crew: TestClient, part_id: Str) -> BrowserTab {
  tab = crew.open_tab("/parts/{part_id}")
  tab.click("Move to a mooring")
  tab
}

// Returns the moorings that are listed, and expects Enter to choose the first.
fn listed_for(tab: BrowserTab, typed: Str) -> List<Text> {
  tab.type("To mooring", typed)
  listed = tab.texts(css("[role=option] strong"))
  tab.press("enter")
  if listed.first() is some(first) { expect tab.has_text(css("form"), "Its verdict on {first}:") }
  listed
}

test "a mooring whose whole name is typed comes before the others that match" {
  play(() => {
    (office, dee, _) = crew_at_new_year()
    (_, c1) = sound_riser(office)
    _ = (add_mooring(office, "AB2", "2028-01-01"), add_mooring(office, "B2", "2028-01-01"))
    _ = add_mooring(office, "7", "2028-01-01")
    _ = office.send(Server.moorings.add(Details { ..mooring("2", "2028-01-01"), boat: "Pilot 7" }))
    tab = start_moving(dee, c1)
    expect listed_for(tab, "B2") == ["B2", "AB2"] and listed_for(tab, "b2") == ["B2", "AB2"]
    expect listed_for(tab, "7") == ["7", "2"]
    expect listed_for(tab, "Pilot") == ["2"] and listed_for(tab, "AB") == ["AB2"]
  })
}

// There are few of these, so names overlap each other and the boats, or differ only by an accent.
const words: List<Text> = ["A", "Å", "B", "2", "7", "Ö", "O"]

fn draw_name(edit dice: random.Rng) -> Text {
  var name = copy words[dice.below(words.size)]
  for _ in 0..dice.below(3) {
    name += ["", "", " "][dice.below(3)] + words[dice.below(words.size)]
  }

  name
}

test "however a mooring's name is typed, Enter chooses it, and the other matches keep their order" {
  set_time_limit(5m)
  play(() => {
    (office, dee, _) = crew_at_new_year()
    (_, c1) = sound_riser(office)
    var dice = random.new(u64(each(0..4)))
    for _ in 0..20 {
      (name, boat) = (MooringName(draw_name(edit dice)), BoatName(draw_name(edit dice)))
      _ = office.post_call(Server.moorings.add(Details { ..mooring(name, "2028-01-01"), boat }))
    }

    (rows, tab) = (office.send(Server.overview.harbor()).moorings, start_moving(dee, c1))
    in_order = listed_for(tab, " ")
    expect in_order.size == rows.size
    for row in rows {
      for typed in [copy row.name, unicode.lower(row.name), " {row.name.replace(" ", "  ")}  "] {
        others = rows.filter(it => {
          it.id != row.id and text_search.contains("{it.name} {it.boat}", typed)
        })

        expect listed_for(tab, typed)
          == [copy row.name] + in_order.filter(name => others.any(it => it.name == name))
      }
    }
  })
}
