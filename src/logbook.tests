import test_tabs { css }
import server/scenarios
import ./main { play }
import ./test_harbor { harbormaster, mooring }
import ../share/wording
import ./moorings

test "the logbook's second page starts where its first ends" with scenarios, test_tabs {
  play(() => {
    office = harbormaster()
    for number in 1..=32 {
      name = wording.MooringName.of("M{number}") else panic("that's short enough")
      _ = office.send(Server.moorings.add(mooring(name, "2027-06-01")))
    }

    tab = office.open_tab("/logbook")
    expect tab.texts(css(".log p")).last()?.contains("mooring M3,") == true
    tab.click("Older entries")
    expect tab.count(css(".log p")) == 2 and tab.texts(css(".log p"))[0].contains("mooring M2,")
  })
}
