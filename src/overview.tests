import test_tabs { css }
import server/scenarios { wait }
import ./account { joined }
import ./main { play }
import ./test_harbor { add_mooring, harbormaster }
import ./test_moorings { mixed_harbor, wearing }

with scenarios, test_tabs

test "the moorings that need work come first, and the totals add up" {
  play(() => {
    tab = joined("ann").open_tab("/")
    expect tab.is_visible("No moorings yet")
    mixed_harbor(harbormaster())
    wait(5s)
    expect tab.texts(css(".row-link")) == ["Worn", "Gap", "Late", "New", "Sound"]
    expect tab.texts(css("td .badge"))
      == ["Replace parts", "Part missing", "Lift overdue", "Can't project yet", "Sound"]
    expect tab.texts(css(".string small"))
      == ["2 to replace", "1 missing", "1 sound", "1 not projected", "1 sound"]
    expect tab.count(css(".links .danger")) == 2 and tab.count(css(".links .success")) == 3
    expect tab.texts(css(".stats dd")).join(" | ")
      == "3 | of 5 moorings | 2 | 1 already worn out | 1 | 2 due within 30 days | 1 | 1 can't be projected yet"
  })
}

test "a mooring whose lift is missed becomes overdue, and its part is marked as it wears on" {
  play(() => {
    office = harbormaster()

    // It loses 3.4 mm a year, so its last 0.6 mm takes 64 days, to March 6.
    wearing(office, add_mooring(office, "A1", "2027-03-02"), "C-1", 14.6)
    wait(38h + 50m)

    // This screen is left open over midnight, while nobody saves anything.
    tab = office.open_tab("/")
    expect tab.texts(css("td .badge")) == ["Sound"]
    wait(30m)
    expect tab.texts(css("td .badge")) == ["Lift overdue"]
    tab.close()

    wait(72h)
    expect office.send(Server.overview.harbor()).moorings[0].condition is :overdue
    wait(24h)
    expect office.send(Server.overview.harbor()).moorings[0].condition is :has_marked_parts
  })
}
