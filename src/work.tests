import test_tabs { css }
import server/scenarios { wait }
import ./account { joined }
import ./main { play }
import ./overview { mixed_harbor, wearing }
import ./test_harbor { add_mooring, chain, harbormaster, measure, stock }

with scenarios, test_tabs

test "the work list has each job and its reason, most urgent first, and offers each spare once" {
  play(() => {
    (office, tab) = (harbormaster(), joined("ann").open_tab("/work"))
    expect tab.is_visible("Nothing to do")
    mixed_harbor(office)

    // It loses 3.9 mm a year, so its last 0.1 mm went in 9 days.
    wearing(office, add_mooring(office, "Fast", "2028-01-01"), "C-8", 14.1)
    _ = (
      stock(office, "Heavy", Spec { ..chain, size: 22.0, discard: 16.0 }),
      stock(office, "Plain"),
    )
    _ = stock(office, "Light", Spec { ..chain, discard: 10.0 })
    measure(office, stock(office, "Worn"), "2027-01-01", 13.0)
    thinning = stock(office, "Won't last")
    measure(office, thinning, "2026-01-01", 18.0)
    measure(office, thinning, "2027-01-01", 14.2)
    wait(5s)

    expect tab.texts(css(".visit h2")) == ["Gap", "Worn", "Fast", "Late"]
    expect tab.texts(css(".visit li strong")) == [
      "Fill the gap · C-4",
      "Replace C-5 · C-5",
      "Replace C-7 · C-7",
      "Replace C-8 · C-8",
      "Lift it, or set the date of its next lift",
    ]
    expect tab.texts(css(".visit li > div > small")) == [
      "There's no part there now.",
      "It measured 13.0 mm on Jan 1, 2027, below its 14.0 mm.",
      "It's projected to fall below 14.0 mm after May 2, 2027.",
      "It's projected to be below 14.0 mm already.",
      "It was due 1 day ago.",
    ]
    expect tab.texts(css(".supply small")) == [
      "Take C-4 from the store",
      "Take Plain from the store",
      "Take Heavy from the store",
      "None in the store",
    ]
    expect tab.is_visible("The store has spares for 3 of the 4 jobs.")
    expect tab.texts(css("aside li > *")) == ["19 mm chain", "× 1"]
  })
}
