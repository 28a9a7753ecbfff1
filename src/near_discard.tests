// Parts that have no steady line, and little left to lose. A quarter of the way from the chain's
// 14 mm to its 19 is 15.25.
import server/scenarios
import ./main { play }
import ./test_harbor { add_mooring, harbormaster, list_part, measure }
import ./work

with scenarios

test "a chain that's read once, at its discard thickness, is on the work list" {
  play(() => {
    office = harbormaster()
    a1 = add_mooring(office, "A1", "2028-03-01")
    measure(office, list_part(office, a1, "Riser", "C-1"), "2027-03-01", 14.0)
    expect office.send(Server.work.list()).map(it => it.jobs.size) == [1]
  })
}
