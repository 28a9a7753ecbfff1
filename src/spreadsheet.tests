import server/scenarios { anonymous }
import ./account { joined }
import ./main { play }
import ./test_harbor { add_mooring, harbormaster, list_part, measure }

test "the crew can download every reading, and a stranger can't" with scenarios {
  play(() => {
    (office, ann) = (harbormaster(), joined("ann"))
    id = list_part(office, add_mooring(office, "A1", "2027-06-01"), "Riser", "=C1")
    measure(ann, id, "2027-01-01", 17.5)
    expect ann.get("/readings.csv").body.lines()[1..]
      == [`"'=C1","19 mm chain","14.0","2027-01-01","17.5","A1 (Riser)","ann",""`]
    expect anonymous().get("/readings.csv").status() == 401
  })
}
