// What the server accepts as readings. The page's sheet is tested in the sheet_*.tests files.
import server/scenarios { kill, start, wait }
import ./account { joined }
import ./main { play }
import ./test_harbor { add_mooring, date, harbormaster, inspections_on, list_part, measure }

with scenarios

test "a sheet that has a part on it twice is refused" {
  play(() => {
    office = harbormaster()
    a1 = add_mooring(office, "A1", "2028-03-01")
    line = SheetLine { part_id: list_part(office, a1, "Riser", "C-1"), thickness: 18.0 }
    sheet = List.filled(each(2, 1000), line)
    expect joined("ann").send(Server.readings.record(date("2027-03-01"), sheet)) fails e
      and e.message == "C-1 is on this sheet twice."
    expect inspections_on(office, a1) == [0]
  })
}

test "today is the harbor's day, and not Greenwich's" {
  play(() => {
    office = harbormaster()
    part_id = list_part(office, add_mooring(office, "A1", "2028-03-01"), "Riser", "C-1")
    wait(3h)
    expect measure(office, part_id, "2027-03-02", 18.0) fails _
    kill()
    start(["TZ=NZDT-13"])
    measure(office, part_id, "2027-03-02", 18.0)
  })
}
