// What the scenes use to set up a harbor. In a scene, today is Monday, March 1, 2027.
import calls { Edit, Seen }
import time
import server/scenarios { TestClient }
import ../share/gear { Spec, Thickness }
import ../share/schedule { LiftInterval }
import ../share/wording { MooringName, PositionName, Reason, Tag }
import ./account { joined }
import ./fitting { Opening, Whereabouts }
import ./lifts
import ./moorings { Details }
import ./outstanding { Fault }
import ./parts { PartDetails }
import ./people { invited }
import ./positions { Listing }
import ./readings { SheetLine }
import ./part_record

pub const chain = Spec { kind: :chain, size: 19.0, discard: 14.0 }

pub fn date(text: Str) -> time.Date { time.Date.parse(text) else panic("that isn't a date") }

// Moves the server's clock by whole days. After a month or more, everyone has to sign in again.
pub fn change_date(from: Str, to: Str) {
  scenarios.move_clock(date(to).start_of_day() - date(from).start_of_day())
}

pub fn harbormaster() -> TestClient { invited("hal", :harbormaster).0 }

// Sets the date to January 1, 2027, and returns the harbormaster and two deckhands, Dee and Bo.
pub fn crew_at_new_year() -> (TestClient, TestClient, TestClient) {
  change_date("2027-03-01", "2027-01-01")
  (harbormaster(), joined("dee"), joined("bo"))
}

pub fn mooring(name: MooringName, next_lift: Str) -> Details {
  Details { name, boat: "", note: "", next_lift: date(next_lift) }
}

// Returns the mooring's id.
pub fn add_mooring(office: TestClient, name: MooringName, next_lift: Str) -> Text {
  office.send(Server.moorings.add(mooring(name, next_lift)))
}

pub fn due_on(crew: TestClient, mooring_id: Str) -> Text {
  crew.send(Server.moorings.one(mooring_id)).details.next_lift.text()
}

pub fn set_lift(office: TestClient, mooring_id: Str, day: Str) {
  was = office.send(Server.moorings.one(mooring_id)).details
  _ = office.send(Server.moorings.update(mooring_id, Edit.of(was, Details {
    ..was,
    next_lift: date(day),
  })))
}

pub fn set_interval(office: TestClient, mooring_id: Str, interval: LiftInterval) {
  was = office.send(Server.moorings.one(mooring_id)).details
  _ = office.send(Server.moorings.update(mooring_id, Edit.of(was, Details { ..was, interval })))
}

// Returns the part's id.
pub fn list_part(
  office: TestClient,
  mooring_id: Str,
  name: PositionName,
  tag: Tag,
  spec: Spec = chain,
) -> Text {
  office.send(Server.positions.list_part(mooring_id, Listing {
    name,
    part: PartDetails { tag, spec },
  }))
}

// Adds a spare, and returns its id.
pub fn stock(office: TestClient, tag: Tag, spec: Spec = chain) -> Text {
  office.send(Server.parts.add_spare(PartDetails { tag, spec }))
}

pub fn measure(crew: TestClient, part_id: Str, day: Str, thickness: Thickness) {
  _ = crew.send(Server.readings.record(date(day), [SheetLine { part_id, thickness }]))
}

// Returns the ids of A1, which is due on January 1, 2028, and of C-1, which is sound in its riser.
pub fn sound_riser(office: TestClient) -> (Text, Text) {
  a1 = add_mooring(office, "A1", "2028-01-01")
  c1 = list_part(office, a1, "Riser", "C-1")
  measure(office, c1, "2025-01-01", 18.0)
  measure(office, c1, "2026-01-01", 17.5)
  (a1, c1)
}

// The readings of a part that Dee entered, as in "2027-01-01 13.5".
pub fn dees_readings(crew: TestClient, part_id: Str) -> List<Text> {
  readings = crew.send(Server.part_record.one(part_id)).readings
  readings.filter(it => it.author == "dee").map(it => "{it.day} {it.thickness}")
}

pub fn remove_mooring(office: TestClient, mooring_id: Str) {
  openings = office.send(Server.moorings.one(mooring_id)).positions.map(it => it.opening)
  office.send(Server.moorings.remove(mooring_id, Seen.of(openings)))
}

// How many inspections each of a mooring's parts has had, from the buoy down.
pub fn inspections_on(crew: TestClient, mooring_id: Str) -> List<Int> {
  positions = crew.send(Server.moorings.one(mooring_id)).positions
  positions.filter_map(position => position.part?.inspections.size)
}

// A part, as the page would pass it to be moved.
pub fn seen(crew: TestClient, part_id: Str) -> Seen<Whereabouts> {
  Seen.of(crew.send(Server.part_record.one(part_id)).part.whereabouts)
}

// A mooring's top position, as the page would pass it to be filled.
pub fn opening_on(crew: TestClient, mooring_id: Str) -> Seen<Opening> {
  Seen.of(crew.send(Server.moorings.one(mooring_id)).positions[0].opening)
}

pub fn tags_on(crew: TestClient, mooring_id: Str) -> List<Text> {
  positions = crew.send(Server.moorings.one(mooring_id)).positions
  positions.map(position => Text(position.part?.details.tag else "gap"))
}

// What a mooring's screen gives as outstanding, as the page would pass it to a sign-off.
pub fn shown_on(crew: TestClient, mooring_id: Str) -> List<Fault> {
  lift = crew.send(Server.lifts.under_way(mooring_id)) else panic("it's on deck")
  lift.outstanding.map(it => it.fault)
}

// Signs off the lift that's under way, from a screen that's up to date.
pub fn sign_off(crew: TestClient, mooring_id: Str, reason: Reason = "") {
  lift = crew.send(Server.lifts.under_way(mooring_id)) else panic("it's on deck")
  crew.send(Server.lifts.sign_off(mooring_id, lift.id, shown_on(crew, mooring_id), reason))
}

pub fn condition_of(crew: TestClient, mooring_id: Str) -> Text {
  crew.send(Server.moorings.one(mooring_id)).condition.label
}
