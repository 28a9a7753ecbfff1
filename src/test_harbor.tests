// What the scenes use to set up a harbor, work on it and read it back, all by calls to the server.
// In a scene, today is Monday, March 1, 2027.
import calls { Edit, Seen }
import time
import server/scenarios { TestClient }
import ../share/gear { Spec, Thickness }
import ../share/part_survey { PartDetails }
import ../share/schedule { LiftInterval }
import ../share/sightings { Opening, Whereabouts }
import ../share/wear { Verdict }
import ../share/wording { MooringName, PositionName, Reason, Tag }
import ./account { joined }
import ./choices
import ./inspection
import ./inventory
import ./lifts
import ./moorings { Details }
import ./outstanding { Fault }
import ./overview
import ./part_record
import ./parts
import ./people { invited }
import ./positions { Listing }
import ./readings { SheetLine }
import ./work

pub const chain = Spec { kind: :chain, size: 19.0, discard: 14.0 }

pub fn date(text: Str) -> time.Date { time.Date.parse(text) else panic("that isn't a date") }

// Moves the server's clock by whole days. After a month or more, everyone has to sign in again.
pub fn change_date(from: Str, to: Str) {
  scenarios.move_clock(date(to).start_of_day() - date(from).start_of_day())
}

pub fn harbormaster() -> TestClient { invited("hal", :harbormaster).0 }

// Sets the date to January 1, 2027, and returns the harbormaster and two deckhands, Dee and Bo.
pub fn crew_at_new_year() -> (TestClient, TestClient, TestClient) {
  change_date("2027-03-01", "2027-01-01")
  (harbormaster(), joined("dee"), joined("bo"))
}

pub fn mooring(name: MooringName, next_lift: Str) -> Details {
  Details { name, boat: "", note: "", next_lift: date(next_lift) }
}

// Returns the mooring's id.
pub fn add_mooring(office: TestClient, name: MooringName, next_lift: Str) -> Text {
  office.send(Server.moorings.add(mooring(name, next_lift)))
}

pub fn set_lift(office: TestClient, mooring_id: Str, day: Str) {
  was = office.send(Server.moorings.one(mooring_id)).details
  _ = office.send(Server.moorings.update(mooring_id, Edit.of(was, Details {
    ..was,
    next_lift: date(day),
  })))
}

pub fn set_interval(office: TestClient, mooring_id: Str, interval: LiftInterval) {
  was = office.send(Server.moorings.one(mooring_id)).details
  _ = office.send(Server.moorings.update(mooring_id, Edit.of(was, Details { ..was, interval })))
}

// Returns the part's id.
pub fn list_part(
  office: TestClient,
  mooring_id: Str,
  name: PositionName,
  tag: Tag,
  spec: Spec = chain,
) -> Text {
  office.send(Server.positions.list_part(mooring_id, Listing {
    name,
    part: PartDetails { tag, spec },
  }))
}

// Adds a spare, and returns its id.
pub fn stock(office: TestClient, tag: Tag, spec: Spec = chain) -> Text {
  office.send(Server.parts.add_spare(PartDetails { tag, spec }))
}

pub fn measure(crew: TestClient, part_id: Str, day: Str, thickness: Thickness) {
  _ = crew.send(Server.readings.record(date(day), [SheetLine { part_id, thickness }]))
}

pub fn remove_mooring(office: TestClient, mooring_id: Str) {
  openings = office.send(Server.moorings.one(mooring_id)).positions.map(it => it.opening)
  office.send(Server.moorings.remove(mooring_id, Seen.of(openings)))
}

// A part, as the page would pass it to be moved.
pub fn seen(crew: TestClient, part_id: Str) -> Seen<Whereabouts> {
  Seen.of(crew.send(Server.part_record.one(part_id)).part.whereabouts)
}

// A mooring's top position, as the page would pass it to be filled.
pub fn opening_on(crew: TestClient, mooring_id: Str) -> Seen<Opening> {
  Seen.of(crew.send(Server.moorings.one(mooring_id)).positions[0].opening)
}

// What a mooring's screen gives as outstanding, as the page would pass it to a sign-off.
pub fn shown_on(crew: TestClient, mooring_id: Str) -> List<Fault> {
  lift = crew.send(Server.lifts.under_way(mooring_id)) else panic("it's on deck")
  lift.outstanding.map(it => it.fault)
}

// Signs off the lift that's under way, from a screen that's up to date.
pub fn sign_off(crew: TestClient, mooring_id: Str, reason: Reason = "") {
  lift = crew.send(Server.lifts.under_way(mooring_id)) else panic("it's on deck")
  crew.send(Server.lifts.sign_off(mooring_id, lift.id, shown_on(crew, mooring_id), reason))
}

// The rest of this file reads the harbor back.

// A part's readings, as in "2027-01-01 13.5". With `by`, it's only those that that person entered.
pub fn readings_of(crew: TestClient, part_id: Str, by: Str? = none) -> List<Text> {
  readings = crew.send(Server.part_record.one(part_id)).readings
  readings.filter(it => by is none or it.author == by).map(it => "{it.day} {it.thickness}")
}

// How many inspections each of a mooring's parts has had, from the buoy down.
pub fn inspections_on(crew: TestClient, mooring_id: Str) -> List<Int> {
  positions = crew.send(Server.moorings.one(mooring_id)).positions
  positions.filter_map(position => position.part?.inspections.size)
}

pub fn tags_on(crew: TestClient, mooring_id: Str) -> List<Text> {
  positions = crew.send(Server.moorings.one(mooring_id)).positions
  positions.map(position => Text(position.part?.details.tag else "gap"))
}

pub fn due_on(crew: TestClient, mooring_id: Str) -> Text {
  crew.send(Server.moorings.one(mooring_id)).details.next_lift.text()
}

pub fn condition_of(crew: TestClient, mooring_id: Str) -> Text {
  crew.send(Server.moorings.one(mooring_id)).condition.label
}

// Where each part is, in the order that they were listed.
pub fn places(crew: TestClient) -> Text {
  crew.send(Server.inventory.list()).map(it => it.place).join(", ")
}

pub fn verdicts_on(crew: TestClient, mooring_id: Str) -> List<Verdict> {
  crew.send(Server.moorings.one(mooring_id)).positions.filter_map(it => it.verdict)
}

// Expects every query to give this verdict for the top part of the harbor's only mooring.
pub fn expect_everywhere(crew: TestClient, mooring_id: Str, part_id: Str, verdict: Verdict) {
  expect crew.send(Server.moorings.one(mooring_id)).positions[0].verdict == verdict
  expect crew.send(Server.inspection.subject(mooring_id)).mooring?.positions[0].verdict == verdict
  expect crew.send(Server.overview.harbor()).moorings[0].verdicts == [some(verdict)]
  expect crew.send(Server.part_record.one(part_id)).location is :fitted(it)
    and it.verdict == verdict
  expect crew.send(Server.inventory.list()).first_where(it => it.id == part_id)?.verdict == verdict
  expect crew.send(Server.choices.destinations(part_id))[0].verdict == verdict
  expect crew.send(Server.work.list()).sum(it => it.jobs.size)
    == if verdict.is_marked() or verdict is :unmeasured { 1 } else { 0 }
}
