// A believable harbor, for taking screenshots with `stet eval`.
import server/scenarios { TestClient }
import ../share/gear { Millimeters, Spec }
import ../share/wording { BoatName, MooringName, PositionName, Tag }
import ./fitting
import ./moorings { Details }
import ./readings { SheetLine }
import ./test_harbor { date, list_part, seen }

// `loss` is in tenths of a millimeter a year, in sheltered water.
data Layout { name: PositionName, spec: Spec, loss: Int }

const layout = [
  Layout {
    name: "Buoy shackle",
    spec: Spec { kind: :shackle, size: 19.0, discard: 14.5 },
    loss: 5,
  },
  Layout { name: "Swivel", spec: Spec { kind: :swivel, size: 22.0, discard: 17.0 }, loss: 7 },
  Layout { name: "Riser chain", spec: Spec { kind: :chain, size: 16.0, discard: 12.0 }, loss: 8 },
  Layout {
    name: "Joining shackle",
    spec: Spec { kind: :shackle, size: 22.0, discard: 17.0 },
    loss: 9,
  },
  Layout { name: "Ground chain", spec: Spec { kind: :chain, size: 28.0, discard: 21.0 }, loss: 6 },
  Layout { name: "Sinker ring", spec: Spec { kind: :ring, size: 32.0, discard: 24.0 }, loss: 4 },
]

// `exposure` is a percentage of the wear in sheltered water.
table Berth | title: MooringName | boat: BoatName  | next_lift: Str | years: Int | exposure: Int {
  a1        | "A1"               | "Puffin"        | "2027-05-14"   | 4          | 150
  a2        | "A2"               | "Morning Star"  | "2027-03-19"   | 3          | 100
  a3        | "A3"               | "Kittiwake"     | "2027-09-08"   | 4          | 133
  b1        | "B1"               | "Lady Margaret" | "2027-02-12"   | 3          | 90
  b2        | "B2"               | "Osprey"        | "2027-10-21"   | 3          | 110
  b3        | "B3"               | "Second Wind"   | "2028-01-17"   | 1          | 100
  c1        | "C1"               | "Harbor launch" | "2027-06-02"   | 4          | 70
  v1        | "Visitor 1"        | ""              | "2027-04-09"   | 5          | 148
}

// Returns the moorings' ids.
pub fn sample_harbor(office: TestClient, deckhand: TestClient) -> List<Text> {
  ids = Berth.all.map(berth => add(office, deckhand, berth))
  swivel = office.send(Server.moorings.one(ids[4])).positions[1].part else panic("it was listed")
  deckhand.send(Server.fitting.put_ashore(seen(deckhand, swivel.id), :keep))
  ids
}

fn add(office: TestClient, deckhand: TestClient, berth: Berth) -> Text {
  next_lift = date(berth.next_lift)
  details = Details {
    name: berth.title,
    boat: berth.boat,
    note: "7 m at high water, on a 2 t block",
    next_lift,
  }

  id = office.send(Server.moorings.add(details))
  var part_ids = List<Text>()
  for i, part in layout {
    tag = Tag.of("{part.spec.kind.label.first_bytes(2).upper_ascii()}-{Int(berth) + 1}0{i + 1}")
      else panic("it's short")
    part_ids.push(list_part(office, id, part.name, tag, part.spec))
  }

  for year in 0..berth.years {
    day = next_lift.plus_months(12 * (year - berth.years)) else panic("it's recent")
    lines = List.filled_by(layout.size, i => {
      worn = layout[i].loss * berth.exposure * year * (year + 8) / 1100
      SheetLine {
        part_id: part_ids[i],
        thickness: Millimeters.units(layout[i].spec.size.units - worn),
      }
    })

    _ = deckhand.send(Server.readings.record(day, lines))
  }

  id
}
