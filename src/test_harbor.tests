// What the scenes use to set up a harbor. In a scene, today is Monday, March 1, 2027.
import time
import server/scenarios { TestClient }
import ../share/wording { MooringName }
import ./moorings { Details }
import ./people { invited }

pub fn date(text: Str) -> time.Date { time.Date.parse(text) else panic("that isn't a date") }

pub fn harbormaster() -> TestClient { invited("hal", :harbormaster).0 }

pub fn mooring(name: MooringName, next_lift: Str) -> Details {
  Details { name, boat: "", note: "", next_lift: date(next_lift) }
}
