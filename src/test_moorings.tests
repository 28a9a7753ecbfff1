// Ready-made moorings for scenes, with their parts and readings.
import server/scenarios { TestClient }
import ../share/gear { Thickness }
import ../share/wording { Tag }
import ./fitting
import ./lifts
import ./test_harbor { add_mooring, list_part, measure, seen, sign_off }

// Returns the ids of A1, which is due on January 1, 2028, and of C-1, which is sound in its riser.
pub fn sound_riser(office: TestClient) -> (Text, Text) {
  a1 = add_mooring(office, "A1", "2028-01-01")
  c1 = list_part(office, a1, "Riser", "C-1")
  measure(office, c1, "2025-01-01", 18.0)
  measure(office, c1, "2026-01-01", 17.5)
  (a1, c1)
}

// Returns the ids of A1, B2, and the chains in their risers. C-1 is good until September 1, which
// is after B2's lift and before A1's. C-2 would last on either.
pub fn two_risers(office: TestClient) -> (Text, Text, Text, Text) {
  (a1, b2) = (add_mooring(office, "A1", "2028-01-01"), add_mooring(office, "B2", "2027-06-01"))
  (c1, c2) = (list_part(office, a1, "Riser", "C-1"), list_part(office, b2, "Riser", "C-2"))
  measure(office, c1, "2025-01-01", 18.0)
  measure(office, c1, "2026-01-01", 16.5)
  measure(office, c2, "2025-01-01", 19.0)
  measure(office, c2, "2026-01-01", 18.5)
  (a1, b2, c1, c2)
}

// Lists a chain that was 18 mm on the first day of 2026, and `latest` a year later.
pub fn wearing(office: TestClient, mooring_id: Str, tag: Tag, latest: Thickness) -> ignorable Text {
  id = list_part(office, mooring_id, tag, tag)
  measure(office, id, "2026-01-01", 18.0)
  measure(office, id, "2027-01-01", latest)
  id
}

// A mooring in each condition. The discard thickness is 14 mm throughout.
pub fn mixed_harbor(office: TestClient) {
  wearing(office, add_mooring(office, "Sound", "2027-03-31"), "C-1", 17.0)
  _ = list_part(office, add_mooring(office, "New", "2027-03-01"), "Riser", "C-2")
  wearing(office, add_mooring(office, "Late", "2027-02-28"), "C-3", 17.0)
  gapped = add_mooring(office, "Gap", "2027-04-01")
  office.send(Server.fitting.put_ashore(seen(office, wearing(office, gapped, "C-4", 17.0)), :keep))
  worn = add_mooring(office, "Worn", "2027-09-01")
  wearing(office, worn, "C-5", 13.0)
  wearing(office, worn, "C-6", 17.0)
  wearing(office, worn, "C-7", 15.0)
}

// Dee raises A1 and reads only C-1, and the harbormaster signs it off. Returns the ids of A1, C-1
// and C-2.
pub fn fouled_lift(office: TestClient, dee: TestClient) -> (Text, Text, Text) {
  a1 = add_mooring(office, "A1", "2027-01-01")
  (c1, c2) = (list_part(office, a1, "Riser", "C-1"), list_part(office, a1, "Tail", "C-2"))
  for id in [c1, c2] {
    measure(dee, id, "2025-01-01", 19.0)
    measure(dee, id, "2026-01-01", 18.5)
  }

  _ = dee.send(Server.lifts.raise(a1))
  measure(dee, c1, "2027-01-01", 18.0)
  expect sign_off(office, a1, reason: " ") fails e and e.message.starts_with("Give a reason")
  sign_off(office, a1, reason: "Fouled")
  (a1, c1, c2)
}
