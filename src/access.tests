import calls { Edit }
import server/access_test { Customer }
import server/scenarios { TestClient, anonymous }
import server/two_worlds
import ../share/gear { Kind, Spec }
import ../share/wording { Tag }
import ./account { joined, signed_in }
import ./main { play }
import ./parts { PartDetails }
import ./people { invited }
import ./test_harbor { add_mooring, chain, list_part }

// This fails if a user can see or change what's another's, or use what's only for staff. It finds
// each export by itself. The whole crew works on one harbor, so its routes are listed as shared.
test "each route keeps users apart" with scenarios {
  set_time_limit(5m)
  access_test.run(play, set_up_users, [
    :shared("/_calls/account/join"),
    :shared("/_calls/reset/*"),
    :shared("/_calls/choices/*"),
    :shared("/_calls/fitting/*"),
    :shared("/_calls/inventory/*"),
    :shared("/_calls/logbook/*"),
    :shared("/_calls/moorings/*"),
    :shared("/_calls/overview/*"),
    :shared("/_calls/part_record/*"),
    :shared("/_calls/positions/reorder"),
    :shared("/_calls/readings/*"),
    :shared("/_calls/work/*"),
    :shared("/readings.csv"),
  ])
}

// The test above lets a `:shared` route send anything. This one plays a scene twice, changing only
// a secret, and fails if any route then sends an outsider something different. Copy it for each
// thing that your app hides, such as a private title or a bid.
test "only staff can tell what a member's email address is" with scenarios {
  set_time_limit(5m)
  two_worlds.run(play, worlds => {
    (admin, (bo, _)) = (signed_in("admin"), invited("bo"))
    _ = worlds.secretly_either(
      owner: admin,
      outsiders: [bo, anonymous()],
      () => admin.post_call(Server.people.invite("Ann", "ann@example.com", :deckhand)),
      () => admin.post_call(Server.people.invite("Ann", "amy@example.com", :deckhand)),
    )
  })
}

// List what a lower role may use after `except`, so that a route that's added later is refused too.
const only_for_admins = """
  /_calls/people/* except /_calls/people/list /_calls/people/invite /_calls/people/withdraw
  /_calls/people/set_disabled
  """

// This is called for each of two users, on one server. If the test can't make an export work, it
// prints a line to add here, and a release waits for that.
fn set_up_users(name: Str) -> Customer {
  (user, signed_out, admin) = (joined(name), joined("old-{name}"), signed_in("admin"))
  expect signed_out.post("/_calls/sign_out", "").status() == 204
  ((clerk, _), (leaver, leaver_id)) =
    (invited("clerk-{name}", :harbormaster), invited("left-{name}", :harbormaster))
  set_up_mooring(admin, name)
  Customer {
    people: [user],
    staff: [copy admin, copy clerk],  // They may see every user's data.
    staff_only: [
      "/_calls/people/*",
      "/_calls/parts/*",
      "/_calls/positions/* except /_calls/positions/reorder",
      "/_calls/moorings/* except /_calls/moorings/one",
    ],
    refused: [(signed_out, "/_calls/account/me"), (clerk, only_for_admins)],
    leavers: [(leaver, admin.new_call(Server.people.set_disabled(leaver_id, true)))],
  }
}

// Makes the calls that the test can't find arguments for by itself.
fn set_up_mooring(admin: TestClient, name: Str) {
  tag = Tag.of("C-{name}") else panic("that's short enough")
  mooring_id = add_mooring(admin, tag, "2027-06-01")
  part_id = list_part(admin, mooring_id, "Riser", tag)
  var details = PartDetails { tag, spec: chain }
  for kind in Kind.all.reversed() {
    changed = PartDetails { tag, spec: Spec { ..chain, kind } }
    details = admin.send(Server.parts.update(part_id, Edit.of(details, changed)))
  }
}
