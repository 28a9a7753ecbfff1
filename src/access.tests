import calls { Edit, Seen }
import server/access_test { Customer }
import server/scenarios { TestClient, anonymous }
import server/two_worlds
import ../share/gear { Kind, Spec }
import ../share/part_survey { PartDetails }
import ../share/wording { Tag }
import ./account { joined, signed_in }
import ./coming_lifts
import ./fitting
import ./harbor_clock
import ./inspection
import ./lift_records
import ./lifts
import ./main { play }
import ./moorings
import ./parts
import ./people { invited }
import ./positions
import ./readings { SheetLine }
import ./test_harbor { add_mooring, chain, date, list_part, opening_on, seen, stock }
import ./overview
import ./part_record
import ./inventory
import ./work
import ./logbook
import ./choices

// This fails if a user can see or change what's another's, or use what's only for staff. It finds
// each export by itself. The whole crew works on one harbor, so its routes are listed as shared.
test "each route keeps users apart" with scenarios {
  set_time_limit(5m)
  access_test.run(play, set_up_users, [
    :shared("/_calls/account/join"),
    :shared("/_calls/reset/*"),
    :shared("/_calls/choices/*"),
    :shared("/_calls/coming_lifts/*"),
    :shared("/_calls/fitting/*"),
    :shared("/_calls/harbor_clock/*"),
    :shared("/_calls/inspection/*"),
    :shared("/_calls/inventory/*"),
    :shared("/_calls/lift_records/*"),
    :shared("/_calls/lifts/*"),
    :shared("/_calls/logbook/*"),
    :shared("/_calls/moorings/*"),
    :shared("/_calls/overview/*"),
    :shared("/_calls/part_record/*"),
    :shared("/_calls/positions/reorder"),
    :shared("/_calls/readings/*"),
    :shared("/_calls/work/*"),
    :shared("/readings.csv"),
  ])
}

// The test above lets a `:shared` route send anything. This one plays a scene twice, changing only
// a secret, and fails if any route then sends an outsider something different.
test "only a harbormaster can tell what someone's email address is" with scenarios {
  set_time_limit(5m)
  two_worlds.run(play, worlds => {
    (admin, (bo, _)) = (signed_in("admin"), invited("bo"))
    _ = worlds.secretly_either(
      owner: admin,
      outsiders: [copy bo, anonymous()],
      () => admin.post_call(Server.people.invite("Ann", "ann@example.com", :deckhand)),
      () => admin.post_call(Server.people.invite("Ann", "amy@example.com", :deckhand)),
    )

    // The test can't make up arguments for these.
    (a1, spare) = (add_mooring(admin, "A1", "2027-06-01"), stock(admin, "C-2"))
    _ = list_part(admin, a1, "Riser", "C-1")
    b2 = add_mooring(admin, "B2", "2027-06-01")
    (upper, lower) = (list_part(admin, b2, "Riser", "C-4"), list_part(admin, b2, "Tail", "C-5"))
    details = PartDetails { tag: "C-2", spec: chain }
    for outsider in [copy bo, anonymous()] {
      _ = outsider.post_call(Server.fitting.fit(seen(admin, spare), opening_on(admin, a1), :keep))
      _ = outsider.post_call(Server.fitting.fit_new(opening_on(admin, a1), "C-3", 19.0, :keep))
      _ = outsider.post_call(Server.fitting.swap(seen(admin, upper), seen(admin, lower)))
      _ = outsider.post_call(Server.positions.remove(opening_on(admin, a1)))
      order = [opening_on(admin, a1).value.position_id]
      _ = outsider.post_call(Server.positions.reorder(a1, Seen.of(order), order))
      _ = outsider.post_call(Server.moorings.remove(a1, Seen.of([opening_on(admin, a1).value])))
      _ = outsider.post_call(Server.readings.record(date("2027-03-01"), [
        SheetLine { part_id: spare, thickness: 18.0 },
      ]))
      _ = outsider.post_call(Server.parts.update(seen(admin, spare), Edit.of(details, details)))
    }
  })
}

// The first test doesn't look at what a `:shared` route sends.
test "neither a stranger nor someone who has left can see or touch the harbor" with scenarios {
  play(() => {
    (admin, (leaver, leaver_id)) = (signed_in("admin"), invited("bo"))
    a1 = add_mooring(admin, "A1", "2027-06-01")
    c1 = list_part(admin, a1, "Riser", "C-1")
    admin.send(Server.people.set_disabled(leaver_id, true))
    for outsider in [leaver, anonymous()] {
      replies = [
        outsider.post_call(Server.overview.harbor()),
        outsider.post_call(Server.moorings.one(a1)),
        outsider.post_call(Server.harbor_clock.tell()),
        outsider.post_call(Server.inspection.subject(a1)),
        outsider.post_call(Server.part_record.one(c1)),
        outsider.post_call(Server.inventory.list()),
        outsider.post_call(Server.work.list()),
        outsider.post_call(Server.coming_lifts.list()),
        outsider.post_call(Server.logbook.lines(none, none)),
        outsider.post_call(Server.choices.spares(opening_on(admin, a1).value.position_id)),
        outsider.post_call(Server.choices.destinations(c1)),
        outsider.post_call(
          Server.choices.swap_preview(seen(admin, c1).value, seen(admin, c1).value)
        ),
        outsider.post_call(Server.lift_records.list(a1)),
        outsider.post_call(Server.lifts.raise(a1)),
        outsider.post_call(Server.lifts.under_way(a1)),
        outsider.post_call(Server.fitting.put_ashore(seen(admin, c1), :scrap)),
        outsider.post_call(Server.fitting.swap(seen(admin, c1), seen(admin, c1))),
        outsider.post_call(Server.readings.record(date("2027-03-01"), [
          SheetLine { part_id: c1, thickness: 18.0 },
        ])),
      ]

      expect replies.all(reply => reply.status() == 401)
    }
  })
}

// List what a lower role may use after `except`, so that a route that's added later is refused too.
const only_for_admins = """
  /_calls/people/* except /_calls/people/list /_calls/people/invite /_calls/people/withdraw
  /_calls/people/set_disabled
  """

// This is called for each of two users, on one server. If the test can't make an export work, it
// prints a line to add here, and a release waits for that.
fn set_up_users(name: Str) -> Customer {
  (user, signed_out, admin) = (joined(name), joined("old-{name}"), signed_in("admin"))
  expect signed_out.post("/_calls/sign_out", "").status() == 204
  ((clerk, _), (leaver, leaver_id)) =
    (invited("clerk-{name}", :harbormaster), invited("left-{name}", :harbormaster))
  set_up_mooring(admin, name)
  Customer {
    people: [user],
    staff: [copy admin, copy clerk],  // They may see every user's data.
    staff_only: [
      "/_calls/people/*",
      "/_calls/parts/*",
      "/_calls/positions/* except /_calls/positions/reorder",
      "/_calls/moorings/* except /_calls/moorings/one",
    ],
    refused: [(signed_out, "/_calls/account/me"), (clerk, only_for_admins)],
    leavers: [(leaver, admin.new_call(Server.people.set_disabled(leaver_id, true)))],
  }
}

// Makes the calls that the test can't find arguments for by itself.
fn set_up_mooring(admin: TestClient, name: Str) {
  tag = Tag.of("C-{name}") else panic("that's short enough")
  mooring_id = add_mooring(admin, tag, "2027-06-01")
  part_id = list_part(admin, mooring_id, "Riser", tag)
  var details = PartDetails { tag, spec: chain }
  for kind in Kind.all.reversed() {
    changed = PartDetails { tag, spec: Spec { ..chain, kind } }
    details = admin.send(Server.parts.update(seen(admin, part_id), Edit.of(details, changed)))
  }

  admin.send(Server.fitting.put_ashore(seen(admin, part_id), :keep))
  admin.send(Server.positions.remove(opening_on(admin, mooring_id)))
  admin.send(Server.moorings.remove(mooring_id, Seen.of([])))
}
