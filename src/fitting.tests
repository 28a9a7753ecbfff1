import tasks
import server/scenarios
import ../share/gear { Spec }
import ./account { joined }
import ./inventory
import ./main { play }
import ./test_harbor {
  add_mooring, chain, harbormaster, list_part, measure, opening_on, seen, stock, tags_on,
}
import ./moorings
import ./work

with scenarios

test "a part's readings follow it to another mooring, where it's judged by that one's lift" {
  play(() => {
    (office, ann) = (harbormaster(), joined("ann"))
    (a1, b2) = (add_mooring(office, "A1", "2027-06-01"), add_mooring(office, "B2", "2028-06-01"))
    (c1, _) = (list_part(office, a1, "Riser", "C-1"), list_part(office, b2, "Riser", "C-2"))
    measure(ann, c1, "2026-01-01", 18.0)
    measure(ann, c1, "2027-01-01", 16.0)
    before = copy ann.send(Server.moorings.one(a1)).positions[0]
    ann.send(Server.fitting.fit(seen(ann, c1), opening_on(ann, b2), :keep))

    after = copy ann.send(Server.moorings.one(b2)).positions[0]
    expect after.part?.inspections == before.part?.inspections and after.part?.inspections.size == 2
    expect before.verdict == :sound and after.verdict == :wont_last
    expect tags_on(ann, a1) == ["gap"] and tags_on(ann, b2) == ["C-1"]
  })
}

test "of four deckhands who fit the same part at once, just one succeeds" {
  play(() => {
    office = harbormaster()
    c1 = list_part(office, add_mooring(office, "A1", "2027-06-01"), "Riser", "C-1")
    names: List<Tag> = ["ann", "bo", "cy", "di"]
    crew = names.map(name => joined(name))
    targets = names.map(name => add_mooring(office, name, "2027-06-01"))
    for i, name in names { _ = list_part(office, targets[i], "Riser", name) }
    fits = targets.map(id => Server.fitting.fit(seen(office, c1), opening_on(office, id), :scrap))

    simulate(only: [], () => {
      replies = tasks.map_index(crew.size, i => crew[i].post_call(fits[i]))
      expect replies.count(reply => reply.status() == 200) == 1
      expect replies.count(reply => reply.contains("has already moved C-1 from A1 (Riser)")) == 3

      // Those who lost still have their old parts.
      for i, reply in replies {
        expect tags_on(office, targets[i]) == [if reply.status() == 200 { "C-1" } else { names[i] }]
      }
    })
  })
}

// What a second deckhand does to C-1, or to B2's position, while the first fits one to the other.
type Rival = adds_as_extra | scraps | fits_spare | fits_new

test "if two deckhands reach for the same part or position in different ways, just one succeeds" {
  play(() => {
    (office, ann, bo) = (harbormaster(), joined("ann"), joined("bo"))
    (a1, b2) = (add_mooring(office, "A1", "2027-06-01"), add_mooring(office, "B2", "2027-06-01"))
    _ = (list_part(office, a1, "Riser", "C-0"), list_part(office, b2, "Riser", "C-2"))
    (c1, c3) = (seen(office, stock(office, "C-1")), seen(office, stock(office, "C-3")))
    (riser, rival) = (opening_on(office, b2), each(Rival.all))
    if_bo_wins = match rival {
      :adds_as_extra => "B2 (Riser), A1 (Extra chain), In the store"
      :scraps => "B2 (Riser), Scrapped, In the store"
      :fits_spare => "Scrapped, In the store, B2 (Riser)"
      :fits_new => "Scrapped, In the store, In the store, B2 (Riser)"
    }

    simulate(only: [], () => {
      replies = tasks.map_index(2, i => match (i, rival) {
        (0, _) => ann.post_call(Server.fitting.fit(c1, riser, :scrap))
        (_, :adds_as_extra) => bo.post_call(Server.fitting.fit_as_extra(c1, a1))
        (_, :scraps) => bo.post_call(Server.fitting.put_ashore(c1, :scrap))
        (_, :fits_spare) => bo.post_call(Server.fitting.fit(c3, riser, :scrap))
        (_, :fits_new) => bo.post_call(Server.fitting.fit_new(riser, "C-4", 19.0, :scrap))
      })

      // These are where C-2, C-1, C-3 and any C-4 are.
      places = office.send(Server.inventory.list())[1..].map(it => it.place).join(", ")
      if replies[0].status() == 200 {
        expect replies[1].contains("ann has already")
        expect places == "Scrapped, B2 (Riser), In the store"
      } else {
        expect replies[1].status() == 200 and replies[0].contains("bo has already")
        expect places == if_bo_wins
      }
    })
  })
}

test "a replacement is made whole and once, even if the server crashes or its disk fails" {
  play(() => {
    office = harbormaster()
    a1 = add_mooring(office, "A1", "2027-06-01")
    _ = list_part(office, a1, "Riser", "C-1")
    ann = joined("ann").with_header("idempotency-key", "first-replacement")
    replacing = Server.fitting.fit_new(opening_on(office, a1), "C-2", 19.0, :scrap)
    _ = simulate(() => ann.post_call(replacing))
    ann.send(replacing)
    expect tags_on(office, a1) == ["C-2"]
    expect office.send(Server.logbook.lines(a1, none)).items.count(it => it.author == "ann") == 2
  })
}

test "a second replacement from a screen that's behind doesn't scrap the first" {
  play(() => {
    (office, ann, bo) = (harbormaster(), joined("ann"), joined("bo"))
    a1 = add_mooring(office, "A1", "2027-06-01")
    _ = list_part(office, a1, "Riser", "C-1")
    riser = opening_on(bo, a1)
    ann.send(Server.fitting.fit_new(riser, "C-2", 19.0, :scrap))
    expect bo.send(Server.fitting.fit_new(riser, "C-3", 19.0, :scrap)) fails e
      and e.message.starts_with("ann has already put C-2")
    expect tags_on(bo, a1) == ["C-2"]
  })
}

test "a late request can't take off a part that has been off and on again" {
  play(() => {
    (office, ann) = (harbormaster(), joined("ann"))
    a1 = add_mooring(office, "A1", "2027-06-01")
    c1 = list_part(office, a1, "Riser", "C-1")
    taking_off = Server.fitting.put_ashore(seen(ann, c1), :keep)
    office.send(taking_off)
    office.send(Server.fitting.fit(seen(ann, c1), opening_on(ann, a1), :scrap))
    expect ann.send(taking_off) fails e and e.code == "changed_elsewhere"
  })
}

test "a part isn't fitted if it's too light, of another kind, worn out or there already" {
  play(() => {
    (office, ann) = (harbormaster(), joined("ann"))
    (a1, b2) = (add_mooring(office, "A1", "2027-06-01"), add_mooring(office, "B2", "2027-06-01"))
    c1 = list_part(office, a1, "Riser", "C-1")
    light = list_part(office, b2, "Riser", "C-2", Spec { ..chain, discard: 13.9 })
    ring = list_part(office, b2, "Ring", "R-1", Spec { ..chain, kind: :ring })
    worn = list_part(office, b2, "Tail", "C-3")
    measure(ann, worn, "2027-03-01", 13.9)

    unsuited = "That position needs a chain with a discard thickness of 14.0 mm or more."
    too_thin = "C-3 is below its discard thickness, so it can't be fitted."
    for (id, reason) in [
      (light, unsuited),
      (ring, unsuited),
      (copy worn, too_thin),
      (c1, "C-1 is already there."),
    ] {
      expect ann.send(Server.fitting.fit(seen(ann, id), opening_on(ann, a1), :scrap)) fails e
        and e.message == reason
    }

    expect ann.send(Server.fitting.fit_as_extra(seen(ann, worn), a1)) fails e
      and e.message == too_thin
    expect ann.send(Server.fitting.fit_new(opening_on(ann, a1), "C-4", 13.9, :scrap)) fails e
      and e.message == "That's already below the discard thickness of 14.0 mm."
    expect ann.send(Server.fitting.fit_new(opening_on(ann, a1), "C-1", 19.0, :scrap)) fails e
      and e.message == "There's already a part tagged C-1, in A1 (Riser)."
    expect tags_on(ann, a1) == ["C-1"]
  })
}

test "a scrapped part isn't fitted until the harbormaster brings it back" {
  play(() => {
    (office, ann) = (harbormaster(), joined("ann"))
    a1 = add_mooring(office, "A1", "2027-06-01")
    c1 = list_part(office, a1, "Riser", "C-1")
    ann.send(Server.fitting.put_ashore(seen(ann, c1), :scrap))
    expect office.send(Server.fitting.fit_as_extra(seen(ann, c1), a1)) fails e
      and e.message == "C-1 has been scrapped."
    expect ann.send(Server.fitting.put_ashore(seen(ann, c1), :keep)) fails e
      and e.kind is :forbidden

    office.send(Server.fitting.put_ashore(seen(ann, c1), :keep))
    ann.send(Server.fitting.fit_as_extra(seen(ann, c1), a1))
    expect tags_on(ann, a1) == ["gap", "C-1"]
  })
}

test "only a harbormaster can fit an extra to a mooring that has no positions" {
  play(() => {
    (office, ann) = (harbormaster(), joined("ann"))
    (a1, spare) = (add_mooring(office, "A1", "2028-01-01"), stock(office, "C-1"))
    measure(ann, spare, "2026-03-01", 19.0)
    measure(ann, spare, "2027-03-01", 18.8)
    adding = Server.fitting.fit_as_extra(seen(ann, spare), a1)
    expect ann.send(adding) fails e
      and e.message == "The harbormaster has to list this mooring's parts first."
    expect ann.send(Server.inventory.list()).map(it => it.place) == ["In the store"]
    expect ann.send(Server.work.list()).map(it => it.id) == [a1]

    office.send(adding)
    expect tags_on(ann, a1) == ["C-1"]
  })
}
