// Swapping two parts. Today is January 1, 2027.
import tasks
import server/scenarios { TestClient }
import ../share/gear { Spec }
import ./choices
import ./fitting
import ./lift_records
import ./lifts
import ./logbook
import ./main { play }
import ./moorings
import ./part_record
import ./test_harbor {
  chain, change_date, condition_of, crew_at_new_year, due_on, list_part, measure, opening_on,
  places, seen, set_interval, shown_on, sign_off, stock, tags_on,
}
import ./test_moorings { two_risers }

with scenarios

fn swap(crew: TestClient, part_id: Str, other_id: Str) {
  crew.send(Server.fitting.swap(seen(crew, part_id), seen(crew, other_id)))
}

fn swaps_in(crew: TestClient, about: Str) -> List<Text> {
  lines = crew.send(Server.logbook.lines(Text(about), none)).items.filter(it => it.topic is :move)
  lines.map(it => "{it.author} {it.text}")
}

test "a swap within one mooring leaves its positions as they were, and is in its history once" {
  play(() => {
    (office, dee, _) = crew_at_new_year()
    (a1, _, c1, _) = two_risers(office)
    c3 = list_part(office, a1, "Tail", "C-3", Spec { ..chain, size: 22.0 })
    swap(dee, c1, c3)
    positions = dee.send(Server.moorings.one(a1)).positions
    expect positions.map(it => "{it.name}, {it.opening.spec.text()}")
      == ["Riser, 19 mm chain", "Tail, 22 mm chain"]
    expect tags_on(dee, a1) == ["C-3", "C-1"]
    expect swaps_in(dee, a1) == ["dee swapped C-1 from A1 (Riser) with C-3 from A1 (Tail)"]
  })
}

test "neither part has a stay ashore" {
  play(() => {
    (office, dee, _) = crew_at_new_year()
    (_, _, c1, c2) = two_risers(office)
    swap(dee, c1, c2)
    change_date("2027-01-01", "2027-01-10")
    for id in [c1, c2] {
      expect dee.send(Server.part_record.one(id)).part.stays.is_empty()
    }
  })
}

test "a swap that would fit a part where it mayn't go is refused from either end, and changes nothing" {
  play(() => {
    (office, dee, _) = crew_at_new_year()
    (_, b2, c1, c2) = two_risers(office)
    heavy = list_part(office, b2, "Ground chain", "C-3", Spec { ..chain, discard: 14.1 })
    (spare, scrapped) = (stock(office, "C-4"), stock(office, "C-5"))
    dee.send(Server.fitting.put_ashore(seen(dee, scrapped), :scrap))
    measure(dee, c2, "2027-01-01", 13.9)
    before = (places(dee), dee.send(Server.logbook.lines(none, none)))

    for (id, reason) in [
      (
        heavy,
        "C-1 can't go in B2 (Ground chain), which needs a chain with a discard thickness of 14.1 mm or more.",
      ),
      (c2, "C-2 is below its discard thickness, so it can't be fitted."),
      (spare, "Only parts that are on moorings can be swapped."),
      (scrapped, "C-5 has been scrapped."),
      (copy c1, "C-1 is already there."),
    ] {
      expect swap(dee, c1, id) fails e and e.message == reason
      expect swap(dee, id, c1) fails e and e.message == reason
      expect dee.send(Server.choices.swap_preview(seen(dee, c1).value, seen(dee, id).value))
        == :refused(reason)
    }

    expect (places(dee), dee.send(Server.logbook.lines(none, none))) == before
  })
}

test "a swap that would fit a worn-out or too light part is refused within one mooring too" {
  play(() => {
    (office, dee, _) = crew_at_new_year()
    (a1, _, c1, _) = two_risers(office)
    heavy = list_part(office, a1, "Tail", "C-3", Spec { ..chain, discard: 14.1 })
    worn = list_part(office, a1, "Ground chain", "C-4")
    measure(dee, worn, "2027-01-01", 13.9)
    expect swap(dee, c1, heavy) fails e and e.message.starts_with("C-1 can't go in A1 (Tail)")
    expect swap(dee, c1, worn) fails e and e.message.starts_with("C-4 is below its discard")
    expect tags_on(dee, a1) == ["C-1", "C-3", "C-4"]
  })
}

// What Bo does while Dee swaps C-1 with C-2. C-3 is in A1's tail.
type Rival = swaps_from_other_end | swaps_with_third | replaces | takes_off | adds_as_extra

test "if someone else reaches for either part at the same moment, just one of them succeeds" {
  play(() => {
    (office, dee, bo) = crew_at_new_year()
    (a1, b2, first, second) = two_risers(office)
    c3 = seen(bo, list_part(office, a1, "Tail", "C-3"))
    (c1, c2, riser, rival) =
      (seen(bo, first), seen(bo, second), opening_on(bo, b2), each(Rival.all))
    swapped = "B2 (Riser), A1 (Riser), A1 (Tail)"
    if_bo_wins = match rival {
      :swaps_from_other_end => swapped
      :swaps_with_third => "A1 (Riser), A1 (Tail), B2 (Riser)"
      :replaces => "A1 (Riser), Scrapped, A1 (Tail), B2 (Riser)"
      :takes_off => "In the store, B2 (Riser), A1 (Tail)"
      :adds_as_extra => "A1 (Riser), A1 (Extra chain), A1 (Tail)"
    }

    simulate(only: [], () => {
      replies = tasks.map_index(2, i => match (i, rival) {
        (0, _) => dee.post_call(Server.fitting.swap(c1, c2))
        (_, :swaps_from_other_end) => bo.post_call(Server.fitting.swap(c2, c1))
        (_, :swaps_with_third) => bo.post_call(Server.fitting.swap(c3, c2))
        (_, :replaces) => bo.post_call(Server.fitting.fit_new(riser, "C-4", 19.0, :scrap))
        (_, :takes_off) => bo.post_call(Server.fitting.put_ashore(c1, :keep))
        (_, :adds_as_extra) => bo.post_call(Server.fitting.fit_as_extra(c2, a1))
      })

      if replies[0].status() == 200 {
        expect replies[1].contains("dee has already swapped C-1") and places(office) == swapped
      } else {
        expect replies[1].status() == 200 and replies[0].contains("bo has already")
        expect places(office) == if_bo_wins
      }
    })
  })
}

test "a swap is made whole and once, even if the server crashes or its disk fails" {
  play(() => {
    (office, deckhand, _) = crew_at_new_year()
    (a1, _, c1, c2) = two_risers(office)
    dee = deckhand.with_header("idempotency-key", "first-swap")
    swapping = Server.fitting.swap(seen(office, c1), seen(office, c2))
    _ = simulate(() => dee.post_call(swapping))
    expect places(office) is "A1 (Riser), B2 (Riser)" | "B2 (Riser), A1 (Riser)"
    dee.send(swapping)
    expect places(office) == "B2 (Riser), A1 (Riser)" and swaps_in(office, a1).size == 1
  })
}

test "a part that's swapped onto a mooring on deck has to be read before a deckhand signs off" {
  play(() => {
    (office, dee, bo) = crew_at_new_year()
    (_, b2, c1, c2) = two_risers(office)
    set_interval(office, b2, 6)
    lift = bo.send(Server.lifts.raise(b2))
    measure(bo, c2, "2027-01-01", 18.0)
    expect due_on(bo, b2) == "2027-07-01" and shown_on(bo, b2).is_empty()

    swap(dee, c1, c2)
    expect bo.send(Server.lifts.sign_off(b2, lift, [], "")) fails e
      and e.message == "It can't be signed off yet. C-1 has no reading from Jan 1, 2027 or later."
    measure(bo, c1, "2027-01-01", 15.0)
    sign_off(bo, b2)
    expect bo.send(Server.lift_records.list(b2))[0].rows.map(it => (it.tag, it.verdict))
      == [(some("C-1"), some(:sound))]
  })
}

test "a part that's not measured is still so after a swap, and its new mooring needs work" {
  play(() => {
    (office, dee, _) = crew_at_new_year()
    (a1, b2, c1, c2) = two_risers(office)
    set_interval(office, b2, 6)
    _ = dee.send(Server.lifts.raise(b2))
    sign_off(office, b2, reason: "Fouled")
    swap(dee, c1, c2)
    expect (condition_of(dee, a1), condition_of(dee, b2)) == ("Not measured", "Sound")
  })
}
