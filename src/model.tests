// Has the crew do random things to the server and to the model in model_harbor.tests. The server
// has to accept just what the model does, and every query has to give the model's answer.
import calls { Edit, Seen }
import random
import time { Date }
import server/scenarios { TestClient, kill, move_clock, start, wait }
import ../share/dates
import ../share/gear { Spec, Thickness }
import ../share/part_survey { PartDetails }
import ../share/schedule { LiftInterval }
import ../share/sightings { Opening }
import ../share/wear { Verdict }
import ../share/wording { Reason, Tag }
import ./account { joined, signed_in }
import ./choices
import ./coming_lifts
import ./fitting { Fate }
import ./inspection
import ./inventory
import ./lift_records
import ./lifts
import ./main { play }
import ./model_harbor { Buoy, Gauging, Hand, Haul, Model, Piece, Slot, Spot, months_on }
import ./moorings { Details }
import ./overview
import ./part_record
import ./parts
import ./positions
import ./readings { SheetLine }
import ./test_dice { pick }
import ./test_harbor { add_mooring, chain, date, harbormaster, list_part, seen, stock }
import ./work

with scenarios

const specs: List<Spec> = [
  chain,
  Spec { ..chain, size: 22.0, discard: 16.0 },
  Spec { ..chain, discard: 15.0 },
  Spec { ..chain, kind: :ring },
]

// These are on both sides of each discard thickness, and of a fifth over 19 mm.
const tenths: List<Int> = [139, 140, 150, 159, 160, 165, 170, 175, 180, 190, 228, 229]
const days_ago: List<Int> = [-1, 0, 0, 1, 60, 200, 365]
const days_to_lift: List<Int> = [-30, -1, 0, 1, 60, 365, 900]

type Deed =
  | measure
  | strike
  | fit
  | fit_new
  | fit_as_extra
  | swap
  | put_ashore
  | set_lift
  | set_interval
  | raise
  | overhaul
  | sign_off
  | call_off
  | set_spec
  | remove_position
  | sleep
  | winter
  | restart

// Those that are repeated come up more often.
const deeds: List<Deed> = [
  :measure, :measure, :measure, :measure, :strike, :strike, :fit, :fit, :fit, :fit_new,
  :fit_as_extra, :put_ashore, :put_ashore, :set_lift, :set_lift, :set_spec, :remove_position,
  :sleep, :winter, :winter, :restart, :set_interval, :raise, :raise, :raise, :call_off, :overhaul,
  :sign_off, :sign_off, :sign_off, :swap, :swap, :swap,
]

type Trial { crew: List<TestClient>, model: Model, dice: random.Rng }

test "the server accepts what a plain model does, and every query agrees with it" (seed: u64) {
  set_time_limit(5m)
  play(() => {
    var trial = Trial(seed)
    for _ in 0..60 {
      trial.act()
      (piece, slot) =
        (pick(edit trial.dice, trial.model.pieces), pick(edit trial.dice, trial.model.slots))
      expect_same_moorings(trial.crew[0], trial.model)
      expect_same_lifts(trial.crew[0], trial.model)
      expect_same_parts(trial.crew[0], trial.model, piece)
      expect_same_work(trial.crew[0], trial.model, slot)
    }
  })
}

// Three moorings of two parts each, one with none, and three spares. Each part has had two readings
// tried.
fn Trial.new(seed: u64) -> Trial {
  office = harbormaster()
  var trial = Trial {
    crew: [joined("ann"), joined("bo"), copy office],
    model: Model { today: date("2027-03-01").day_number() },
    dice: random.new(seed),
  }

  for name in [Tag("A1"), "B2", "C3"] {
    lift = trial.model.today + pick(edit trial.dice, days_to_lift)
    buoy_id = add_mooring(office, name, day(lift).text())
    trial.model.buoys.push(Buoy { id: buoy_id, lift })
    for listed in [copy chain, pick(edit trial.dice, specs)] {
      tag = trial.next_tag()
      id = list_part(office, buoy_id, tag, tag, listed)
      slot = Slot { id: lowest_position(office, buoy_id), buoy_id, spec: listed }
      trial.model.pieces.push(Piece { id, tag, spec: listed, spot: :slot(slot.id) })
      trial.model.slots.push(slot)
    }

    (tag, spare) = (trial.next_tag(), pick(edit trial.dice, specs))
    trial.model.pieces.push(Piece { id: stock(office, tag, spare), tag, spec: spare, spot: :store })
  }

  lift = trial.model.today + 365
  trial.model.buoys.push(Buoy { id: add_mooring(office, "Unlisted", day(lift).text()), lift })
  for at in 0..trial.model.pieces.size {
    trial.measure(:ann, at, 365, 190)
    trial.measure(:bo, at, 60, pick(edit trial.dice, tenths))
  }

  trial
}

fn Trial.act(edit self) {
  (hand, at) = (pick(edit @dice, Hand.all), @dice.below(@model.pieces.size))
  (slot, fate) = (pick(edit @dice, @model.slots), pick(edit @dice, Fate.all))
  match pick(edit @dice, deeds) {
    :measure => @measure(hand, at, pick(edit @dice, days_ago), pick(edit @dice, tenths))
    :strike => @strike(hand, at)
    :fit => @fit(hand, at, slot, fate)
    :fit_new => @fit_new(hand, slot, pick(edit @dice, tenths), fate)
    :fit_as_extra => @fit_as_extra(hand, at, pick(edit @dice, @model.buoys))
    :swap => @swap(hand, at, @model.piece_in(slot) else pick(edit @dice, @model.pieces))
    :put_ashore => @put_ashore(hand, at, fate)
    :set_lift => @set_lift(hand, @dice.below(@model.buoys.size), pick(edit @dice, days_to_lift))
    :set_interval => @set_interval(
      hand,
      @dice.below(@model.buoys.size),
      pick(edit @dice, [LiftInterval(1), 6, 60]),
    )
    :raise => @raise(hand, @dice.below(@model.buoys.size))
    :overhaul => if @pick_on_deck() is some(on_deck) { @overhaul(hand, on_deck) }
    :sign_off => if @pick_on_deck() is some(on_deck) {
      @sign_off(pick(edit @dice, [hand, :hal]), on_deck)
    }
    :call_off => if @pick_on_deck() is some(on_deck) { @call_off(hand, on_deck) }
    :set_spec => @set_spec(hand, at, pick(edit @dice, specs))
    :remove_position => if @model.slots.size > 1 { @remove_position(hand, slot) }
    :sleep => {
      wait(24h)
      @model.end_day()
    }
    :winter => @skip_days(pick(edit @dice, [30, 89, 90, 200]))
    :restart => {
      kill()
      start([])
    }
  }
}

fn Trial.skip_days(edit self, days: Int) {
  move_clock(24h * days)
  for _ in 0..days { @model.end_day() }
  @crew = Hand.all.map(it => signed_in(it.name))
}

fn Trial.measure(edit self, hand: Hand, at: Int, age: Int, found: Int) {
  (piece, when) = (copy @model.pieces[at], @model.today - age)
  sheet = [SheetLine { part_id: piece.id, thickness: millimeters(found) }]
  is_good = age >= 0 and is_plausible(found, piece.spec)
  reply = @crew[Int(hand)].post_call(Server.readings.record(day(when), sheet))
  if is_accepted(reply, is_good) {
    @model.pieces[at].gaugings.push(Gauging { day: when, tenths: found, author: hand })
  }
}

fn Trial.strike(edit self, hand: Hand, at: Int) {
  piece = copy @model.pieces[at]
  if piece.gaugings.is_empty() { return }
  which = @dice.below(piece.gaugings.size)
  id = copy @crew[0].send(Server.part_record.one(piece.id)).readings[which].id
  reply = @crew[Int(hand)].post_call(Server.readings.strike(piece.id, id))
  if is_accepted(reply, hand is :hal or hand == piece.gaugings[which].author) {
    @model.pieces[at].gaugings[which].is_struck = true
  }
}

fn Trial.fit(edit self, hand: Hand, at: Int, slot: Slot, fate: Fate) {
  piece = copy @model.pieces[at]
  is_good = may_be_fitted(piece) and piece.suits(slot) and piece.spot != :slot(slot.id)
  fitting = Server.fitting.fit(seen(@crew[0], piece.id), @opening(slot), fate)
  if is_accepted(@crew[Int(hand)].post_call(fitting), is_good) {
    @model.fit(piece.id, slot.id, ashore(fate))
  }
}

fn Trial.fit_new(edit self, hand: Hand, slot: Slot, found: Int, fate: Fate) {
  tag = @next_tag()
  is_good = found >= slot.spec.discard.units and is_plausible(found, slot.spec)
  fitting = Server.fitting.fit_new(@opening(slot), tag, millimeters(found), fate)
  if not is_accepted(@crew[Int(hand)].post_call(fitting), is_good) { return }
  id = copy @crew[0].send(Server.inventory.list())[@model.pieces.size].id
  first = Gauging { day: @model.today, tenths: found, author: hand }
  @model.pieces.push(Piece { id, tag, spec: slot.spec, spot: :store, gaugings: [first] })
  @model.fit(id, slot.id, ashore(fate))
}

fn Trial.fit_as_extra(edit self, hand: Hand, at: Int, buoy: Buoy) {
  piece = copy @model.pieces[at]
  fitting = Server.fitting.fit_as_extra(seen(@crew[0], piece.id), buoy.id)
  is_good = may_be_fitted(piece) and (hand is :hal or not @model.slots_on(buoy).is_empty())
  if not is_accepted(@crew[Int(hand)].post_call(fitting), is_good) { return }
  id = lowest_position(@crew[0], buoy.id)
  @model.slots.push(Slot { id, buoy_id: buoy.id, spec: piece.spec })
  @model.fit(piece.id, id, :store)
}

fn Trial.swap(edit self, hand: Hand, at: Int, other: Piece) {
  piece = copy @model.pieces[at]
  verdicts = [@verdict_in_place_of(piece, other), @verdict_in_place_of(other, piece)]
  is_good = piece.id != other.id and not verdicts.has(none)
  (moved, displaced) = (seen(@crew[0], piece.id), seen(@crew[0], other.id))
  expect match @crew[0].send(Server.choices.swap_preview(moved.value, displaced.value)) {
    :allowed(one, two) => is_good and verdicts == [some(one.verdict), some(two.verdict)]
    :refused(_) => not is_good
  }

  if is_accepted(@crew[Int(hand)].post_call(Server.fitting.swap(moved, displaced)), is_good) {
    @model.swap(piece, other)
  }
}

// It's none unless the other piece is in a slot that this one may go in.
fn Trial.verdict_in_place_of(self, piece: Piece, other: Piece) -> Verdict? {
  slot = try @model.slot_of(other)
  if not may_be_fitted(piece) or not piece.suits(slot) { return none }
  @model.verdict(piece, @model.buoy_of(slot))
}

fn Trial.put_ashore(edit self, hand: Hand, at: Int, fate: Fate) {
  piece = copy @model.pieces[at]
  is_good = hand is :hal or piece.spot is not :heap or fate is :scrap
  reply = @crew[Int(hand)].post_call(Server.fitting.put_ashore(seen(@crew[0], piece.id), fate))
  if is_accepted(reply, is_good) { @model.pieces[at].spot = ashore(fate) }
}

fn Trial.set_lift(edit self, hand: Hand, at: Int, days: Int) {
  id = copy @model.buoys[at].id
  was = copy @crew[0].send(Server.moorings.one(id)).details
  change = Edit.of(was, Details { ..was, next_lift: day(@model.today + days) })
  if is_accepted(@crew[Int(hand)].post_call(Server.moorings.update(id, change)), hand is :hal) {
    edit buoy = @model.buoys[at]
    if edit buoy.haul is some(haul) and buoy.lift != @model.today + days { haul.is_redated = true }
    buoy.lift = @model.today + days
  }
}

fn Trial.set_interval(edit self, hand: Hand, at: Int, interval: LiftInterval) {
  id = copy @model.buoys[at].id
  was = copy @crew[0].send(Server.moorings.one(id)).details
  change = Edit.of(was, Details { ..was, interval })
  if is_accepted(@crew[Int(hand)].post_call(Server.moorings.update(id, change)), hand is :hal) {
    @model.buoys[at].months = interval
  }
}

fn Trial.raise(edit self, hand: Hand, at: Int) {
  buoy = copy @model.buoys[at]
  raising = Server.lifts.raise(buoy.id)
  if buoy.haul is not none or @model.slots_on(buoy).is_empty() {
    _ = is_accepted(@crew[Int(hand)].post_call(raising), false)
    return
  }

  haul = Haul { id: @crew[Int(hand)].send(raising), hand, day: @model.today, old_lift: buoy.lift }
  @model.buoys[at] = Buoy { ..buoy, lift: months_on(@model.today, buoy.months), haul }
}

// Without this, a deckhand would hardly ever find nothing outstanding.
fn Trial.overhaul(edit self, hand: Hand, at: Int) {
  for slot in @model.slots_on(@model.buoys[at]) {
    if @dice.below(6) > 0 { @fit_new(hand, slot, 190, :keep) }
  }

  @sign_off(hand, at)
}

fn Trial.sign_off(edit self, hand: Hand, at: Int) {
  buoy = copy @model.buoys[at]
  haul = buoy.haul else panic("it's on deck")
  faults = @model.faults(buoy, haul)
  (hidden, reason) = (
    min(faults.size, pick(edit @dice, [0, 0, 0, 1])),
    pick(edit @dice, [Reason("Fouled"), "Fouled", " "]),
  )
  signing = Server.lifts.sign_off(buoy.id, haul.id, faults[hidden..], reason)
  is_good = faults.is_empty() or (hand is :hal and hidden == 0 and reason != " ")
  if is_accepted(@crew[Int(hand)].post_call(signing), is_good) { @model.sign_off(at, haul, hand) }
}

fn Trial.call_off(edit self, hand: Hand, at: Int) {
  buoy = copy @model.buoys[at]
  haul = buoy.haul else panic("it's on deck")
  reply = @crew[Int(hand)].post_call(Server.lifts.call_off(buoy.id, haul.id))
  if is_accepted(reply, hand is :hal or hand == haul.hand) {
    @model.buoys[at].haul = none
    if not haul.is_redated { @model.buoys[at].lift = haul.old_lift }
  }
}

fn Trial.set_spec(edit self, hand: Hand, at: Int, wanted: Spec) {
  piece = copy @model.pieces[at]
  was = PartDetails { tag: Tag(piece.tag), spec: piece.spec }
  change = Edit.of(was, PartDetails { ..was, spec: wanted })
  reply = @crew[Int(hand)].post_call(Server.parts.update(seen(@crew[0], piece.id), change))
  if not is_accepted(reply, hand is :hal) or wanted == piece.spec { return }
  @model.pieces[at].spec = wanted
  for edit slot in @model.slots {
    if piece.spot == :slot(slot.id) { slot.spec = wanted }
  }
}

fn Trial.remove_position(edit self, hand: Hand, slot: Slot) {
  reply = @crew[Int(hand)].post_call(Server.positions.remove(@opening(slot)))
  if is_accepted(reply, hand is :hal and @model.piece_in(slot) is none) {
    @model.slots.retain(it => it.id != slot.id)
  }
}

// A refusal has to be the mutation's own, and not the 500 of a broken rule or a panic.
fn is_accepted(reply: scenarios.Reply, is_good: Bool) -> Bool {
  expect if is_good { reply.status() == 200 } else { 400 <= reply.status() < 500 }
  is_good
}

fn expect_same_moorings(crew: TestClient, model: Model) {
  rows = crew.send(Server.overview.harbor()).moorings
  expect rows.map(it => it.id) == model.buoys.map(it => it.id)
  for i, buoy in model.buoys {
    (slots, survey) = (model.slots_on(buoy), crew.send(Server.moorings.one(buoy.id)))
    verdicts = slots.map(it => model.verdict_in(it))
    expect rows[i].verdicts == verdicts and survey.positions.map(it => it.verdict) == verdicts
    expect rows[i].condition == model.condition(buoy) and survey.condition == model.condition(buoy)
    expect (rows[i].next_lift, rows[i].is_on_deck) == (day(buoy.lift), buoy.haul is not none)
    expect survey.positions.map(it => (it.id, it.opening.spec, it.part?.id))
      == slots.map(it => (it.id, it.spec, model.piece_in(it)?.id))
    expect crew.send(Server.inspection.subject(buoy.id)).mooring == survey
  }
}

fn expect_same_lifts(crew: TestClient, model: Model) {
  expect crew.send(Server.coming_lifts.list()).map(it => (it.id, it.needs.map(need => need.tag)))
    == model.coming()
  for buoy in model.buoys {
    expect crew.send(Server.lifts.under_way(buoy.id))?.outstanding.map(it => it.fault)
      == buoy.haul.map(haul => model.faults(buoy, haul))
    records = crew.send(Server.lift_records.list(buoy.id))
    expect records.size == buoy.chits.size
    for i, chit in buoy.chits {
      record = records[i]
      expect (record.raised_by, record.signed_by)
        == (Text(chit.raiser.name), Text(chit.signer.name))
      expect [record.raised_on, record.signed_on, record.next_lift]
        == [day(chit.raised_on), day(chit.signed_on), day(chit.lift)]
      expect record.rows.map(it => (it.tag, it.inspection, it.verdict)) == chit.rows.map(
        ((tag, last, verdict)) => (
          tag,
          last.map(it => "{millimeters(it.1)} mm on {dates.spelled(day(it.0))}"),
          verdict,
        )
      )
    }
  }
}

// Compares the list of parts, and all that's said about one of them.
fn expect_same_parts(crew: TestClient, model: Model, piece: Piece) {
  expect crew.send(Server.inventory.list()).map(it => (it.id, it.discard.units, it.verdict))
    == model.pieces.map(it => (it.id, it.spec.discard.units, listed_verdict(model, it)))

  record = crew.send(Server.part_record.one(piece.id))
  expect record.part.inspections.map(it => (Int(it.day.day_number()), it.thickness.units))
    == piece.inspections()
  if not piece.is_worn_out() { expect record.part.good_until == piece.good_until().map(day) }
  expect record.readings.map(it => (it.thickness.units, it.author, it.struck_by is not none))
    == piece.gaugings.map(it => (it.tenths, Text(it.author.name), it.is_struck))
  expect match record.location {
    :fitted(it) => piece.spot is :slot(_) and it.verdict == listed_verdict(model, piece)
    :in_store => piece.spot is :store
    :scrapped => piece.spot is :heap
  }

  for i, offered in crew.send(Server.choices.destinations(piece.id)) {
    slots = model.slots_on(model.buoys[i])
    expect offered.verdict == model.verdict(piece, model.buoys[i])
    expect offered.may_fit_extra == not slots.is_empty()
    suited = slots.filter(it => piece.suits(it) and piece.spot != :slot(it.id))
    expect offered.slots.map(it => it.id) == suited.map(it => it.id)
    expect offered.slots.map(it => it.opening()) == suited.map(it => Opening {
      position_id: it.id,
      spec: it.spec,
      occupant_id: model.piece_in(it)?.id,
    })

    expect offered.slots.map(it => it.occupant?.for_swap()?.part_id)
      == suited.map(it => if piece.spot is :slot(_) { model.piece_in(it)?.id } else { none })
  }
}

// Compares the work list, and the spares that are offered for one slot.
fn expect_same_work(crew: TestClient, model: Model, slot: Slot) {
  visits = crew.send(Server.work.list())
  expect visits.map(it => it.id) == model.rounds().map(it => it.id)
  expect visits.flat_map(it => it.jobs).map(it => (it.id, it.spare?.tag)) == model.jobs()

  spares = model.pieces.filter(it => it.spot is :store and it.suits(slot) and not it.is_worn_out())
  expect crew.send(Server.choices.spares(slot.id)).map(it => (it.id, it.verdict))
    == spares.map(it => (it.id, model.verdict(it, model.buoy_of(slot))))
}

// A part that's ashore has a verdict only if it's worn out.
fn listed_verdict(model: Model, piece: Piece) -> Verdict? {
  if model.slot_of(piece) is some(slot) { return model.verdict_in(slot) }
  if piece.is_worn_out() { :worn_out } else { none }
}

fn may_be_fitted(piece: Piece) -> Bool { piece.spot is not :heap and not piece.is_worn_out() }

fn is_plausible(found: Int, listed: Spec) -> Bool {
  found <= listed.size.units + listed.size.units / 5
}

fn ashore(fate: Fate) -> Spot {
  if fate is :keep { :store } else { :heap }
}

fn Trial.opening(self, slot: Slot) -> Seen<Opening> {
  Seen.of(Opening { position_id: slot.id, spec: slot.spec, occupant_id: @model.piece_in(slot)?.id })
}

// Where one of the buoys that are on deck is in the model's list.
fn Trial.pick_on_deck(edit self) -> Int? {
  found =
    List.filled_by(@model.buoys.size, at => Int(at)).filter(at => @model.buoys[at].haul is not none)
  if found.is_empty() { none } else { pick(edit @dice, found) }
}

fn Trial.next_tag(self) -> Tag { Tag("P-{@model.pieces.size}") }

fn lowest_position(crew: TestClient, mooring_id: Str) -> Text {
  positions = crew.send(Server.moorings.one(mooring_id)).positions
  copy positions[positions.size - 1].id
}

fn day(number: Int) -> Date { Date.from_day_number(number) }

fn millimeters(found: Int) -> Thickness { gear.Millimeters.units(found) }
