// A plain model of the harbor, written from NOTES.md. It calls none of the server's code, so that a
// slip there can't be in both. Days are day numbers, and thicknesses are tenths of a millimeter.
import time { Date }
import ../share/condition { Condition }
import ../share/gear { Spec }
import ../share/wear { Verdict }
import ./outstanding { Fault }

pub type Hand = ann | bo | hal  // Hal is the harbormaster.
pub type Spot = store | heap | slot(Text)

pub data Gauging { day: Int, tenths: Int, author: Hand, is_struck: Bool = false }

pub data Piece {
  id: Text,
  tag: Text,
  spec: Spec,
  spot: Spot,
  gaugings: List<Gauging> = [],
  days_ashore: List<Int> = [],
  raisings: List<Int> = [],  // The first day of each lift that it was signed off in.
}

pub data Slot { id: Text, buoy_id: Text, spec: Spec }

// A lift that's under way.
pub data Haul { id: Text, hand: Hand, day: Int, old_lift: Int, is_redated: Bool = false }

// A signed-off lift. `rows` has each slot's tag, latest inspection and verdict.
pub data Chit {
  raiser: Hand,
  raised_on: Int,
  signer: Hand,
  signed_on: Int,
  lift: Int,
  rows: List<(Text?, (Int, Int)?, Verdict?)>,
}

pub data Buoy { id: Text, lift: Int, months: Int = 12, haul: Haul? = none, chits: List<Chit> = [] }

// Each list is in the order that its items were added.
pub data Model {
  today: Int,
  buoys: List<Buoy> = [],
  slots: List<Slot> = [],
  pieces: List<Piece> = [],
}

// Each day's thinnest reading that counts, as `(day, tenths)`, oldest first.
pub fn Piece.inspections(self) -> List<(Int, Int)> {
  counted = @gaugings.filter(it => not it.is_struck).map(it => (it.day, it.tenths)).sorted()
  var found = List<(Int, Int)>()
  for next in counted {
    if not found.any(it => it.0 == next.0) { found.push(next) }
  }

  found
}

pub fn Piece.is_worn_out(self) -> Bool { @inspections().any(it => it.1 < @spec.discard.units) }

pub fn Piece.is_read_since(self, day: Int) -> Bool { @inspections().any(it => it.0 >= day) }

pub fn Piece.suits(self, slot: Slot) -> Bool {
  @spec.kind == slot.spec.kind and @spec.discard >= slot.spec.discard
}

pub fn Model.piece_in(self, slot: Slot) -> Piece? {
  copy @pieces.first_where(it => it.spot == :slot(slot.id))
}

pub fn Model.slot_of(self, piece: Piece) -> Slot? {
  copy @slots.first_where(it => piece.spot == :slot(it.id))
}

pub fn Model.slots_on(self, buoy: Buoy) -> List<Slot> { @slots.filter(it => it.buoy_id == buoy.id) }

pub fn Model.buoy_of(self, slot: Slot) -> Buoy {
  copy (@buoys.first_where(it => it.id == slot.buoy_id) else panic("each slot has a buoy"))
}

fn Piece.days_afloat(self, from: Int, to: Int) -> Int {
  to - from - @days_ashore.count(day => from <= day < to)
}

// The inspections that a steady line runs between.
fn Piece.steady_ends(self) -> ((Int, Int), (Int, Int))? {
  thinnest = copy try @inspections().sorted_by(it => -it.1).last()
  earlier = copy try @inspections().last_where(it => @days_afloat(it.0, thinnest.0) >= 90)
  (earlier, thinnest)
}

// These give the last day before a line runs out, for a piece that isn't worn out.
fn Piece.limit_by_last_two(self) -> Int? {
  [.., (first_day, first), (last_day, last)] = @inspections() else return none
  if first <= last { return none }
  last_day + (last - @spec.discard.units) * (last_day - first_day) / (first - last)
}

fn Piece.steady_limit(self) -> Int? {
  ((first_day, first), (last_day, last)) = try @steady_ends()
  if first == last { return none }
  var limit =
    last_day + (last - @spec.discard.units) * @days_afloat(first_day, last_day) / (first - last)
  for day in @days_ashore {
    if last_day <= day <= limit { limit += 1 }
  }

  limit
}

pub fn Piece.good_until(self) -> Int? {
  [@limit_by_last_two(), @steady_limit()].filter_map(it => it).min()
}

pub fn Model.verdict(self, piece: Piece, buoy: Buoy) -> Verdict {
  by_wear = @verdict_by_wear(piece, buoy)
  was_missed = piece.raisings.any(day => not piece.is_read_since(day))
  if was_missed and by_wear is :sound | :unprojected { :unmeasured } else { by_wear }
}

fn Model.verdict_by_wear(self, piece: Piece, buoy: Buoy) -> Verdict {
  if piece.is_worn_out() { return :worn_out }
  if piece.good_until() is some(day) and day < max(buoy.lift, @today) { return :wont_last }
  if piece.steady_ends() is not none { return :sound }
  quarter_mark = F64(piece.spec.size.units + 3 * piece.spec.discard.units) / 4.0
  if piece.inspections().any(it => F64(it.1) <= quarter_mark) {
    :near_discard
  } else {
    :unprojected
  }
}

// It's none for a gap.
pub fn Model.verdict_in(self, slot: Slot) -> Verdict? {
  @verdict(try @piece_in(slot), @buoy_of(slot))
}

pub fn Model.condition(self, buoy: Buoy) -> Condition {
  verdicts = @slots_on(buoy).map(it => @verdict_in(it))
  if verdicts.any(it => it is some(:worn_out | :wont_last | :near_discard)) {
    return :has_marked_parts
  }

  if verdicts.is_empty() or verdicts.has(none) { return :incomplete }
  if buoy.haul is not none { return :on_deck }
  if buoy.lift < @today { return :overdue }
  if verdicts.has(Verdict.unmeasured) { return :unmeasured }
  if verdicts.has(Verdict.unprojected) { :unprojected } else { :sound }
}

// The moorings that need work, most urgent first.
pub fn Model.rounds(self) -> List<Buoy> {
  found = @buoys.filter(it => @condition(it) is not :sound | :unprojected).sorted_by(it => @due(it))
  found.filter(it => it.haul is not none) + found.filter(it => it.haul is none)
}

// The last day before a part runs out or the lift is missed. It's 0 if one is worn out or missing.
fn Model.due(self, buoy: Buoy) -> Int {
  var due = buoy.lift
  for slot in @slots_on(buoy) {
    piece = @piece_in(slot) else return 0
    if piece.is_worn_out() { return 0 }
    if piece.good_until() is some(day) { due = min(due, day) }
  }

  due
}

// The work list's jobs in order, as a slot's id and the tag of the spare for it.
pub fn Model.jobs(self) -> List<(Text, Text?)> {
  var jobs = List<(Text, Text?)>()
  for buoy in @rounds() {
    for slot in @slots_on(buoy) {
      if @verdict_in(slot) is some(:sound | :unprojected) { continue }
      if @verdict_in(slot) == :unmeasured {
        jobs.push((slot.id, none))
        continue
      }

      usable = @pieces.filter(piece => {
        piece.spot is :store
          and piece.suits(slot)
          and @verdict(piece, buoy) is :sound | :unprojected | :unmeasured
          and @verdict(piece, @once_raised(buoy)) is :sound | :unprojected | :unmeasured
          and not jobs.any(job => job.1 == piece.tag)
      })

      jobs.push((slot.id, usable.min_by(it => it.spec.discard.units)?.tag))
    }
  }

  jobs
}

// The buoy with the next lift that it will have when the crew gets to it.
fn Model.once_raised(self, buoy: Buoy) -> Buoy {
  if buoy.haul is not none { return buoy }
  is_coming = @today <= buoy.lift <= @today + 60
  Buoy { ..buoy, lift: months_on(if is_coming { buoy.lift } else { @today }, buoy.months) }
}

pub fn Model.faults(self, buoy: Buoy, haul: Haul) -> List<Fault> {
  var faults = List<Fault>()
  if @slots_on(buoy).is_empty() { faults.push(:no_positions) }
  for slot in @slots_on(buoy) {
    if @piece_in(slot) is some(piece) {
      verdict = @verdict(piece, buoy)
      if verdict is :worn_out | :wont_last | :near_discard {
        faults.push(:marked(piece.id, verdict))
      }

      if not piece.is_read_since(haul.day) { faults.push(:unread(piece.id)) }
    } else {
      faults.push(:gap(slot.id))
    }
  }

  faults
}

pub fn Model.sign_off(edit self, at: Int, haul: Haul, signer: Hand) {
  slots = @slots_on(@buoys[at])
  for edit piece in @pieces {
    if slots.any(it => piece.spot == :slot(it.id)) { piece.raisings.push(haul.day) }
  }

  rows =
    slots.map(it => (@piece_in(it)?.tag, copy @piece_in(it)?.inspections().last(), @verdict_in(it)))
  chit = Chit {
    raiser: haul.hand,
    raised_on: haul.day,
    signer,
    signed_on: @today,
    lift: @buoys[at].lift,
    rows,
  }

  @buoys[at].chits.insert(0, chit)
  @buoys[at].haul = none
}

// Each coming lift's buoy, and the tags of the pieces that would be marked.
pub fn Model.coming(self) -> List<(Text, List<Text>)> {
  due = @buoys.filter(it => it.haul is none and it.lift <= @today + 60).sorted_by(it => it.lift)
  due.map(buoy => {
    later = Buoy { ..buoy, lift: months_on(max(buoy.lift, @today), buoy.months) }
    pieces = @slots_on(buoy).filter_map(it => @piece_in(it))
    marked = pieces.filter(it => @verdict(it, later) is :worn_out | :wont_last | :near_discard)
    (buoy.id, marked.map(it => it.tag))
  })
}

// Puts a piece in a slot, and whatever was there in `ashore`.
pub fn Model.fit(edit self, piece_id: Str, slot_id: Str, ashore: Spot) {
  for edit piece in @pieces {
    if piece.spot == :slot(slot_id) { piece.spot = ashore }
    if piece.id == piece_id { piece.spot = :slot(slot_id) }
  }
}

// Each of two pieces goes where the other was.
pub fn Model.swap(edit self, one: Piece, other: Piece) {
  for edit piece in @pieces {
    if piece.id == one.id { piece.spot = other.spot }
    if piece.id == other.id { piece.spot = one.spot }
  }
}

// A day counts as ashore for each piece that ends it there.
pub fn Model.end_day(edit self) {
  for edit piece in @pieces {
    if piece.spot is not :slot(_) { piece.days_ashore.push(@today) }
  }

  @today += 1
}

// The last day, in the month that's this many on, that's no later in its month than `from` is.
pub fn months_on(from: Int, months: Int) -> Int {
  start = Date.from_day_number(from)
  var found = from
  for number in from..=from + 31 * months {
    day = Date.from_day_number(number)
    is_in_month = (day.year - start.year) * 12 + day.month - start.month == months
    if is_in_month and day.day <= start.day { found = number }
  }

  found
}
