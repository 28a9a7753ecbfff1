// What the server saves, and the rules that it follows. Rows are held in memory, and each change is
// synced to a log on disk before the reply is sent.
part lookups

import calls
import time
import unicode
import server/members
import server/saved_state
import server/store
import ../share/afloat { TimeAshore }
import ../share/gear { Spec, Thickness }
import ../share/schedule { LiftInterval }
import ../share/sightings { Opening }
import ../share/spelling
import ../share/wear { Measurement, Verdict }
import ../share/wording { BoatName, MooringName, Note, PositionName, Tag }
import ./invariants
import ./roles { Role }
import ./rules

// A form shows the message that follows each `where`.
pub type UserName = Text
  where not it.is_blank() and it.char_count() <= 100, "Enter a name of up to 100 characters."

// A lift that's under way. `id` tells it from the mooring's other lifts. `was_due` is the date that
// calling it off puts back, and is none once a harbormaster has changed the next lift.
pub data Raising { id: Text, author_id: Text, day: time.Date, was_due: time.Date? }

// `raising` is the only record of a lift that's under way, so there's no way to save two.
pub data Mooring {
  name: MooringName,
  boat: BoatName,
  note: Note,
  next_lift: time.Date,
  interval: LiftInterval = 12,
  raising: Raising? = none,
}

// `look` isn't unique, here or for parts, since rows from before it was added may share one.
pub data MooringIndexes { name: store.Index<Text>, look: store.Index<Text> }

pub MooringIndexes is store.Indexes<Text, Mooring> {
  fn add_keys(edit self, _id: Text, mooring: Mooring) {
    @name.add_unique(unicode.name_key(mooring.name))
    @look.add(spelling.look(mooring.name))
  }
}

// A place for one part on a mooring. It outlasts the parts that fill it, so that a mooring which
// has lost one shows a gap. `spec` is what belongs there, and `rank` counts from the buoy down.
pub data Position { mooring_id: Text, name: PositionName, rank: Int, spec: Spec }

pub data PositionIndexes { mooring: store.Index<Text> }

pub PositionIndexes is store.Indexes<Text, Position> {
  fn add_keys(edit self, _id: Text, position: Position) { @mooring.add(position.mooring_id) }
}

pub type Place = in_store | fitted(position_id: Text) | scrapped

// `place` is the only record of where a part is, so there's no way to save one on two moorings.
// `last_move` is the id of the logbook's entry for how it got there. `measure_from` is the day of
// the latest raising that it was signed off in.
pub data Part {
  tag: Tag,
  spec: Spec,
  place: Place,
  last_move: Text,
  ashore: TimeAshore = TimeAshore {},
  measure_from: time.Date? = none,
}

pub data PartIndexes {
  tag: store.Index<Text>,
  look: store.Index<Text>,
  position: store.Index<Text>,
}

pub PartIndexes is store.Indexes<Text, Part> {
  fn add_keys(edit self, _id: Text, part: Part) {
    @tag.add_unique(unicode.name_key(part.tag))
    @look.add(spelling.look(part.tag))
    if part.place is :fitted(position_id) { @position.add_unique(position_id) }
  }
}

// `place` says where the part was when this was entered. A reading that's been struck out has the
// id of whoever did that, and no longer counts.
pub data Reading {
  day: time.Date,
  thickness: Thickness,
  author_id: Text,
  place: Text,
  struck_by: Text? = none,
}

// A part, as it was just after a sign-off. `inspection` is its latest.
pub data LiftedPart { id: Text, tag: Text, inspection: Measurement?, verdict: Verdict }

// `part` is none for a gap.
pub data LiftedPosition { name: Text, part: LiftedPart? }

// The record of a lift that has been signed off. It has its own copy of all that it shows, even
// people's names, so that no later change can reach it.
pub data Lift {
  raised_by: Text,
  raised_on: time.Date,
  signed_by: Text,
  signed_on: time.Date,
  reason: Text?,
  next_lift: time.Date,
  positions: List<LiftedPosition>,
}

pub type Topic = plan | reading | move | lift

// A line of the logbook. `subjects` has the ids of the moorings and parts that it's about, and
// `text` names them as they were called at the time.
pub data Entry { at: Moment, author_id: Text, topic: Topic, subjects: List<Text>, text: Text }

pub data EntryIndexes { subject: store.Index<Text> }

pub EntryIndexes is store.Indexes<Text, Entry> {
  fn add_keys(edit self, _id: Text, entry: Entry) {
    for id in entry.subjects { @subject.add(id) }
  }
}

// Everyone who is signed in may see all of these rows. Each table is keyed by id.
pub type State {
  pub names: store.Table<Text, UserName> = store.Table(),  // Show these, and not email addresses.
  pub moorings: store.Table<Text, Mooring, store.InMemory, MooringIndexes> = store.Table(),
  pub positions: store.Table<Text, Position, store.InMemory, PositionIndexes> = store.Table(),
  pub parts: store.Table<Text, Part, store.InMemory, PartIndexes> = store.Table(),
  // by the part's id, then its own
  pub readings: store.Table<(Text, Text), Reading> = store.Table(),
  // by the mooring's id, then its raising's
  pub lifts: store.Table<(Text, Text), Lift> = store.Table(),
  pub log: store.Table<Text, Entry, store.InMemory, EntryIndexes> = store.Table(),
}

pub State is store.Tables

pub const database = saved_state.Database<State>.new()

// Users sign in with an email address that they've shown is theirs. Their session is in a cookie.
pub const store_options: saved_state.Options = saved_state.Options {
  members: members.Options {
    token_transport: :cookie,
    names: :confirmed_emails,
    // So that an admin who leaves can be removed by another.
    top_role: Role.admin.rank(),
  },
}

pub State is saved_state.Stored {
  keeps_members = true
  keeps_jobs = true
  staff_role = Role.harbormaster.rank()  // The lowest rank for an export that takes `Staff`.

  // This runs after every change, whichever mutation made it. If a rule is broken, nothing is
  // saved.
  fn rules(before: State, after: State, edit tx: saved_state.Tx) {
    // A new table won't compile until it's listed here.
    State { names: _, moorings: _, positions: _, parts: _, readings: _, lifts: _, log: _ } = after

    kept_names = tx.keeps_rule(
      "only a harbormaster can set someone else's name",
      rules.names_are_own(before, after, tx),
    )
    proved require kept_names

    kept_moorings = tx.keeps_rule(
      "only a harbormaster can add, change or remove a mooring, other than by a step of a lift",
      rules.moorings_are_harbormasters(before, after, tx),
    )
    proved require kept_moorings

    kept_raisings = tx.keeps_rule(
      "a mooring that's on deck isn't removed or raised again",
      rules.raisings_last(before, after),
    )
    proved require kept_raisings

    kept_lifts = tx.keeps_rule(
      "a lift's record is added as the lift ends, and never changes",
      rules.lifts_are_final(before, after),
    )
    proved require kept_lifts

    tx.guard_rule(
      "only a harbormaster can sign off a lift with something outstanding",
      rules.faulty_lifts_are_harbormasters(before, after, tx),
    )

    kept_log = tx.keeps_rule(
      "the logbook is only added to, in one's own name",
      rules.log_is_faithful(before, after, tx),
    )
    proved require kept_log

    kept_positions = tx.keeps_rule(
      "only a harbormaster can change or remove a position",
      rules.positions_are_harbormasters(before, after, tx),
    )
    proved require kept_positions

    kept_unlisted = tx.keeps_rule(
      "only a harbormaster can give a mooring its first position",
      rules.first_positions_are_harbormasters(before, after, tx),
    )
    proved require kept_unlisted

    kept_parts = tx.keeps_rule(
      "no part is deleted, and only a harbormaster chooses its discard thickness",
      rules.parts_are_harbormasters(before, after, tx),
    )
    proved require kept_parts

    kept_readings = tx.keeps_rule(
      "a reading stays with its part, as its author entered it",
      rules.readings_are_faithful(before, after, tx),
    )
    proved require kept_readings

    tx.guard_rule(
      "no reading is for a day that hasn't come",
      rules.readings_are_past(before, after, tx),
    )

    kept_moves =
      tx.keeps_rule("every move is written in the logbook", rules.moves_are_logged(before, after))
    proved require kept_moves

    kept_stays = tx.keeps_rule(
      "every move ashore begins a stay, every fitting ends it, and no stay is forgotten",
      rules.stays_follow_moves(before, after),
    )
    proved require kept_stays

    kept_due = tx.keeps_rule(
      "only a sign-off sets the day from which a part needs a reading, and it never goes back",
      rules.readings_stay_due(before, after),
    )
    proved require kept_due

    kept_in_place = tx.keeps_rule(
      "a position that holds a part stays on its mooring",
      rules.filled_positions_stay_put(before, after),
    )
    proved require kept_in_place

    kept_scrap = tx.keeps_rule(
      "a scrapped part only goes back to the store, and only by a harbormaster",
      rules.scrap_stays_ashore(before, after, tx),
    )
    proved require kept_scrap

    // A new part is only known to have no readings if every saved reading has its part.
    keeps_worn_ashore = rules.worn_parts_stay_ashore(before, after)
    tx.guard_rule("a worn-out part isn't fitted", keeps_worn_ashore)
    if not tx.skips_proof {
      proved require if before.is_valid() { keeps_worn_ashore }
    }
  }

  // These are true of all the rows, and a release tests them on the rows that it starts with.
  fn invariants(before: State, after: State, edit checks: saved_state.Checks) {
    kept_on_moorings = checks.keeps_rule(
      "a position's mooring exists",
      invariants.positions_are_on_moorings(before, after),
    )
    proved require kept_on_moorings

    kept_of_parts =
      checks.keeps_rule("a reading's part exists", invariants.readings_are_of_parts(before, after))
    proved require kept_of_parts

    kept_suitable = checks.keeps_rule(
      "a fitted part suits its position",
      invariants.parts_suit_positions(before, after),
    )
    proved require kept_suitable

    // At a start every row is new, and the proof of the last line needs this step to use that.
    proved require every key: (Text, Text) {
      if checks.have_passed()
          and before.readings.row(key) is none
          and after.readings.row(key) is not none {
        after.parts.row(key.0) is not none
      }
    }

    proved require if before.is_valid() and checks.have_passed() { after.is_valid() }
  }
}

// Whether each reading's part exists, and each fitted part's position, and each position's mooring.
// That's true of a new server, and `invariants` proves that it stays so.
pub spec fn State.is_valid(self) -> Bool {
  (every key: (Text, Text) {
    if @readings.row(key) is not none { @parts.row(key.0) is not none }
  })
    and (every id: Text {
      if @parts.row(id)?.place is some(:fitted(at)) { @positions.row(at) is not none }
    })
    and every id: Text {
      if @positions.row(id) is some(it) { @moorings.row(it.mooring_id) is not none }
    }
}

pub proof fn new_state_is_valid() { claim State {}.is_valid() }
