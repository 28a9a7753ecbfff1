// What the server saves, and the rules that it follows. Rows are held in memory, and each change is
// synced to a log on disk before the reply is sent.
import calls
import time
import unicode
import server/members
import server/saved_state
import server/store
import ../share/wording { BoatName, MooringName, Note }
import ./roles { Role }
import ./rules

// A form shows the message that follows each `where`.
pub type UserName = Text
  where not it.is_blank() and it.char_count() <= 100, "Enter a name of up to 100 characters."

pub data Mooring { name: MooringName, boat: BoatName, note: Note, next_lift: time.Date }

pub data MooringIndexes { name: store.Index<Text> }

pub MooringIndexes is store.Indexes<Text, Mooring> {
  fn add_keys(edit self, _id: Text, mooring: Mooring) {
    @name.add_unique(unicode.name_key(mooring.name))
  }
}

pub type Topic = plan | reading | move

// A line of the logbook. `subjects` has the ids of the moorings and parts that it's about, and
// `text` names them as they were called at the time.
pub data Entry { at: Moment, author_id: Text, topic: Topic, subjects: List<Text>, text: Text }

pub data EntryIndexes { subject: store.Index<Text> }

pub EntryIndexes is store.Indexes<Text, Entry> {
  fn add_keys(edit self, _id: Text, entry: Entry) {
    for id in entry.subjects { @subject.add(id) }
  }
}

// Everyone who is signed in may see all of these rows. Each table is keyed by id.
pub type State {
  pub names: store.Table<Text, UserName> = store.Table(),  // Show these, and not email addresses.
  pub moorings: store.Table<Text, Mooring, store.InMemory, MooringIndexes> = store.Table(),
  pub log: store.Table<Text, Entry, store.InMemory, EntryIndexes> = store.Table(),
}

pub State is store.Tables

pub fn State.mooring(self, id: Str) -> Mooring {
  @moorings.get(id) else fail calls.not_found("That mooring isn't in the harbor's list.")
}

pub const database = saved_state.Database<State>.new()

// Users sign in with an email address that they've shown is theirs. Their session is in a cookie.
pub const store_options: saved_state.Options = saved_state.Options {
  members: members.Options {
    token_transport: :cookie,
    names: :confirmed_emails,
    // So that an admin who leaves can be removed by another.
    top_role: Role.admin.rank(),
  },
}

pub State is saved_state.Stored {
  keeps_members = true
  keeps_jobs = true
  staff_role = Role.harbormaster.rank()  // The lowest rank for an export that takes `Staff`.

  // This runs after every change, whichever mutation made it. If a rule is broken, nothing is
  // saved.
  fn rules(before: State, after: State, edit tx: saved_state.Tx) {
    // A new table won't compile until it's listed here.
    State { names: _, moorings: _, log: _ } = after

    tx.guard_rule(
      "only a harbormaster can set someone else's name",
      rules.names_are_own(before, after, tx),
    )

    kept_moorings = tx.keeps_rule(
      "only a harbormaster can add, change or remove a mooring",
      rules.moorings_are_harbormasters(before, after, tx),
    )
    proved require kept_moorings

    kept_log = tx.keeps_rule(
      "the logbook is only added to, in one's own name",
      rules.log_is_faithful(before, after, tx),
    )
    proved require kept_log
  }
}
