// The harbor's logbook, which says who did what.
import server/backend { Tx, User }
import ./account
import ./state { Entry, State }

pub type Topic = state.Topic
pub data Line { key id: Text, at: Moment, author: Text, topic: Topic, text: Text }

// `next` is what to pass as `before` for older lines, if there are any.
pub data Lines { items: List<Line>, next: Text? }

const page_size = 30

// Adds an entry in the caller's name, and returns its id. `text` follows that name, as in "moved
// S-12 to A4".
pub fn write(
  edit db: State,
  edit tx: Tx,
  topic: Topic,
  subjects: [Text],
  text: Str,
) -> ignorable Text {
  id = tx.new_id()
  db.log.insert(id, Entry { at: tx.now, author_id: tx.user_id, topic, subjects, text })
  id
}

// Gives the newest lines first. `about` narrows them to one mooring or part.
export query lines(_user: User, db: State, about: Text?, before: Text?) -> Lines {
  cursor = before else ""
  page = if about is some(subject) {
    db.log
      .all_with_key(it => it.subject, subject)
      .reversed()
      .page(cursor, page_size, (id, entry) => line(db, id, entry))
  } else {
    db.log.all().reversed().page(cursor, page_size, (id, entry) => line(db, id, entry))
  }

  Lines { items: page.items, next: page.next }
}

fn line(db: State, id: Str, entry: Entry) -> Line {
  author = account.name_of(db, entry.author_id)
  Line { id, at: entry.at, author, topic: entry.topic, text: entry.text }
}
