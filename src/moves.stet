// Moving a part, with its entry in the logbook and its stays ashore. The caller has checked that it
// may go there.
import time { Date }
import server/backend { Tx }
import ./logbook
import ./state { Part, Place, State }

pub fn move(edit db: State, edit tx: Tx, id: Str, to: Place, today: Date) {
  claim if (old db).is_valid() and old db.parts.row(id) is not none and to is not :fitted(_) {
    succeeds
  }

  claim if succeeds {
    db.parts.differs_only_at(old db.parts, id)
      and old db.parts.row(id) is some(was)
      and db.parts.row(id) is some(now)
      and now == Part { ..was, place: to, last_move: now.last_move, ashore: now.ashore }
      and now.ashore == was.ashore.after_move(to is :fitted(_), today)
      and old db.log.row(now.last_move) is none
  }

  saved = db.part(id)
  text = "moved {saved.tag} from {db.place_name(saved.place)} to {db.place_name(to)}"
  last_move =
    logbook.write(edit db, edit tx, :move, [Text(id)] + db.moorings_at([saved.place, to]), text)
  db.parts.put(id, moved(saved, to, last_move, today))
}

// The part as it's saved after the move that has this entry in the logbook.
pub fn moved(part: Part, to: Place, last_move: Str, today: Date) -> Part {
  Part { ..part, place: to, last_move, ashore: part.ashore.after_move(to is :fitted(_), today) }
}
