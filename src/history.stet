// Who did what to the register, and what that meant for the workarounds.
import server/backend { Tx, User }
import ../share/entry { Change, Consequence, Entry, HistoryPage, Topic }
import ../share/preview
import ../share/workaround { WorkaroundId, tag }
import ./state { State, Viewer }

const page_size = 40

// Both give the newest first.
export query page(user: User, db: State, before: Text?) -> HistoryPage {
  db.history_page(Viewer(user), before else "", page_size)
}

export query of_workaround(user: User, db: State, id: WorkaroundId) -> List<Entry> {
  db.history_of(Viewer(user), id)
}

// For a change that can't affect any workaround.
pub fn note(edit db: State, tx: Tx, topic: Topic, text: Str) {
  db.add_entry(tx, Change { topic, text }, [])
}

// Notes something like "removed W-3 “Debounce resizes”".
pub fn note_about(
  edit db: State,
  tx: Tx,
  topic: Topic,
  verb: Str,
  id: WorkaroundId,
  title: Str,
  ending: Str = "",
) {
  db.add_entry(tx, Change { topic, text: "{verb} {tag(id)} “{title}”{ending}", subject: id }, [id])
}

// For a merge, or a change to a bug or a version. `before` has each workaround that it concerns,
// and whether that was needed.
pub fn note_with_effects(
  edit db: State,
  tx: Tx,
  viewer: Viewer,
  topic: Topic,
  text: Str,
  before: [(WorkaroundId, Bool)],
) {
  claim db.has_same_register(old db)
  claim if (every earlier in before { (old db).has_workaround(earlier.0) }) { succeeds }

  var change = Change { topic, text }
  for (id, was_needed) in before {
    current = db.workaround(viewer, id)
    is_removed = current.removal is not none
    effect = preview.effect(is_removed, was_needed, current.is_needed()) else continue
    change.consequences.push(Consequence { id, title: current.title, effect })
  }

  db.add_entry(tx, change, before.map(it => it.0))
}
