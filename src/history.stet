// Who did what to the register, and what that meant for the workarounds.
import server/backend { Tx, User }
import ../share/entry { Change, Consequence, Entry, HistoryPage, Topic }
import ../share/preview
import ../share/workaround { WorkaroundId, tag }
import ./state { Concerned, State, Viewer }

const page_size = 40

// Both give the newest first.
export query page(user: User, db: State, before: Text?) -> HistoryPage {
  db.history_page(Viewer(user), before else "", page_size)
}

export query of_workaround(user: User, db: State, id: WorkaroundId) -> List<Entry> {
  db.history_of(Viewer(user), id)
}

// For a change that can't affect any workaround.
pub fn note(edit db: State, tx: Tx, topic: Topic, text: Str) {
  db.add_entry(tx, Change { topic, text }, [])
}

// Notes something like "removed W-3 “Debounce resizes”".
pub fn note_about(
  edit db: State,
  tx: Tx,
  topic: Topic,
  verb: Str,
  id: WorkaroundId,
  title: Str,
  ending: Str = "",
) {
  db.add_entry(tx, Change { topic, text: "{verb} {tag(id)} “{title}”{ending}", subject: id }, [id])
}

// For a merge, or a change to a bug or a version, once it has been made.
pub fn note_with_effects(
  edit db: State,
  tx: Tx,
  viewer: Viewer,
  topic: Topic,
  text: Str,
  concerned: [Concerned],
) {
  claim db.has_same_register(old db)
  claim if (every it in concerned { (old db).has_workaround(it.id) }) { succeeds }

  var change = Change { topic, text }
  for it in concerned {
    current = db.workaround(viewer, it.id)
    is_removed = current.removal is not none
    effect = preview.effect(is_removed, it.was_needed, current.is_needed()) else continue
    change.consequences.push(Consequence { id: it.id, title: current.title, effect })
  }

  db.add_entry(tx, change, concerned.map(it => it.id))
}
