// The temporary hacks in the team's code.
import calls { Edit, Seen }
import server/backend { Tx, User }
import ../share/register { BugId }
import ../share/workaround { Details, Revision, Workaround, WorkaroundId }
import ./state { SavedWorkaround, State, Viewer }

// A workaround with the rest of what its own screen shows.
pub data Record { workaround: Workaround, details: Details, may_delete: Bool }

// The newest comes first.
export query list(user: User, db: State) -> List<Workaround> { db.all_workarounds(Viewer(user)) }

export query get(user: User, db: State, id: WorkaroundId) -> Record {
  viewer = Viewer(user)
  saved = db.saved_workaround(viewer, id)
  Record {
    workaround: db.workaround(viewer, id),
    details: saved.details,
    may_delete: viewer.may_delete(saved),
  }
}

export mutation add(user: User, edit db: State, edit tx: Tx, details: Details) -> WorkaroundId {
  check_bugs(db, Viewer(user), details.bug_ids)
  db.add_workaround(SavedWorkaround { details, author_id: user.id, recorded_at: tx.now })
}

export mutation update(
  user: User,
  edit db: State,
  id: WorkaroundId,
  change: Edit<Details>,
) -> Details {
  viewer = Viewer(user)
  saved = db.saved_workaround(viewer, id)
  details = change.over(saved.details)
  check_bugs(db, viewer, details.bug_ids)
  if details != saved.details {
    db.revise_workaround(id, SavedWorkaround { ..saved, details })
  }

  details
}

// For a record that was made by mistake, or whose code has gone for some other reason.
export mutation delete(user: User, edit db: State, seen: Seen<Revision>) {
  id = seen.value.id
  saved = db.workaround_to_delete(Viewer(user), id)
  seen.check_unchanged(Revision { id, number: saved.revision })
  db.delete_workaround(id)
}

fn check_bugs(db: State, viewer: Viewer, ids: [BugId]) {
  if not ids.all(id => db.has_bug(viewer, id)) {
    fail calls.invalid("One of those bugs has just been deleted. Take it off the list.")
  }

  if Set.of(ids).size < ids.size { fail calls.invalid("Choose each bug just once.") }
}
