// The temporary hacks in the team's code.
import calls { Edit, Seen }
import server/backend { Tx, User }
import ../share/workaround {
  Details, Reference, Revision, Workaround, WorkaroundId, after_merges, tag,
}
import ./history
import ./state { SavedRemoval, SavedWorkaround, State, Viewer }

// A workaround with the rest of what its own screen shows.
pub data Record { workaround: Workaround, details: Details, may_delete: Bool }

// The newest comes first.
export query list(user: User, db: State) -> List<Workaround> {
  claim succeeds and db.lists(result)

  // No removed workaround whose bug is back goes unseen.
  claim every id: WorkaroundId {
    if succeeds and db.is_removed(id) and not db.has_every_fix(id) {
      any shown in result { shown.id == id and shown.standing() is :needed_again }
    }
  }

  db.all_workarounds(Viewer(user))
}

export query count_needed_again(user: User, db: State) -> Int {
  claim succeeds and result == db.count_raised()
  claim succeeds
    and (result > 0) == any id: WorkaroundId { db.is_removed(id) and not db.has_every_fix(id) }

  db.count_needed_again(Viewer(user))
}

export query get(user: User, db: State, id: WorkaroundId) -> Record {
  viewer = Viewer(user)
  saved = db.saved_workaround(viewer, id)
  Record {
    workaround: db.workaround(viewer, id),
    details: saved.details,
    may_delete: viewer.may_delete(saved),
  }
}

export mutation add(user: User, edit db: State, edit tx: Tx, details: Details) -> WorkaroundId {
  claim if succeeds { db.has_chosen(result, details.bug_ids) }

  current = with_current_bugs(db, Viewer(user), details)
  id = db.add_workaround(SavedWorkaround {
    details: current,
    author_id: user.id,
    recorded_at: tx.now,
  })

  history.note_about(edit db, tx, :workaround, "recorded", id, details.title)
  id
}

export mutation update(
  user: User,
  edit db: State,
  edit tx: Tx,
  id: WorkaroundId,
  change: Edit<Details>,
) -> Details {
  claim if succeeds {
    any Edit<Details>.over(_, _, _) returned typed { db.has_chosen(id, typed.bug_ids) }
  }

  viewer = Viewer(user)
  saved = db.workaround_to_edit(viewer, id)
  details = with_current_bugs(db, viewer, change.over(saved.details))
  if details == saved.details { return details }

  db.revise_workaround(id, SavedWorkaround { ..saved, details })
  verb = if details.bug_ids == saved.details.bug_ids { "edited" } else { "changed the bugs behind" }
  history.note_about(edit db, tx, :workaround, verb, id, details.title)
  details
}

// The screen may be old, so this goes by the versions that are in use now. A change of version that
// leaves every bug fixed doesn't stop it.
export mutation mark_removed(
  user: User,
  edit db: State,
  edit tx: Tx,
  seen: Seen<Revision>,
  reference: Reference,
) {
  claim succeeds
    == old (db.is_at(seen.value)
      and not db.is_removed(seen.value.id)
      and db.has_every_fix(seen.value.id))
  claim if succeeds { db.is_removed(seen.value.id) }
  claim db.has_only_changed(seen.value.id, old db)

  id = seen.value.id
  saved = db.workaround_to_remove(Viewer(user), id)
  check_revision(seen, saved)
  removal = SavedRemoval { remover_id: user.id, removed_at: tx.now, reference }
  db.revise_workaround(id, SavedWorkaround { ..saved, removal })
  history.note_about(edit db, tx, :removal, "removed", id, saved.details.title)
}

// For one that's needed again, or that was marked as removed by mistake.
export mutation put_back(user: User, edit db: State, edit tx: Tx, seen: Seen<Revision>) {
  claim succeeds == old (db.is_at(seen.value) and db.is_removed(seen.value.id))
  claim if succeeds {
    db.has_workaround(seen.value.id) and not db.is_removed(seen.value.id)
  }

  claim db.has_only_changed(seen.value.id, old db)

  id = seen.value.id
  saved = db.saved_workaround(Viewer(user), id)
  removal = saved.removal else fail calls.invalid("{tag(id)} is already back in the code.")
  check_revision(seen, saved)
  db.revise_workaround(id, SavedWorkaround { ..saved, removal: none })

  // The record no longer has the commit to revert, so the history keeps it.
  commit = removal.reference
  ending = if commit.is_blank() { "" } else { ", which was removed in {commit}" }
  history.note_about(edit db, tx, :comeback, "put back", id, saved.details.title, ending: ending)
}

// For a record that was made by mistake, or whose code has gone for some other reason.
export mutation delete(user: User, edit db: State, edit tx: Tx, seen: Seen<Revision>) {
  id = seen.value.id
  saved = db.workaround_to_delete(Viewer(user), id)
  check_revision(seen, saved)
  db.delete_workaround(id)
  history.note(edit db, tx, :workaround, "deleted the record of {tag(id)} “{saved.details.title}”")
}

fn check_revision(seen: Seen<Revision>, saved: SavedWorkaround) {
  id = seen.value.id
  message = "Someone has changed {tag(id)} since you saw it. Look at it again first."
  seen.check_unchanged(Revision { id, number: saved.revision }, message: message)
}

// A form or a draft may still have a bug that has been merged since it was chosen.
fn with_current_bugs(db: State, viewer: Viewer, details: Details) -> Details {
  chosen = details.bug_ids
  bug_ids = after_merges(chosen, db.all_merges(viewer))
  if not bug_ids.all(id => db.has_bug(viewer, id)) {
    fail calls.invalid("One of those bugs has just been deleted. Take it off the list.")
  }

  if Set.of(chosen).size < chosen.size { fail calls.invalid("Choose each bug just once.") }
  Details { ..details, bug_ids }
}
