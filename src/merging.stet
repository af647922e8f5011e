// Merging a bug that was recorded twice. It's a part, so that its calls keep their addresses under
// bugs/.
part of bugs

// How many workarounds would move if a bug were merged into another, and why they can't, if so.
pub data MergeOutlook { moving: Int, obstacle: Text? }

export query merge_outlook(user: User, db: State, duplicate: BugId) -> MergeOutlook {
  viewer = Viewer(user)
  MergeOutlook {
    moving: db.count_workarounds_for(viewer, duplicate),
    obstacle: merge_obstacle(db, viewer, duplicate),
  }
}

// Each bug is as the question showed it.
export mutation merge(
  user: User,
  edit db: State,
  edit tx: Tx,
  seen_duplicate: Seen<Bug>,
  seen_kept: Seen<Bug>,
) {
  claim succeeds == (old db).may_merge(seen_duplicate.value, seen_kept.value)
  claim if succeeds {
    db.has_merged(seen_duplicate.value.id, seen_kept.value.id, old db)
  }

  claim if fails { identical(db, old db) }

  // Nobody is told to remove a moved workaround while the kept bug isn't fixed for us.
  claim every id: WorkaroundId {
    if succeeds and (old db).is_behind(seen_duplicate.value.id, id) and db.has_every_fix(id) {
      db.has_fixed(seen_kept.value.id)
    }
  }

  viewer = Viewer(user)
  duplicate = unedited_bug(db, viewer, seen_duplicate)
  kept = unedited_bug(db, viewer, seen_kept)
  if duplicate.id == kept.id { fail calls.invalid("A bug can't be merged into itself.") }
  if duplicate.library.id != kept.library.id {
    fail calls.invalid("A bug can only be merged into another in the same library.")
  }

  if merge_obstacle(db, viewer, duplicate.id) is some(reason) { fail calls.invalid(reason) }

  concerned = db.concerned_workarounds(viewer, it => it.has_bug(duplicate.id))
  db.merge_bug(duplicate.id, kept.id)
  text = bug_wording.merged(duplicate, kept)
  history.note_with_effects(edit db, tx, viewer, :merge, text, concerned)
}

fn unedited_bug(db: State, viewer: Viewer, seen: Seen<Bug>) -> Bug {
  was = seen.value
  if not db.has_bug(viewer, was.id) {
    fail calls.not_found("“{was.title}” has been deleted, so nothing was merged.")
  }

  // A new name or version for its library isn't an edit of the bug.
  bug = db.bug(viewer, was.id)
  seen.check_unchanged(
    Bug { ..bug, library: Library { ..was.library, id: bug.library.id } },
    message: "Someone has edited “{was.title}”, so nothing was merged. Begin again to see how.",
  )

  bug
}

// A merge would change a removed workaround's record, which could then lose the bug that should
// raise it again.
fn merge_obstacle(db: State, viewer: Viewer, duplicate: BugId) -> Text? {
  removed = db.removed_workarounds_for(viewer, duplicate)
  first = tag(try removed.first())
  which = if removed.size == 1 {
    "{first}, which has been removed"
  } else {
    "{first} and {removed.size - 1} more that have been removed"
  }

  "The duplicate is behind {which}. A removed workaround can't be moved until it's put back."
}
