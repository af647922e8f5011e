// The bugs in outside libraries, and the versions that fix them.
import calls { Edit, Seen }
import unicode
import server/backend { User }
import ../share/register { Bug, BugDetails, BugId }
import ./libraries
import ./state { SavedBug, State, Viewer }

// The newest comes first.
export query list(user: User, db: State) -> List<Bug> { db.all_bugs(Viewer(user)) }

export mutation add(user: User, edit db: State, details: BugDetails) -> BugId {
  viewer = Viewer(user)
  bug = to_save(edit db, viewer, details)
  check_is_new(db.bugs_in(viewer, bug.library_id), details)
  db.add_bug(bug)
}

// This is also how a fix is noted, corrected or taken back.
export mutation update(
  user: User,
  edit db: State,
  id: BugId,
  change: Edit<BugDetails>,
) -> BugDetails {
  viewer = Viewer(user)
  details = change.over(db.bug(viewer, id).details())
  bug = to_save(edit db, viewer, details)
  check_is_new(db.bugs_in(viewer, bug.library_id).filter(other => other.id != id), details)
  db.put_bug(id, bug)
  db.bug(viewer, id).details()
}

export mutation delete(user: User, edit db: State, seen: Seen<Bug>) {
  viewer = Viewer(user)
  bug = db.bug(viewer, seen.value.id)
  seen.check_unchanged(bug)
  if db.has_workarounds_for(viewer, bug.id) {
    fail calls.invalid("This bug is behind a workaround, so it can't be deleted.")
  }

  db.delete_bug(bug.id)
}

fn to_save(edit db: State, viewer: Viewer, details: BugDetails) -> SavedBug {
  BugDetails { library, title, link, fixed_in } = details
  SavedBug { library_id: libraries.find_or_add(edit db, viewer, library), title, link, fixed_in }
}

// If a bug were recorded twice, its fix might be noted on only one of them.
fn check_is_new(others: [Bug], details: BugDetails) {
  for other in others {
    if unicode.name_key(other.title) == unicode.name_key(details.title) {
      fail calls.invalid(
        "{other.library.name} already has a bug with that summary.",
        field: "title",
      )
    }

    if details.link is not none and other.link == details.link {
      fail calls.invalid("That issue is already recorded, as “{other.title}”.", field: "link")
    }
  }
}
