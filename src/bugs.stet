// The bugs in outside libraries, and the versions that fix them.
part merging

import calls { Edit, Seen }
import server/backend { Tx, User }
import ../share/fix { from_typed }
import ../share/register { Bug, BugDetails, BugId, Library, LibraryId, Merge }
import ../share/workaround { WorkaroundId, tag }
import ./bug_wording
import ./history
import ./libraries
import ./spelling { as_read, name_key }
import ./state { SavedBug, State, Viewer }

// The newest comes first.
export query list(user: User, db: State) -> List<Bug> { db.all_bugs(Viewer(user)) }

// What a workaround's form offers. They come together, so that a merged bug never seems deleted.
pub data BugChoices { bugs: List<Bug>, merges: List<Merge> }

export query choices(user: User, db: State) -> BugChoices {
  viewer = Viewer(user)
  BugChoices { bugs: db.all_bugs(viewer), merges: db.all_merges(viewer) }
}

// `library_id` is the library that the person picked or was given, which may have another name by
// now. It's none if they only typed a name.
export mutation add(
  user: User,
  edit db: State,
  edit tx: Tx,
  details: BugDetails,
  library_id: LibraryId? = none,
) -> BugId {
  claim if succeeds and library_id is some(meant) { db.has_put_bug_in(result, meant, old db) }

  viewer = Viewer(user)
  bug = to_save(edit db, viewer, details, library_id)
  check_is_new(db.bugs_in(viewer, bug.library_id), details, none)
  id = db.add_bug(bug)
  history.note(edit db, tx, :bug, bug_wording.recorded(db.bug(viewer, id)))
  id
}

// This is also how a fix is noted, corrected or taken back.
export mutation update(
  user: User,
  edit db: State,
  edit tx: Tx,
  id: BugId,
  change: Edit<BugDetails>,
  library_id: LibraryId? = none,
) -> BugDetails {
  claim if succeeds and library_id is some(meant) { db.has_put_bug_in(id, meant, old db) }

  viewer = Viewer(user)
  was = db.bug(viewer, id)
  concerned = db.concerned_workarounds(viewer, it => it.has_bug(id))
  details = change.over(was.details())
  bug = to_save(edit db, viewer, details, library_id)
  check_is_new(db.bugs_in(viewer, bug.library_id), details, id)
  db.put_bug(id, bug)

  saved = db.bug(viewer, id)
  if saved != was {
    (topic, text) = bug_wording.edited(was, saved)
    history.note_with_effects(edit db, tx, viewer, topic, text, concerned)
  }

  saved.details()
}

export mutation delete(user: User, edit db: State, edit tx: Tx, seen: Seen<Bug>) {
  viewer = Viewer(user)
  bug = db.bug(viewer, seen.value.id)
  seen.check_unchanged(bug)
  if db.count_workarounds_for(viewer, bug.id) > 0 {
    fail calls.invalid("This bug is behind a workaround, so it can't be deleted.")
  }

  db.delete_bug(bug.id)
  history.note(edit db, tx, :bug, bug_wording.deleted(bug))
}

fn to_save(edit db: State, viewer: Viewer, details: BugDetails, meant: LibraryId?) -> SavedBug {
  BugDetails { library, title, link, fixes: rows } = details
  fixes = from_typed(rows) catch mistake {
    fail calls.invalid(mistake.message, field: "fixes[{mistake.row}].{mistake.column.name}")
  }

  if meant is some(id) and not db.has_library(viewer, id) {
    advice = "Pick another library, or type a name to list it."
    fail calls.invalid(
      "{library} has been deleted, so nothing was saved. {advice}",
      field: "library",
    )
  }

  library_id = meant else libraries.find_or_add(edit db, viewer, library)
  SavedBug { library_id, title, link, fixes }
}

// If a bug were recorded twice, its fix might be noted on only one of them. An edit may keep the
// summary and the link that the bug has in this library, since an earlier release let some pairs
// in.
fn check_is_new(in_library: [Bug], details: BugDetails, edited: BugId?) {
  same_title = in_library.filter(bug => name_key(bug.title) == name_key(details.title))
  if same_title.first() is some(other) and not same_title.any(bug => bug.id == edited) {
    fail calls.invalid("{other.library.name} already has a bug with that summary.", field: "title")
  }

  link = as_read(details.link else return)
  same_link = in_library.filter(bug => bug.link is some(other) and as_read(other) == link)
  if same_link.first() is some(other) and not same_link.any(bug => bug.id == edited) {
    fail calls.invalid("That issue is already recorded, as “{other.title}”.", field: "link")
  }
}
