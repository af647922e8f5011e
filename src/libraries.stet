// The outside libraries that the team's code depends on.
import calls { Edit, Seen }
import unicode
import server/backend { Tx, User }
import ../share/register { Library, LibraryId, LibraryName, Move }
import ../share/version { Version }
import ../share/wording { joined }
import ./history
import ./roles
import ./state { SavedLibrary, State, Viewer }

// They're in the order of their names.
export query list(user: User, db: State) -> List<Library> { db.all_libraries(Viewer(user)) }

export query get(user: User, db: State, id: LibraryId) -> Library { db.library(Viewer(user), id) }

// A developer can list a library by name, so that they needn't wait for a maintainer to record a
// bug.
export mutation add(
  user: User,
  edit db: State,
  edit tx: Tx,
  name: LibraryName,
  in_use: Version?,
) -> LibraryId {
  viewer = Viewer(user)
  if in_use is not none { viewer.check_manages_libraries() }
  library = SavedLibrary { name: tidy(name), in_use }
  if not db.is_library_name_free(viewer, library.name, none) { fail name_is_taken() }
  at_version = if in_use is some(version) { ", at version {version}" } else { "" }
  history.note(edit db, tx, :library, "listed {library.name}{at_version}")
  db.add_library(library)
}

export mutation rename(
  user: User,
  edit db: State,
  edit tx: Tx,
  id: LibraryId,
  change: Edit<LibraryName>,
) -> LibraryName {
  viewer = Viewer(user)
  library = db.library_to_change(viewer, id)
  name = tidy(change.over(library.name))
  if name == library.name { return name }
  if not db.is_library_name_free(viewer, name, id) { fail name_is_taken() }

  db.put_library(Library { ..library, name })
  history.note(edit db, tx, :library, "renamed {library.name} to {name}")
  name
}

export mutation delete(user: User, edit db: State, edit tx: Tx, seen: Seen<Library>) {
  viewer = Viewer(user)
  library = db.library_to_change(viewer, seen.value.id)
  seen.check_unchanged(library)
  if db.has_bugs_in(viewer, library.id) {
    fail calls.invalid("{library.name} still has bugs recorded, so it can't be deleted.")
  }

  db.delete_library(library.id)
  history.note(edit db, tx, :library, "deleted the library {library.name}")
}

// Records all of the moves, or none. A screen that's out of date can't undo a newer change unseen.
export mutation set_versions(user: User, edit db: State, edit tx: Tx, moves: List<Move>) {
  claim succeeds == (roles.with_rank(user.role) is :maintainer and (old db).are_current(moves))
  claim if succeeds { db.has_recorded(moves, old db) }

  viewer = Viewer(user)
  viewer.check_manages_libraries()
  check_are_current(db, viewer, moves)
  changes = moves.filter(move => move.library.in_use != move.to)
  if changes.is_empty() { return }

  concerned =
    db.concerned_workarounds(viewer, it => changes.any(move => it.depends_on(move.library.id)))
  db.put_versions(changes)
  text = joined(changes.map(describe))
  history.note_with_effects(edit db, tx, viewer, :version, text, concerned)
}

fn check_are_current(db: State, viewer: Viewer, moves: [Move]) {
  claim succeeds == db.are_current(moves)

  if Set.of(moves.map(move => move.library.id)).size < moves.size {
    fail calls.invalid("Give each library just one version.")
  }

  for move in moves {
    library = db.library(viewer, move.library.id)
    if library != move.library {
      fail calls.invalid(
        "Someone has just changed {library.name}, so nothing was recorded. Check the preview again."
      )
    }
  }
}

fn describe(move: Move) -> Text {
  name = move.library.name
  match (move.direction(), move.library.in_use) {
    (:upgrade, some(from)) => "upgraded {name} from {from} to {move.to}"
    (:downgrade, some(from)) => "downgraded {name} from {from} to {move.to}"
    else => "set {name} to {move.to}"
  }
}

// Lists the library, with no version, if it's new.
pub fn find_or_add(edit db: State, viewer: Viewer, name: Str) -> LibraryId {
  library = SavedLibrary { name: tidy(name), in_use: none }
  db.library_named(viewer, library.name) else db.add_library(library)
}

fn name_is_taken() -> calls.CallError {
  calls.invalid("That library is already listed.", field: "name")
}

fn tidy(name: Str) -> LibraryName {
  LibraryName.of(unicode.trim(name)) else fail calls.invalid("Enter a name.", field: "name")
}
