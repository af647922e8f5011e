// Who may see and do what. Queries and mutations get their rows from these functions, and don't
// test the user themselves.
part of state

// Someone on the team, who may read the whole register. Only a signed-in user can be made into one,
// so an export that's open to visitors has no way to the rows.
pub check Viewer { pub readonly id: Text, role: Role }

pub fn Viewer.new(user: User) -> Viewer { Viewer { id: user.id, role: roles.with_rank(user.role) } }

// ## Libraries

pub fn Viewer.check_manages_libraries(self) {
  claim succeeds == (@role is :maintainer)

  if @role is not :maintainer {
    fail calls.forbidden("Only a maintainer can change a library or its version.")
  }
}

fn shown_library(id: LibraryId, saved: SavedLibrary) -> Library {
  Library { id, name: saved.name, in_use: saved.in_use }
}

pub fn State.all_libraries(self, _viewer: Viewer) -> List<Library> {
  @libraries.all_by(it => it.name).map(row => shown_library(row.key(), row.value()))
}

pub fn State.library(self, _viewer: Viewer, id: LibraryId) -> Library {
  saved = @libraries.get(id) else fail calls.not_found("That library isn't in the register.")
  shown_library(id, saved)
}

pub fn State.library_to_change(self, viewer: Viewer, id: LibraryId) -> Library {
  viewer.check_manages_libraries()
  @library(viewer, id)
}

pub fn State.library_named(self, _viewer: Viewer, name: Str) -> LibraryId? {
  (id, _) = try @libraries.find(it => it.name, unicode.name_key(name))
  id
}

// ## Bugs
// Anyone on the team may change any of them.

fn State.shown_bug(self, id: BugId, saved: SavedBug) -> Bug {
  SavedBug { library_id, title, link, fixed_in } = saved
  library = @libraries.get(library_id) else panic("a bug's library is never deleted")
  Bug { id, library: shown_library(library_id, library), title, link, fixed_in }
}

pub fn State.all_bugs(self, _viewer: Viewer) -> List<Bug> {
  @bugs.all().reversed().map(row => @shown_bug(row.key(), row.value()))
}

pub fn State.bugs_in(self, _viewer: Viewer, library_id: LibraryId) -> List<Bug> {
  @bugs.all_with_key(it => it.library, library_id).map(row => @shown_bug(row.key(), row.value()))
}

pub fn State.bug(self, _viewer: Viewer, id: BugId) -> Bug {
  @shown_bug(id, @bugs.get(id) else fail calls.not_found("That bug has been deleted."))
}

pub fn State.has_bugs_in(self, _viewer: Viewer, library_id: LibraryId) -> Bool {
  @bugs.count_by(it => it.library, library_id) > 0
}
