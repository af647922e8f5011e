// Who may see and do what. Queries and mutations get their rows from these functions, and don't
// test the user themselves.
part of state

// Someone on the team, who may read the whole register. Only a signed-in user can be made into one,
// so an export that's open to visitors has no way to the rows.
pub check Viewer { pub readonly id: Text, role: Role }

pub fn Viewer.new(user: User) -> Viewer { Viewer { id: user.id, role: roles.with_rank(user.role) } }

// ## Libraries

pub fn State.all_libraries(self, _viewer: Viewer) -> List<Library> {
  @libraries.all_by(it => it.name).map(row => Library { id: row.key(), name: row.value().name })
}

pub fn State.library_named(self, _viewer: Viewer, name: Str) -> LibraryId? {
  (id, _) = try @libraries.find(it => it.name, unicode.name_key(name))
  id
}
