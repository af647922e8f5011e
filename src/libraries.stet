// The outside libraries that the team's code depends on.
import calls
import unicode
import server/backend { User }
import ../share/register { Library, LibraryId, LibraryName }
import ./state { SavedLibrary, State, Viewer }

// They're in the order of their names.
export query list(user: User, db: State) -> List<Library> { db.all_libraries(Viewer(user)) }

export mutation add(user: User, edit db: State, name: LibraryName) -> LibraryId {
  if db.library_named(Viewer(user), name) is not none {
    fail calls.invalid("That library is already listed.", field: "name")
  }

  db.add_library(SavedLibrary { name: tidy(name) })
}

fn tidy(name: Str) -> LibraryName {
  LibraryName.of(unicode.trim(name)) else fail calls.invalid("Enter a name.", field: "name")
}
