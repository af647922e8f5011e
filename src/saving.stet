// The only ways to change the tables. The mutations decide whether to, and rules.stet checks them.
part of state

pub fn State.add_library(edit self, take library: SavedLibrary) -> LibraryId {
  @last_library_id += 1
  id = LibraryId(@last_library_id)
  @libraries.insert(id, library)
  id
}
