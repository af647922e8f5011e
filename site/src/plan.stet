// The versions that someone is trying, in a form that fits in an address, so that a plan can be
// sent to a teammate. "1:19.0 4:8.12" tries 19.0 for library 1 and 8.12 for library 4.
import ../../share/register { Library, LibraryId, Move }
import ../../share/version { Version }

// What has been typed for this library, which may not be a version yet.
pub fn typed_for(plan: Str, id: LibraryId) -> Text {
  for part in plan.words() {
    if part.strip_prefix("{Int(id)}:") is some(typed) { return typed }
  }

  ""
}

pub fn with_typed(plan: Str, id: LibraryId, typed: Str) -> Text {
  var parts = plan.words().list().map(part => Text(part))
  parts.retain(part => not part.starts_with("{Int(id)}:"))

  // A space would end the part. It becomes "_", so that "1 2" isn't taken for version 12.
  if not typed.is_blank() { parts.push("{Int(id)}:{typed.words().list().join("_")}") }
  parts.join(" ")
}

pub fn of_moves(moves: [Move]) -> Text {
  moves.map(move => "{Int(move.library.id)}:{move.to}").join(" ")
}

pub fn is_mistyped(plan: Str, id: LibraryId) -> Bool {
  typed = typed_for(plan, id)
  not typed.is_empty() and Version.read(typed) is none
}

// Leaves out what's mistyped, and what the team uses already.
pub fn moves(plan: Str, libraries: [Library]) -> List<Move> {
  libraries.filter_map(library => {
    to = try Version.read(typed_for(plan, library.id))
    if library.in_use == to { none } else { Move { library: copy library, to } }
  })
}

expect typed_for("11:2.0 1:3.0", LibraryId(1)) == "3.0"
expect with_typed("11:2.0 1:3.0", LibraryId(1), " 4 ") == "11:2.0 1:4"
expect with_typed("11:2.0 1:3.0", LibraryId(11), "") == "1:3.0"
expect is_mistyped(with_typed("", LibraryId(1), "1 2"), LibraryId(1))
