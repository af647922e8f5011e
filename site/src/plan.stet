// The versions that someone is trying, in a form that fits in an address, so that a plan can be
// sent to a teammate. "1:19.0 4:8.12" tries 19.0 for library 1 and 8.12 for library 4.
import unicode
import ../../share/register { Library, LibraryId, Move }
import ../../share/version { Version }

// Just what has been typed for this library, which may not be a version yet. Its field is redrawn
// from this after each key, so anything that's tidied away here would vanish as it's typed.
pub fn typed_for(plan: Str, id: LibraryId) -> Text {
  for part in plan.words() {
    if part.strip_prefix("{Int(id)}:") is some(typed) { return typed.percent_decode() else typed }
  }

  ""
}

pub fn with_typed(plan: Str, id: LibraryId, typed: Str) -> Text {
  var parts = plan.words().list().map(part => Text(part))
  parts.retain(part => not part.starts_with("{Int(id)}:"))

  // It's escaped, since a space would end the part.
  if not typed.is_empty() { parts.push("{Int(id)}:{typed.percent_encode()}") }
  parts.join(" ")
}

pub fn of_moves(moves: [Move]) -> Text {
  moves.map(move => "{Int(move.library.id)}:{move.to}").join(" ")
}

// The planner, with these moves already typed in.
pub fn address(moves: [Move]) -> Href { "/planner?versions={of_moves(moves)}" }

// Like a form's field, it ignores any kind of space around the version.
pub fn version_for(plan: Str, id: LibraryId) -> Version? {
  Version.read(unicode.trim(typed_for(plan, id)))
}

pub fn is_mistyped(plan: Str, id: LibraryId) -> Bool {
  not typed_for(plan, id).is_blank() and version_for(plan, id) is none
}

// Leaves out what's mistyped, and what the team uses already.
pub fn moves(plan: Str, libraries: [Library]) -> List<Move> {
  libraries.filter_map(library => {
    to = try version_for(plan, library.id)
    if library.in_use == to { none } else { Move { library: copy library, to } }
  })
}

expect typed_for("11:2.0 1:3.0", LibraryId(1)) == "3.0"
expect with_typed("11:2.0 1:3.0", LibraryId(1), " 4 ") == "11:2.0 1:%204%20"
expect with_typed("11:2.0 1:3.0", LibraryId(11), "") == "1:3.0"
expect is_mistyped(with_typed("", LibraryId(1), "1 2"), LibraryId(1))
expect not is_mistyped(with_typed("", LibraryId(1), "19\u{a0}"), LibraryId(1))
expect is_mistyped(each("1:1_2", "1:1%"), LibraryId(1))

test "a plan gives back just what was typed for each library" (first: Text, second: Text) {
  plan = with_typed(with_typed("1:2 11:3", LibraryId(1), first), LibraryId(11), second)
  expect typed_for(plan, LibraryId(1)) == first and typed_for(plan, LibraryId(11)) == second
}
