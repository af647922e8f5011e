// Versions, fixes, bugs and workarounds as plain values, for tests here and in src/.
import ./fix { Fix, TypedFix, from_typed }
import ./register { Bug, BugId, Library }
import ./version { Version }
import ./workaround { Removal, Revision, Workaround, WorkaroundId }

pub fn version(text: Str) -> Version { Version.read(text) else panic("that isn't a version") }

// Reads rows such as "4.2.11 until 5.0; 5.0.3".
pub fn typed(list: Str) -> List<TypedFix> {
  if list.is_empty() { return [] }
  list.split(';').list().map(row => {
    (start, end) = row.cut_text("until")
    TypedFix {
      version: if start.is_blank() { none } else { version(start) },
      end: end.map(version),
    }
  })
}

pub fn fixes_of(list: Str) -> List<Fix> {
  from_typed(typed(list)) catch _ { panic("those fixes are refused") }
}

// "1.1 until 2", "2.1 until 3" and so on.
pub fn one_in_each_line(count: Size) -> List<Text> {
  List.filled_by(count, index => "{index + 1}.1 until {index + 2}")
}

// Each list, with the field that's wrong and why.
pub const refused_lists: List<(Text, Text, Text)> = [
  (
    "4.2.11; 5.0.3",
    "fixes[1].version",
    "The fixes 4.2.11 and 5.0.3 both cover 5.0.3. Give 4.2.11 an end.",
  ),
  (
    "5.0.3; ; 4.2.11",
    "fixes[2].version",
    "The fixes 4.2.11 and 5.0.3 both cover 5.0.3. Give 4.2.11 an end.",
  ),
  (
    "1.2 until 2; 1.2.0 until 3",
    "fixes[1].version",
    "The fixes 1.2 until 2 and 1.2.0 until 3 both cover 1.2.0.",
  ),
  ("1 until 2.1; 2.0", "fixes[1].version", "The fixes 1 until 2.1 and 2.0 both cover 2.0."),
  (
    "2.0 until 2.0.0",
    "fixes[0].end",
    "The fix 2.0 until 2.0.0 covers nothing, since its end isn't later than its version.",
  ),
  (
    "2.10 until 2.9",
    "fixes[0].end",
    "The fix 2.10 until 2.9 covers nothing, since its end isn't later than its version.",
  ),
  (
    "5.0-beta.1 until 5.0",
    "fixes[0].end",
    "The fix 5.0-beta.1 until 5.0 covers nothing, since an end of 5.0 also shuts out its pre-releases.",
  ),
  ("until 3", "fixes[0].version", "Enter the version that has this fix, or clear its end."),
]

pub fn bug_in(library: Library, fixes: Str) -> Bug {
  Bug { id: BugId(1), library, title: "A bug", link: none, fixes: fixes_of(fixes) }
}

pub fn needing(title: Str, bugs: List<Bug>, is_removed: Bool = false) -> Workaround {
  id = WorkaroundId(1)
  removal = Removal { remover: "ann", removed_at: Moment.epoch(), reference: "" }
  Workaround {
    id,
    revision: Revision { id, number: 1 },
    title,
    location: "src/app.ts",
    bugs,
    author: "ann",
    recorded_at: Moment.epoch(),
    removal: if is_removed { removal } else { none },
  }
}
