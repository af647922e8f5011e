import ./version { version }

// Reads rows such as "4.2.11 until 5.0; 5.0.3".
pub fn typed(list: Str) -> List<TypedFix> {
  if list.is_empty() { return [] }
  list.split(';').list().map(row => {
    (start, end) = row.cut_text("until")
    TypedFix {
      version: if start.is_blank() { none } else { version(start) },
      end: end.map(version),
    }
  })
}

pub fn fixes_of(list: Str) -> List<Fix> {
  from_typed(typed(list)) catch _ { panic("those fixes are refused") }
}

// Each list, with the field that's wrong and why.
pub const refused_lists: List<(Text, Text, Text)> = [
  (
    "4.2.11; 5.0.3",
    "fixes[1].version",
    "The fixes 4.2.11 and 5.0.3 both cover 5.0.3. Give 4.2.11 an end.",
  ),
  (
    "5.0.3; ; 4.2.11",
    "fixes[2].version",
    "The fixes 4.2.11 and 5.0.3 both cover 5.0.3. Give 4.2.11 an end.",
  ),
  (
    "1.2 until 2; 1.2.0 until 3",
    "fixes[1].version",
    "The fixes 1.2 until 2 and 1.2.0 until 3 both cover 1.2.0.",
  ),
  ("1 until 2.1; 2.0", "fixes[1].version", "The fixes 1 until 2.1 and 2.0 both cover 2.0."),
  (
    "2.0 until 2.0.0",
    "fixes[0].end",
    "The fix 2.0 until 2.0.0 covers nothing, since its end isn't later than its version.",
  ),
  (
    "2.10 until 2.9",
    "fixes[0].end",
    "The fix 2.10 until 2.9 covers nothing, since its end isn't later than its version.",
  ),
  (
    "5.0-beta.1 until 5.0",
    "fixes[0].end",
    "The fix 5.0-beta.1 until 5.0 covers nothing, since an end of 5.0 also shuts out its pre-releases.",
  ),
  ("until 3", "fixes[0].version", "Enter the version that has this fix, or clear its end."),
]

// "1.1 until 2", "2.1 until 3" and so on.
pub fn one_in_each_line(count: Size) -> List<Text> {
  List.filled_by(count, index => "{index + 1}.1 until {index + 2}")
}

fn covered(list: Str, versions: Str) -> Text {
  fixes = fixes_of(list)
  versions.words().list().filter(it => fixes.any(fix => fix.covers(version(it)))).join(" ")
}

test "a fix covers its own version and later ones, up to its end" {
  expect covered("4.2.11 until 5.0; 5.0.3", "4.2.10 4.2.11-rc.1 4.2.11 4.10 5.0.0 5.0.2 5.0.3 6")
    == "4.2.11 4.10 5.0.3 6"
}

test "a plain end shuts out its own pre-releases, and one that names a pre-release is exact" {
  near = "4.9-rc.1 5-alpha 5.0-beta.2 5.0-rc.1 5.0-rc.2 5.0"
  expect covered("4.2.11 until 5.0", near) == "4.9-rc.1"
  expect covered("4.2.11 until 5.0-rc.1", near) == "4.9-rc.1 5-alpha 5.0-beta.2"
  expect covered("5.0-rc.2; 4.2.11 until 5.0", near) == "4.9-rc.1 5.0-rc.2 5.0"
  expect covered("4.2.11 until 5.0.1", near) == near
}

test "fixes are put oldest first, without the blank rows" {
  expect fixes_of("4.10; ; 4.9 until 4.10; 4.2 until 4.3").map(it => it.text())
    == ["4.2 until 4.3", "4.9 until 4.10", "4.10"]
}

test "a refusal says which row is wrong, and why" {
  for (list, field, message) in refused_lists {
    expect from_typed(typed(list)) fails e
      and "fixes[{e.row}].{e.column.name}" == field
      and e.message == message
  }
}

test "ten fixes are accepted, and eleven aren't" {
  expect fixes_of(one_in_each_line(10).join(";") + ";").size == 10
  expect from_typed(typed(one_in_each_line(11).join(";"))) fails e
    and e.message == "A bug can have up to 10 fixes."
}

const few: List<Text> = ["1.9", "1.10-beta", "1.10-rc.1", "1.10", "1.10.0", "1.10.1", "2-rc.1", "2"]
type Pick = Int where 0 <= it <= 7
type Rows = List<(Pick, Pick?)> where it.size <= 3

test "a list is accepted just when each fix covers a version, and no version has two" (rows: Rows) {
  versions = few.map(it => version(it))
  fixes =
    rows.map(((start, end)) => Fix { version: versions[start], end: end.map(it => versions[it]) })
  is_good = fixes.all(fix => versions.any(it => fix.covers(it)))
    and versions.all(it => fixes.count(fix => fix.covers(it)) <= 1)
  is_accepted = (from_typed(fixes.map(it => it.typed())).size == fixes.size) catch _ { false }
  expect is_accepted == is_good and are_sound(fixes) == is_good
}
