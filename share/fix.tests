import ./helpers { fixes_of, one_in_each_line, refused_lists, typed, version }

fn covered(list: Str, versions: Str) -> Text {
  fixes = fixes_of(list)
  versions.words().list().filter(it => fixes.any(fix => fix.covers(version(it)))).join(" ")
}

test "a fix covers its own version and later ones, up to its end" {
  expect covered("4.2.11 until 5.0; 5.0.3", "4.2.10 4.2.11-rc.1 4.2.11 4.10 5.0.0 5.0.2 5.0.3 6")
    == "4.2.11 4.10 5.0.3 6"
}

test "a plain end shuts out its own pre-releases, and one that names a pre-release is exact" {
  near = "4.9-rc.1 5-alpha 5.0-beta.2 5.0-rc.1 5.0-rc.2 5.0"
  expect covered("4.2.11 until 5.0", near) == "4.9-rc.1"
  expect covered("4.2.11 until 5.0-rc.1", near) == "4.9-rc.1 5-alpha 5.0-beta.2"
  expect covered("5.0-rc.2; 4.2.11 until 5.0", near) == "4.9-rc.1 5.0-rc.2 5.0"
  expect covered("4.2.11 until 5.0.1", near) == near
}

test "fixes are put oldest first, without the blank rows" {
  expect fixes_of("4.10; ; 4.9 until 4.10; 4.2 until 4.3").map(it => it.text())
    == ["4.2 until 4.3", "4.9 until 4.10", "4.10"]
}

test "a refusal says which row is wrong, and why" {
  for (list, field, message) in refused_lists {
    expect from_typed(typed(list)) fails e
      and "fixes[{e.row}].{e.column.name}" == field
      and e.message == message
  }
}

test "ten fixes are accepted, and eleven aren't" {
  expect fixes_of(one_in_each_line(10).join(";") + ";").size == 10
  expect from_typed(typed(one_in_each_line(11).join(";"))) fails e
    and e.message == "A bug can have up to 10 fixes."
}

const few: List<Text> = ["1.9", "1.10-beta", "1.10-rc.1", "1.10", "1.10.0", "1.10.1", "2-rc.1", "2"]
type Pick = Int where 0 <= it <= 7
type Rows = List<(Pick, Pick?)> where it.size <= 3

test "a list is accepted just when each fix covers a version, and no version has two" (rows: Rows) {
  versions = few.map(it => version(it))
  fixes =
    rows.map(((start, end)) => Fix { version: versions[start], end: end.map(it => versions[it]) })
  is_good = fixes.all(fix => versions.any(it => fix.covers(it)))
    and versions.all(it => fixes.count(fix => fix.covers(it)) <= 1)
  is_accepted = (from_typed(fixes.map(it => it.typed())).size == fixes.size) catch _ { false }
  expect is_accepted == is_good and are_sound(fixes) == is_good
}
