// A bug's fixes, each of which covers a run of its library's versions.
import ./version { Version }
import ./wording { joined }

pub const max_fixes = 10

// `end` is the version from which it's missing again.
pub data Fix { version: Version, end: Version? = none }

pub fn Fix.text(self) -> Text {
  if @end is some(end) { "{@version} until {end}" } else { "{@version}" }
}

pub fn Fix.covers(self, candidate: Version) -> Bool {
  spec has_ended = @end is some(end) and not candidate.is_short_of(end)
  claim result == (not candidate.is_before(@version) and not has_ended)

  if candidate.is_before(@version) { return false }
  candidate.is_short_of(@end else return true)
}

// A version that nobody has recorded isn't taken to have any fix.
pub fn Fix.is_in(self, in_use: Version?) -> Bool { @covers(in_use else return false) }

// Every fix counts as later than a version that nobody has recorded.
pub fn Fix.is_later_than(self, in_use: Version?) -> Bool {
  ours = in_use else return true
  ours.is_before(@version)
}

// The oldest of the fixes that are later than ours.
pub fn next_fix(fixes: [Fix], in_use: Version?) -> read Fix? {
  from fixes
  claim if result is some(found) { found.is_later_than(in_use) }
  claim every fix in fixes {
    if fix.is_later_than(in_use) {
      result is some(found) and not fix.version.is_before(found.version)
    }
  }

  var next: read Fix? = none
  for fix in fixes {
    if not fix.is_later_than(in_use) { continue }
    if next is some(other) and other.version.is_before(fix.version) { continue }
    next = fix
  }

  next
}

// Says something like "4.2.11 until 5.0, and 5.0.3".
pub fn in_words(fixes: [Fix]) -> Text {
  require not fixes.is_empty()

  joined(fixes.map(fix => fix.text()))
}

// If two fixes share any version, they share the one at which the later starts.
fn Fix.overlaps(self, other: Fix) -> Bool {
  claim every version: Version { result or not (@covers(version) and other.covers(version)) }

  @covers(other.version) or other.covers(@version)
}

// Whether a bug may have these fixes.
pub fn are_sound(fixes: [Fix]) -> Bool {
  fixes.size <= max_fixes
    and fixes.all(fix => fix.covers(fix.version) and fixes.count(it => it.overlaps(fix)) == 1)
}

// So no saved fix covers nothing, and no version is covered twice.
pub proof fn sound_fixes_never_overlap(fixes: [Fix], version: Version) {
  require are_sound(fixes)
  claim fixes.size <= 10
  claim every fix in fixes {
    any covered: Version { fix.covers(covered) }
  }

  claim fixes.count(fix => fix.covers(version)) <= 1
}

// ## As they're typed

// One row of a bug's form. It has no key, so that the form never merges two people's lists.
pub data TypedFix { version: Version? = none, end: Version? = none }

pub fn Fix.typed(self) -> TypedFix { TypedFix { version: @version, end: @end } }

pub type Column = version | end

// `row` is its position as typed, from 0.
pub data Mistake { row: Size, column: Column, message: Text }

// The fixes, oldest first. A blank row is skipped.
pub fn from_typed(rows: [TypedFix]) -> List<Fix> {
  claim if succeeds { are_sound(result) }

  var fixes = List<Fix>()
  for row, typed in rows {
    if typed == TypedFix {} { continue }
    if fixes.size == max_fixes {
      fail Mistake { row, column: :version, message: "A bug can have up to {max_fixes} fixes." }
    }

    fix = Fix {
      version: typed.version else fail Mistake {
        row,
        column: :version,
        message: "Enter the version that has this fix, or clear its end.",
      },
      end: typed.end,
    }

    if not fix.covers(fix.version) {
      fail Mistake { row, column: :end, message: describe_empty(fix) }
    }

    if fixes.first_where(it => it.overlaps(fix)) is some(other) {
      fail Mistake { row, column: :version, message: describe_overlap(other, fix) }
    }

    fixes.push(fix)
  }

  fixes.sort_with((a, b) => a.version.is_before(b.version))
  fixes
}

fn describe_empty(fix: Fix) -> Text {
  reason = if fix.end is some(end) and fix.version.is_before(end) {
    "an end of {end} also shuts out its pre-releases"
  } else {
    "its end isn't later than its version"
  }

  "The fix {fix.text()} covers nothing, since {reason}."
}

fn describe_overlap(a: Fix, b: Fix) -> Text {
  is_swapped = b.version.is_before(a.version)
  older = if is_swapped { b } else { a }
  newer = if is_swapped { a } else { b }
  needs_end = older.end is none and older.version.is_before(newer.version)
  advice = if needs_end { " Give {older.version} an end." } else { "" }
  "The fixes {older.text()} and {newer.text()} both cover {newer.version}.{advice}"
}
