import ./helpers { bug_in, needing }
import ./preview { upgrades_to_free }

fn django(in_use: Str) -> Library {
  Library { id: LibraryId(1), name: "django", in_use: Version.read(in_use) }
}

// Where a workaround stands if this is its only bug, and the bug's status and line.
fn verdict(fixes: Str, in_use: Str) -> (Standing, Text, Text) {
  bug = bug_in(django(in_use), fixes)
  (needing("Shim", [bug]).standing(), bug.status().label, bug.explanation())
}

const backported = "4.2.11 until 5.0; 5.0.3"

test "a backport frees a workaround in its own release line, and the main fix in later ones" {
  for (ours, fix) in [
    ("4.2.11", "4.2.11"), ("4.10", "4.2.11"), ("5.0.3", "5.0.3"), ("6", "5.0.3"),
  ] {
    expect verdict(backported, ours)
      == (:ready, "Fixed for us", "is fixed in django {fix}, and we use {ours}")
  }
}

test "before the fixes and between them, the next one is named" {
  expect verdict(backported, "4.2.10")
    == (:awaits_upgrade, "Fix released", "is fixed in django 4.2.11, but we use 4.2.10")
  for ours in ["5.0-alpha", "5.0-rc.1", "5.0.0", "5.0.2"] {
    expect verdict(backported, ours)
      == (:awaits_upgrade, "Fix released", "is fixed in django 5.0.3, but we use {ours}")
  }
}

test "past the last fix's end the bug is back, but an unrecorded version is past none" {
  ended = "1 until 2; 2.1 until 3.0"
  expect verdict(ended, "3.2")
    == (:awaits_fix, "No fix yet", "is back since django 3.0, and we use 3.2")
  expect verdict(ended, "")
    == (
      :awaits_upgrade,
      "Fix released",
      "is fixed in django 1, but the version in use isn't recorded",
    )
}

test "an upgrade has to fix all of a workaround's bugs at once" {
  library = django(each("", "1.0", "2.5", "3.1"))
  apart = needing("Shim", [bug_in(library, "2.0 until 3.0"), bug_in(library, "3.1")])
  expect apart.standing() is :awaits_fix and upgrades_to_free(apart).is_empty()

  meeting = needing("Shim", [bug_in(library, "2.0 until 3.0; 3.4"), bug_in(library, "3.1")])
  expect meeting.standing() is :awaits_upgrade
  expect upgrades_to_free(meeting).map(it => "{it.to}")
    == if library.in_use is none { [] } else { ["3.4"] }
}
