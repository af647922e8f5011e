// What the history says of a change to a bug. Each text follows the name of whoever made it.
import ../share/entry { Topic }
import ../share/fix { in_words }
import ../share/register { Bug }

pub fn recorded(bug: Bug) -> Text {
  ending = if bug.fixes.is_empty() { "" } else { ", fixed in {in_words(bug.fixes)}" }
  "recorded {describe(bug)}{ending}"
}

pub fn edited(was: Bug, bug: Bug) -> (Topic, Text) {
  has_new_fixes = bug.fixes != was.fixes
  if bug.library.id != was.library.id {
    moved = "moved {describe(was)} to {bug.library.name}"
    return (:bug, if has_new_fixes { "{moved}, and {noted_fixes(bug)}" } else { moved })
  }

  if not has_new_fixes { return (:bug, "edited {describe(bug)}") }
  (if bug.fixes.is_empty() { :bug } else { :fix }, noted_fixes(bug))
}

pub fn deleted(bug: Bug) -> Text { "deleted {describe(bug)}" }

pub fn merged(duplicate: Bug, kept: Bug) -> Text {
  "merged {describe(duplicate)} into “{kept.title}”"
}

fn describe(bug: Bug) -> Text { "the {bug.library.name} bug “{bug.title}”" }

fn noted_fixes(bug: Bug) -> Text {
  name = bug.library.name
  if bug.fixes.is_empty() {
    return "noted that {name} has no fix for “{bug.title}” after all"
  }

  verb = if bug.fixes.size == 1 { "fixes" } else { "fix" }
  "noted that {name} {in_words(bug.fixes)} {verb} “{bug.title}”"
}
