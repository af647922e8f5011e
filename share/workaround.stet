// A workaround, and where it stands given the bugs behind it.
import ./register { Bug, BugId, LibraryId, Title }

pub type WorkaroundId = distinct Int

// What people call it, in the register and in their code.
pub fn tag(id: WorkaroundId) -> Text { "W-{Int(id)}" }

pub type Location = Text
  where not it.is_blank() and it.char_count() <= 300, "Say where it is, in up to 300 characters."

pub type Notes = Text where it.char_count() <= 5_000, "Keep the notes to 5,000 characters."

// What a person types about a workaround. With no bugs, it would be ready for removal from the
// start.
pub data Details {
  title: Title,
  location: Location,
  bug_ids: List<BugId>,
  notes: Notes = "",
  code: Text = "",
}
  where 1 <= bug_ids.size <= 50, "Choose the bugs that make it necessary, up to 50.",
    code.char_count() <= 5_000, "Keep the code to 5,000 characters."

// The location without a line number, as "src/app.ts" is for "src/app.ts:40".
pub fn Details.file(self) -> Str { @location.cut(':').0.trim() }

// Its number goes up whenever the workaround is edited, removed or put back.
pub data Revision { id: WorkaroundId, number: Int }

// A commit or a pull request, which is what to revert if the workaround is needed again.
pub type Reference = Text where it.char_count() <= 300, "Keep this to 300 characters."

pub data Removal { remover: Text, removed_at: Moment, reference: Reference }

pub data Workaround {
  key id: WorkaroundId,
  revision: Revision,
  title: Title,
  location: Location,
  bugs: List<Bug>,
  author: Text,
  recorded_at: Moment,
  removal: Removal?,
}

pub fn Workaround.is_needed(self) -> Bool { @bugs.any(bug => not bug.is_fixed()) }

pub fn Workaround.depends_on(self, id: LibraryId) -> Bool { @bugs.any(bug => bug.library.id == id) }

pub fn Workaround.has_bug(self, id: BugId) -> Bool { @bugs.any(bug => bug.id == id) }

pub fn Workaround.library_names(self) -> List<Text> {
  var names = List<Text>()
  for bug in @bugs {
    if not names.has(bug.library.name) { names.push(bug.library.name) }
  }

  names
}

// The most pressing comes first.
pub table Standing | label: Str {
  needed_again     | "Needed again"
  ready            | "Ready to remove"
  awaits_upgrade   | "Needs an upgrade"
  awaits_fix       | "Waiting for a fix"
  removed          | "Removed"
}

// This is never saved, so it can't fall behind a change to a version or a fix.
pub fn Workaround.standing(self) -> Standing {
  spec all_fixed = every bug in @bugs { bug.is_fixed() }
  claim (result is :ready) == (@removal is none and all_fixed)
  claim (result is :needed_again) == (@removal is not none and not all_fixed)
  claim (result is :removed) == (@removal is not none and all_fixed)
  claim (result is :awaits_fix) == (@removal is none and any bug in @bugs { bug.fixed_in is none })

  if @removal is not none {
    return if @is_needed() { :needed_again } else { :removed }
  }

  if not @is_needed() { return :ready }
  if @bugs.any(bug => bug.fixed_in is none) { :awaits_fix } else { :awaits_upgrade }
}
