// A workaround, and where it stands given the bugs behind it.
import ./fix { next_fix }
import ./register { Bug, BugId, Library, LibraryId, Merge, Title }
import ./version { Version }

pub type WorkaroundId = distinct Int

// What people call it, in the register and in their code.
pub fn tag(id: WorkaroundId) -> Text { "W-{Int(id)}" }

pub type Location = Text
  where not it.is_blank() and it.char_count() <= 300, "Say where it is, in up to 300 characters."

pub type Notes = Text where it.char_count() <= 5_000, "Keep the notes to 5,000 characters."

// What a person types about a workaround. With no bugs, it would be ready for removal from the
// start.
pub data Details {
  title: Title,
  location: Location,
  bug_ids: List<BugId>,
  notes: Notes = "",
  code: Text = "",
}
  where 1 <= bug_ids.size <= 50, "Choose the bugs that make it necessary, up to 50.",
    code.char_count() <= 5_000, "Keep the code to 5,000 characters."

// The location up to its first colon, as "src/app.ts" is for "src/app.ts:40".
pub fn Details.file(self) -> Str { @location.cut(':').0.trim() }

// The kept bug takes the duplicate's place, unless it has a place of its own.
pub fn merged(bug_ids: [BugId], duplicate: BugId, kept: BugId) -> List<BugId> {
  require duplicate != kept, bug_ids.has(duplicate)
  claim every id: BugId {
    result.has(id) == (id == kept or (id != duplicate and bug_ids.has(id)))
  }

  if bug_ids.has(kept) {
    bug_ids.filter(id => id != duplicate)
  } else {
    bug_ids.map(id => if id == duplicate { kept } else { id })
  }
}

// What a form's bugs would be now, if they'd been saved before these merges. The oldest merge comes
// first, since their order decides each bug's place.
pub fn after_merges(chosen: [BugId], merges: [Merge]) -> List<BugId> {
  claim are_heirs(result, chosen, merges)

  var bug_ids: List<BugId> = chosen
  for done, merge in merges {
    invariant are_heirs(bug_ids, chosen, merges[..done])

    if bug_ids.has(merge.duplicate) { bug_ids = merged(bug_ids, merge.duplicate, merge.kept) }
  }

  bug_ids
}

// The list has each chosen bug, or the one that it ended up merged into, and no other.
pub spec fn are_heirs(bug_ids: [BugId], chosen: [BugId], merges: [Merge]) -> Bool {
  (every id in chosen { bug_ids.has(heir(id, merges)) }) and every id in bug_ids {
    any first in chosen { heir(first, merges) == id }
  }
}

spec fn heir(id: BugId, merges: [Merge]) -> BugId {
  last = merges.last() else return id
  earlier = heir(id, merges[..merges.size - 1])
  if earlier == last.duplicate { last.kept } else { earlier }
}

// Its number goes up whenever the workaround is edited, moved by a merge, removed or put back.
pub data Revision { id: WorkaroundId, number: Int }

// A commit or a pull request, which is what to revert if the workaround is needed again.
pub type Reference = Text where it.char_count() <= 300, "Keep this to 300 characters."

pub data Removal { remover: Text, removed_at: Moment, reference: Reference }

pub data Workaround {
  key id: WorkaroundId,
  revision: Revision,
  title: Title,
  location: Location,
  bugs: List<Bug>,
  author: Text,
  recorded_at: Moment,
  removal: Removal?,
}

pub fn Workaround.is_needed(self) -> Bool { @bugs.any(bug => not bug.is_fixed()) }

pub fn Workaround.depends_on(self, id: LibraryId) -> Bool { @bugs.any(bug => bug.library.id == id) }

pub fn Workaround.has_bug(self, id: BugId) -> Bool { @bugs.any(bug => bug.id == id) }

// Each comes once, in the order of its first bug.
pub fn Workaround.libraries(self) -> List<Library> {
  claim every bug in @bugs { result.has(bug.library) }
  claim every library in result {
    any bug in @bugs { identical(bug.library, library) }
  }

  var libraries = List<Library>()
  for bug in @bugs {
    if not libraries.has(bug.library) { libraries.push(bug.library) }
  }

  libraries
}

// The oldest version, from the one in use on, that fixes all of its bugs in this library at once.
pub fn Workaround.first_good_version(self, library: Library) -> Version? {
  proved require @depends_on(library.id)
  claim if result is some(found) { @is_good_version(library, found) }
  claim every other: Version {
    if @is_good_version(library, other) { result is some(found) and not other.is_before(found) }
  }

  var candidate = copy library.in_use
  loop {
    // Going on to one bug's next fix can pass the end of another's, so they're all tried again.
    var has_moved = false
    for done, bug in @bugs {
      invariant @is_on_course(library, candidate)
      invariant has_moved
        or every it in @bugs[..done] { it.library.id != library.id or it.is_fixed_in(candidate) }

      if bug.library.id != library.id or bug.is_fixed_in(candidate) { continue }
      candidate = copy (try next_fix(bug.fixes, candidate)).version
      has_moved = true
    }

    if not has_moved { return candidate }
  }
}

// It fixes all of the workaround's bugs in this library, and isn't a downgrade.
pub spec fn Workaround.is_good_version(self, library: Library, version: Version) -> Bool {
  not (library.in_use is some(ours) and version.is_before(ours))
    and every bug in @bugs { bug.library.id != library.id or bug.is_fixed_in(version) }
}

// The search hasn't gone back from the version in use, or past a good one.
spec fn Workaround.is_on_course(self, library: Library, candidate: Version?) -> Bool {
  reached = candidate else return library.in_use is none
  not (library.in_use is some(ours) and reached.is_before(ours)) and every other: Version {
    not (@is_good_version(library, other) and other.is_before(reached))
  }
}

// The most pressing comes first.
pub table Standing | label: Str {
  needed_again     | "Needed again"
  ready            | "Ready to remove"
  awaits_upgrade   | "Needs an upgrade"
  awaits_fix       | "Waiting for a fix"
  removed          | "Removed"
}

// This is never saved, so it can't fall behind a change to a version or a fix.
pub fn Workaround.standing(self) -> Standing {
  spec all_fixed = every bug in @bugs { bug.is_fixed() }
  claim (result is :ready) == (@removal is none and all_fixed)
  claim (result is :needed_again) == (@removal is not none and not all_fixed)
  claim (result is :removed) == (@removal is not none and all_fixed)
  spec can_all_be_fixed = every bug in @bugs {
    any version: Version { @is_good_version(bug.library, version) }
  }

  claim (result is :awaits_fix) == (@removal is none and not all_fixed and not can_all_be_fixed)

  if @removal is not none {
    return if @is_needed() { :needed_again } else { :removed }
  }

  if not @is_needed() { return :ready }
  is_stuck = @libraries().any(library => @first_good_version(library) is none)
  if is_stuck { :awaits_fix } else { :awaits_upgrade }
}
