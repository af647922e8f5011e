// Who may see and do what. Queries and mutations get their rows from these functions, and don't
// test the user themselves.
part of state

// Someone on the team, who may read the whole register. Only a signed-in user can be made into one,
// so an export that's open to visitors has no way to the rows.
pub check Viewer { pub readonly id: Text, role: Role }

pub fn Viewer.new(user: User) -> Viewer { Viewer { id: user.id, role: roles.with_rank(user.role) } }

// ## Names

pub fn State.name_of(self, user_id: Str) -> UserName { @names.get(user_id) else "Someone" }

// The history goes by names, so nobody may take a teammate's. Anyone may respell their own.
pub fn State.may_have_name(self, user_id: Str, name: Str) -> Bool {
  key = name_key(name)
  (@names.get(user_id) is some(own) and name_key(own) == key)
    or @names.count_by(it => it.name, key) == 0
}

// ## Invitations

pub fn State.sender_of(self, invitee_id: Str) -> UserName? {
  @name_of((try @invitations.get(invitee_id)).sender_id)
}

// The ids of those who haven't accepted yet.
pub fn State.invitees_of(self, sender_id: Str) -> List<Text> {
  @invitations.all_with_key(it => it.sender, sender_id).keys()
}

// ## Libraries

pub fn Viewer.check_manages_libraries(self) {
  claim succeeds == (@role is :maintainer)

  if @role is not :maintainer {
    fail calls.forbidden("Only a maintainer can change a library or its version.")
  }
}

fn shown_library(id: LibraryId, saved: SavedLibrary) -> Library {
  Library { id, name: saved.name, in_use: saved.in_use }
}

pub fn State.all_libraries(self, _viewer: Viewer) -> List<Library> {
  @libraries.all_by(it => it.name).map(row => shown_library(row.key(), row.value()))
}

pub fn State.library(self, _viewer: Viewer, id: LibraryId) -> Library {
  saved = @libraries.get(id) else {
    was_listed = 1 <= Int(id) <= @last_library_id
    fail calls.not_found(
      "That library {if was_listed { "has been deleted" } else { "isn't in the register" }}."
    )
  }

  shown_library(id, saved)
}

pub fn State.has_library(self, _viewer: Viewer, id: LibraryId) -> Bool { @libraries.has(id) }

pub fn State.library_to_change(self, viewer: Viewer, id: LibraryId) -> Library {
  viewer.check_manages_libraries()
  @library(viewer, id)
}

// Two libraries from an earlier release may read the same. Then the exact spelling decides, so that
// editing a bug leaves it in the one that it's in.
pub fn State.library_named(self, _viewer: Viewer, name: Str) -> LibraryId? {
  ids = @libraries.all_with_key(it => it.name, name_key(name)).keys()
  ids.first_where(id => @libraries.get(id)?.name == name) else try ids.first()
}

pub fn State.is_library_name_free(self, _viewer: Viewer, name: Str, own: LibraryId?) -> Bool {
  key = name_key(name)
  is_own = own is some(id) and @libraries.get(id) is some(saved) and name_key(saved.name) == key
  @libraries.count_by(it => it.name, key) == if is_own { 1 } else { 0 }
}

// ## Bugs
// Anyone on the team may change any of them.

fn State.shown_bug(self, id: BugId, saved: SavedBug) -> Bug {
  SavedBug { library_id, title, link, fixes } = saved
  library = @libraries.get(library_id) else panic("a bug's library is never deleted")
  Bug { id, library: shown_library(library_id, library), title, link, fixes }
}

pub fn State.all_bugs(self, _viewer: Viewer) -> List<Bug> {
  @bugs.all().reversed().map(row => @shown_bug(row.key(), row.value()))
}

pub fn State.bugs_in(self, _viewer: Viewer, library_id: LibraryId) -> List<Bug> {
  @bugs.all_with_key(it => it.library, library_id).map(row => @shown_bug(row.key(), row.value()))
}

pub fn State.bug(self, _viewer: Viewer, id: BugId) -> Bug {
  @shown_bug(id, @bugs.get(id) else fail calls.not_found("That bug has been deleted."))
}

pub fn State.has_bugs_in(self, _viewer: Viewer, library_id: LibraryId) -> Bool {
  @bugs.count_by(it => it.library, library_id) > 0
}

pub fn State.has_bug(self, _viewer: Viewer, id: BugId) -> Bool { @bugs.has(id) }

// The oldest comes first.
pub fn State.all_merges(self, _viewer: Viewer) -> List<Merge> {
  @merges.all().values().map(saved => Merge { duplicate: saved.duplicate, kept: saved.kept })
}

// ## Workarounds
// The code belongs to the team, so anyone may edit any of them.

fn State.bug_behind(self, id: BugId) -> Bug {
  claim result.is_fixed() == @is_fixed(id)
  claim @shows_bug(id, result)

  @shown_bug(id, @bugs.get(id) else panic("a workaround's bug is never deleted"))
}

fn State.shown_workaround(self, id: WorkaroundId, saved: SavedWorkaround) -> Workaround {
  // What's shown agrees with the saved rows, by the same test that rules.stet makes of a removal.
  spec all_fixed = every bug_id in saved.details.bug_ids { @is_fixed(bug_id) }
  claim (result.standing() is :ready) == (saved.removal is none and all_fixed)
  claim (result.standing() is :needed_again) == (saved.removal is not none and not all_fixed)
  claim result.id == id
  claim if @workarounds.row(id) == saved { @shows(result) }

  Workaround {
    id,
    revision: Revision { id, number: saved.revision },
    title: saved.details.title,
    location: saved.details.location,
    bugs: saved.details.bug_ids.map(bug_id => @bug_behind(bug_id)),
    author: @name_of(saved.author_id),
    recorded_at: saved.recorded_at,
    removal: saved.removal.map(removal => Removal {
      remover: @name_of(removal.remover_id),
      removed_at: removal.removed_at,
      reference: removal.reference,
    }),
  }
}

pub fn State.all_workarounds(self, _viewer: Viewer) -> List<Workaround> {
  claim @lists(result)

  @workarounds.all().reversed().map(row => @shown_workaround(row.key(), row.value()))
}

// A workaround that a change is about to concern. It's taken down beforehand, so that the history
// can say what the change did to it.
pub data Concerned { id: WorkaroundId, was_needed: Bool }

// The newest comes first. This holds just one workaround's bugs at a time.
pub fn State.concerned_workarounds(
  self,
  _viewer: Viewer,
  is_concerned: fn(Workaround) -> Bool,
) -> List<Concerned> {
  claim every it in result { @has_workaround(it.id) }

  // It has looked up every workaround's bugs, so none is missing.
  claim every id: WorkaroundId {
    every bug_id: BugId { not @is_behind(bug_id, id) or @bugs.row(bug_id) is not none }
  }

  var concerned = List<Concerned>()
  for row in @workarounds.all().reversed() {
    shown = @shown_workaround(row.key(), row.value())
    if is_concerned(shown) {
      concerned.push(Concerned { id: shown.id, was_needed: shown.is_needed() })
    }
  }

  concerned
}

pub fn State.count_needed_again(self, _viewer: Viewer) -> Int {
  claim result == @count_raised()

  @workarounds.all().keys().count(id => @is_needed_again(id))
}

fn State.is_needed_again(self, id: WorkaroundId) -> Bool {
  claim result == (@is_removed(id) and not @has_every_fix(id))

  saved = @workarounds.get(id) else return false
  saved.removal is not none and @shown_workaround(id, saved).standing() is :needed_again
}

pub fn State.workaround(self, viewer: Viewer, id: WorkaroundId) -> Workaround {
  @shown_workaround(id, @saved_workaround(viewer, id))
}

pub fn State.saved_workaround(self, _viewer: Viewer, id: WorkaroundId) -> SavedWorkaround {
  @workarounds.get(id) else fail calls.not_found("{tag(id)} isn't in the register.")
}

pub fn State.count_workarounds_for(self, _viewer: Viewer, bug_id: BugId) -> Int {
  @workarounds.count_by(it => it.bug, bug_id)
}

pub fn State.removed_workarounds_for(self, _viewer: Viewer, bug_id: BugId) -> List<WorkaroundId> {
  claim every id: WorkaroundId {
    result.has(id) == (@is_behind(bug_id, id) and @is_removed(id))
  }

  ids = @workarounds.all_with_key(it => it.bug, bug_id).keys()
  ids.filter(id => @workarounds.get(id)?.removal is not none)
}

// If a removed one could be edited, it might lose the bug that should raise it again.
pub fn State.workaround_to_edit(self, viewer: Viewer, id: WorkaroundId) -> SavedWorkaround {
  saved = @saved_workaround(viewer, id)
  if saved.removal is not none {
    fail calls.invalid("{tag(id)} has been removed, so its record is locked until it's put back.")
  }

  saved
}

// The rules would all hold if every removal were refused, so this claims exactly when one is
// allowed.
pub fn State.workaround_to_remove(self, viewer: Viewer, id: WorkaroundId) -> SavedWorkaround {
  claim succeeds
    == (@workarounds.row(id) is some(row)
      and row.removal is none
      and every bug_id in row.details.bug_ids { @is_fixed(bug_id) })

  saved = @saved_workaround(viewer, id)
  if saved.removal is some(removal) {
    fail calls.invalid("{@name_of(removal.remover_id)} has already marked {tag(id)} as removed.")
  }

  for bug_id in saved.details.bug_ids {
    bug = @bug_behind(bug_id)
    if not bug.is_fixed() {
      fail calls.invalid(
        "{tag(id)} is still needed, so keep its code. “{bug.title}” {bug.explanation()}."
      )
    }
  }

  saved
}

pub fn Viewer.may_delete(self, saved: SavedWorkaround) -> Bool {
  saved.removal is none and (@role is :maintainer or saved.author_id == @id)
}

pub fn State.workaround_to_delete(self, viewer: Viewer, id: WorkaroundId) -> SavedWorkaround {
  saved = @workaround_to_edit(viewer, id)
  if not viewer.may_delete(saved) {
    fail calls.forbidden("Only its author or a maintainer can delete a workaround's record.")
  }

  saved
}

// ## History

fn State.shown_entry(self, number: Int, saved: SavedEntry) -> Entry {
  Entry { number, person: @name_of(saved.user_id), at: saved.at, change: saved.change }
}

pub fn State.history_page(self, _viewer: Viewer, cursor: Str, size: Int) -> HistoryPage {
  page =
    @history.all().reversed().page(cursor, size, (number, saved) => @shown_entry(number, saved))
  HistoryPage { entries: page.items, next: page.next }
}

// It leaves out what each change did to the other workarounds.
pub fn State.history_of(self, _viewer: Viewer, id: WorkaroundId) -> List<Entry> {
  @history.all_with_key(it => it.workaround, id).reversed().map(row => {
    var entry = @shown_entry(row.key(), row.value())
    entry.change.consequences = entry.change.consequences.filter(it => it.id == id)
    entry
  })
}
