// The only ways to change the tables. The mutations decide whether to, and rules.stet checks them.
part of state

pub fn State.put_name(edit self, user_id: Str, name: UserName) { @names.put(user_id, name) }
pub fn State.delete_name(edit self, user_id: Str) { @names.remove(user_id) }

pub fn State.put_invitation(edit self, tx: Tx, invitee_id: Str) {
  @invitations.put(invitee_id, SavedInvitation { sender_id: tx.user_id })
}

pub fn State.delete_invitation(edit self, invitee_id: Str) { @invitations.remove(invitee_id) }

pub fn State.add_library(edit self, take library: SavedLibrary) -> LibraryId {
  @last_library_id += 1
  id = LibraryId(@last_library_id)
  @libraries.insert(id, library)
  id
}

pub fn State.put_library(edit self, library: Library) {
  @libraries.put(library.id, SavedLibrary { name: library.name, in_use: library.in_use })
}

pub fn State.put_versions(edit self, moves: [Move]) {
  claim if are_distinct(moves) { @has_recorded(moves, old self) }

  for done, move in moves {
    invariant if are_distinct(moves) { @has_recorded(moves[..done], old self) }

    @put_library(Library { ..move.library, in_use: move.to })
  }
}

pub fn State.delete_library(edit self, id: LibraryId) { @libraries.remove(id) }

pub fn State.add_bug(edit self, take bug: SavedBug) -> BugId {
  @last_bug_id += 1
  id = BugId(@last_bug_id)
  @bugs.insert(id, bug)
  id
}

pub fn State.put_bug(edit self, id: BugId, take bug: SavedBug) { @bugs.put(id, bug) }
pub fn State.delete_bug(edit self, id: BugId) { @bugs.remove(id) }

pub fn State.merge_bug(edit self, duplicate: BugId, kept: BugId) {
  require duplicate != kept
  claim @has_merged(duplicate, kept, old self) and identical(@history, old @history)
  claim @workarounds.rows_with(it => it.bug, duplicate).size() == 0

  ids = @workarounds.all_with_key(it => it.bug, duplicate).keys()
  for done, id in ids {
    invariant identical(self, State { ..old self, workarounds: @workarounds })
    invariant every other: WorkaroundId {
      if ids[..done].has(other) {
        @has_moved(other, duplicate, kept, old self)
      } else {
        @workarounds.row(other) == (old @workarounds).row(other)
      }
    }

    saved = @workarounds.get(id) else never
    details = Details { ..saved.details, bug_ids: merged(saved.details.bug_ids, duplicate, kept) }
    @revise_workaround(id, SavedWorkaround { ..saved, details })
  }

  @delete_bug(duplicate)
  @merges.insert(@merges.size() + 1, SavedMerge { duplicate, kept })
}

pub fn State.add_workaround(edit self, take saved: SavedWorkaround) -> WorkaroundId {
  @last_workaround_id += 1
  id = WorkaroundId(@last_workaround_id)
  @workarounds.insert(id, saved)
  id
}

pub fn State.revise_workaround(edit self, id: WorkaroundId, take saved: SavedWorkaround) {
  @workarounds.put(id, SavedWorkaround { ..saved, revision: saved.revision + 1 })
}

pub fn State.delete_workaround(edit self, id: WorkaroundId) { @workarounds.remove(id) }

pub fn State.add_entry(edit self, tx: Tx, take change: Change, take concerns: List<WorkaroundId>) {
  @history.insert(@history.size() + 1, SavedEntry {
    user_id: tx.user_id,
    at: tx.now,
    change,
    concerns,
  })
}
