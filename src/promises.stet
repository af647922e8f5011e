// The words in which queries and mutations make claims about the tables. None of this is built, and
// it reads the rows by itself, so that it doesn't share a mistake with access.stet.
part of state

pub spec fn State.has_workaround(self, id: WorkaroundId) -> Bool {
  @workarounds.row(id) is not none
}

// Only the history may differ.
pub spec fn State.has_same_register(self, before: State) -> Bool {
  identical(self, State { ..before, history: @history })
}

// ## Recording versions

spec fn are_distinct(moves: [Move]) -> Bool {
  every i in 0..moves.size {
    every j in 0..i { moves[i].library.id != moves[j].library.id }
  }
}

// Each move is of a different library, which is just as the maintainer saw it.
pub spec fn State.are_current(self, moves: [Move]) -> Bool {
  are_distinct(moves) and every move in moves {
    @libraries.row(move.library.id)
      == SavedLibrary { name: move.library.name, in_use: move.library.in_use }
  }
}

// Each moved library has its new version, and nothing else in the register has changed.
pub spec fn State.has_recorded(self, moves: [Move], before: State) -> Bool {
  identical(self, State { ..before, libraries: @libraries, history: @history })
    and (every move in moves {
      @libraries.row(move.library.id) == SavedLibrary { name: move.library.name, in_use: move.to }
    })
    and every id: LibraryId {
      (any move in moves { move.library.id == id })
        or @libraries.row(id) == before.libraries.row(id)
    }
}

// ## Saving a bug

// The bug is in that library, and no library has been listed or changed.
pub spec fn State.has_put_bug_in(self, id: BugId, library_id: LibraryId, before: State) -> Bool {
  @bugs.row(id)?.library_id == library_id and identical(@libraries, before.libraries)
}

// ## Merging bugs

// It's still there, with the summary, link, fixes and library that the person saw.
spec fn State.is_unedited(self, seen: Bug) -> Bool {
  Bug { id, library, title, link, fixes } = seen
  @bugs.row(id) == SavedBug { library_id: library.id, title, link, fixes }
}

pub spec fn State.has_fixed(self, id: BugId) -> Bool { @is_fixed(id) }

pub spec fn State.is_behind(self, bug_id: BugId, id: WorkaroundId) -> Bool {
  @workarounds.row(id) is some(row) and row.details.bug_ids.has(bug_id)
}

pub spec fn State.may_merge(self, duplicate: Bug, kept: Bug) -> Bool {
  @is_unedited(duplicate)
    and @is_unedited(kept)
    and duplicate.id != kept.id
    and duplicate.library.id == kept.library.id
    and every id: WorkaroundId { not (@is_behind(duplicate.id, id) and @is_removed(id)) }
}

// The duplicate is gone, each of its workarounds has moved, the merge is noted, and the rest of the
// register is the same.
pub spec fn State.has_merged(self, duplicate: BugId, kept: BugId, before: State) -> Bool {
  identical(self, State {
    ..before,
    bugs: @bugs,
    workarounds: @workarounds,
    merges: @merges,
    history: @history,
  })
    and @merges.row(before.merges.size() + 1) == SavedMerge { duplicate, kept }
    and @bugs.row(duplicate) is none
    and (every id: BugId { id == duplicate or @bugs.row(id) == before.bugs.row(id) })
    and every id: WorkaroundId {
      if before.is_behind(duplicate, id) {
        @has_moved(id, duplicate, kept, before)
      } else {
        @workarounds.row(id) == before.workarounds.row(id)
      }
    }
}

// It has the kept bug instead of the duplicate, and has neither lost nor gained any other.
spec fn State.has_moved(
  self,
  id: WorkaroundId,
  duplicate: BugId,
  kept: BugId,
  before: State,
) -> Bool {
  was = before.workarounds.row(id) else return false
  now = @workarounds.row(id) else return false
  bug_ids = now.details.bug_ids
  now == SavedWorkaround { ..was, details: now.details, revision: now.revision }
    and now.revision > was.revision
    and now.details.title == was.details.title
    and now.details.location == was.details.location
    and now.details.notes == was.details.notes
    and now.details.code == was.details.code
    and every bug_id: BugId {
      bug_ids.has(bug_id)
        == (bug_id == kept or (bug_id != duplicate and was.details.bug_ids.has(bug_id)))
    }
}

// The workaround has each chosen bug, or the one that it ended up merged into, and no other.
pub spec fn State.has_chosen(self, id: WorkaroundId, chosen: [BugId]) -> Bool {
  merges = @merges.entries().map(it => Merge { duplicate: it.1.duplicate, kept: it.1.kept })
  @workarounds.row(id) is some(row) and are_heirs(row.details.bug_ids, chosen, merges)
}

// ## What's shown

// Whether all that's shown of a workaround is what's saved.
pub spec fn State.shows(self, shown: Workaround) -> Bool {
  row = @workarounds.row(shown.id) else return false
  ids = row.details.bug_ids
  shown.revision == Revision { id: shown.id, number: row.revision }
    and shown.title == row.details.title
    and shown.location == row.details.location
    and shown.author == @name_of(row.author_id)
    and shown.recorded_at == row.recorded_at
    and @shows_removal(row.removal, shown.removal)
    and shown.bugs.size == ids.size
    and every i in 0..ids.size { @shows_bug(ids[i], shown.bugs[i]) }
}

spec fn State.shows_removal(self, saved: SavedRemoval?, shown: Removal?) -> Bool {
  row = saved else return shown is none
  shown is some(removal)
    and removal.remover == @name_of(row.remover_id)
    and removal.removed_at == row.removed_at
    and removal.reference == row.reference
}

spec fn State.shows_bug(self, id: BugId, shown: Bug) -> Bool {
  Bug { id: shown_id, library, title, link, fixes } = shown
  shown_id == id
    and @bugs.row(id) == SavedBug { library_id: library.id, title, link, fixes }
    and @libraries.row(library.id) == SavedLibrary { name: library.name, in_use: library.in_use }
}

// The list has each saved workaround once, and nothing else.
pub spec fn State.lists(self, list: [Workaround]) -> Bool {
  list.size == @workarounds.entries().size
    and (every shown in list { @shows(shown) })
    and every id: WorkaroundId {
      @has_workaround(id) == (any shown in list { shown.id == id })
    }
}

// The lemma behind preview_proof.stet.
pub proof fn is_shown_as_previewed(
  before: State,
  after: State,
  moves: [Move],
  was: Workaround,
  now: Workaround,
) {
  require before.are_current(moves), after.has_recorded(moves, before)
  require before.shows(was), after.shows(now), was.id == now.id
  claim now == preview.moved(was, moves)
}

// ## Removing and putting back

pub spec fn State.is_at(self, revision: Revision) -> Bool {
  @workarounds.row(revision.id)?.revision == revision.number
}

// No library, bug or other workaround has changed.
pub spec fn State.has_only_changed(self, id: WorkaroundId, before: State) -> Bool {
  identical(self, State { ..before, workarounds: @workarounds, history: @history })
    and every other: WorkaroundId {
      other == id or @workarounds.row(other) == before.workarounds.row(other)
    }
}

pub spec fn State.is_removed(self, id: WorkaroundId) -> Bool {
  @workarounds.row(id) is some(row) and row.removal is not none
}

pub spec fn State.has_every_fix(self, id: WorkaroundId) -> Bool {
  @workarounds.row(id) is some(row) and every bug_id in row.details.bug_ids { @is_fixed(bug_id) }
}

pub spec fn State.count_raised(self) -> Int {
  @workarounds.entries().count(it => @is_removed(it.0) and not @has_every_fix(it.0))
}
