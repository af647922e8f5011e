// The rules that every change has to follow, whichever mutation or job made it. If one is broken,
// nothing is saved. Each `proved require` shows that no mutation can break its rule, and only does
// so in `rules` or `invariants` itself. So those list the rules, and the conditions follow below.
//
// The numbers are those of NOTES.md. These of its rules, or parts of them, are enforced elsewhere:
// - Who may see what: access.stet, and `Staff` in people.stet.
// - Rule 2: Version.is_before and Version.read, in share/version.stet.
// - Rule 4: Workaround.standing, in share/workaround.stet.
// - Rule 6, for the number of bugs: the `where` on Details, in share/workaround.stet.
// - Rule 9: share/preview.stet, as preview_proof.stet proves.
// - Rule 11, for bugs: check_is_new, in bugs.stet.
// - Rule 13: best_upgrade, in share/preview.stet.
// - Rule 14: merge, in merging.stet, which is one change to the store.
// - Rule 15, for a save: with_current_bugs, in workarounds.stet.
part of state

pub State is saved_state.Stored {
  keeps_members = true
  keeps_jobs = true
  staff_role = Role.maintainer.rank()  // The lowest rank for an export that takes `Staff`.

  fn rules(before: State, after: State, edit tx: saved_state.Tx) {
    is_maintainer = tx.role >= Role.maintainer.rank()

    // ## Names (rule 11)
    tx.guard_rule(
      "only a maintainer can set someone else's name",
      is_maintainer or only_sets_own_name(before, after, tx.user_id),
    )

    kept_names_are_unique =
      tx.keeps_rule("nobody is given a teammate's name", names_are_unique(before, after))
    proved require kept_names_are_unique

    // ## Invitations (rule 16)
    kept_senders_are_true = tx.keeps_rule(
      "an invitation is saved under whoever sent it",
      senders_are_true(before, after, tx.user_id),
    )
    proved require kept_senders_are_true

    tx.guard_rule(
      "no invitation outlasts its sender's being disabled or demoted",
      after.are_senders_in_charge(tx.members),
    )

    // ## Libraries (rules 3 and 11)
    kept_library_names_are_unique =
      tx.keeps_rule("no library is given another's name", library_names_are_unique(before, after))
    proved require kept_library_names_are_unique

    kept_maintainers_manage_libraries = tx.keeps_rule(
      "only a maintainer can set a version, or rename or delete a library",
      is_maintainer or only_adds_bare_libraries(before, after),
    )
    proved require kept_maintainers_manage_libraries

    // ## Authors (rules 7 and 8)
    kept_authors_are_true = tx.keeps_rule(
      "a workaround is recorded in its author's name, which never changes",
      authors_are_true(before, after, tx.user_id),
    )
    proved require kept_authors_are_true

    kept_author_or_maintainer_deletes = tx.keeps_rule(
      "only its author or a maintainer can delete a workaround",
      is_maintainer or only_deletes_own_workarounds(before, after, tx.user_id),
    )
    proved require kept_author_or_maintainer_deletes

    // ## Removals (rules 1, 5 and 8)
    kept_only_removes_fixed = tx.keeps_rule(
      "a workaround is only removed when every bug behind it is fixed in the version in use",
      only_removes_fixed(before, after),
    )
    proved require kept_only_removes_fixed

    kept_removers_are_true = tx.keeps_rule(
      "nobody removes a workaround in someone else's name",
      removers_are_true(before, after, tx.user_id),
    )
    proved require kept_removers_are_true

    kept_removed_stay_locked =
      tx.keeps_rule("a removed workaround can only be put back", removed_stay_locked(before, after))
    proved require kept_removed_stay_locked

    kept_removes_as_recorded = tx.keeps_rule(
      "a workaround is removed just as it was recorded",
      removes_as_recorded(before, after),
    )
    proved require kept_removes_as_recorded

    // ## Old screens
    kept_revisions_go_up = tx.keeps_rule(
      "a workaround's revision goes up whenever it changes",
      revisions_go_up(before, after),
    )
    proved require kept_revisions_go_up

    // ## Merges (rule 15)
    kept_only_adds_true_merges = tx.keeps_rule(
      "a merge is noted as its duplicate goes, and never changes",
      only_adds_true_merges(before, after),
    )
    proved require kept_only_adds_true_merges

    // ## The history (rule 8)
    kept_only_adds_own_entries = tx.keeps_rule(
      "people can only add to the history, and in their own name",
      only_adds_own_entries(before, after, tx.user_id),
    )
    proved require kept_only_adds_own_entries
  }

  // A release also tests these on the rows that it starts with.
  fn invariants(before: State, after: State, edit checks: saved_state.Checks) {
    State { libraries, bugs, workarounds, .. } = after

    // Rule 6.
    library_exists =
      bugs.all_new_values(before.bugs, bug => bug.library_id, id => libraries.has(id))
    no_bugs_left = libraries.all_changes(before.libraries, (id, _, _) => {
      libraries.has(id) or bugs.count_by(it => it.library, id) == 0
    })

    kept_libraries =
      checks.keeps_rule("every bug is in a listed library", library_exists and no_bugs_left)
    proved require kept_libraries

    bugs_exist = workarounds.all_new_values(
      before.workarounds,
      saved => saved.details.bug_ids,
      ids => ids.all(id => bugs.has(id)),
    )
    no_workarounds_left = bugs.all_changes(before.bugs, (id, _, _) => {
      bugs.has(id) or workarounds.count_by(it => it.bug, id) == 0
    })

    kept_bugs = checks.keeps_rule(
      "every bug behind a workaround is in the register",
      bugs_exist and no_workarounds_left,
    )
    proved require kept_bugs

    // Rule 12.
    has_sound_fixes = bugs.all_new_values(before.bugs, bug => bug.fixes, fixes => are_sound(fixes))
    kept_fixes = checks.keeps_rule(
      "a bug has up to ten fixes, each covers a version, and no two overlap",
      has_sound_fixes,
    )
    proved require kept_fixes

    // Rule 10. No counter goes back, and a new row takes a number that its counter has only just
    // passed. So a deleted row's number stays behind the counter for good.
    counters_advance = before.last_library_id <= after.last_library_id
      and before.last_bug_id <= after.last_bug_id
      and before.last_workaround_id <= after.last_workaround_id
    fresh_libraries = libraries.all_changes(before.libraries, (id, old_row, _) => {
      old_row is not none or before.last_library_id < Int(id) <= after.last_library_id
    })

    fresh_bugs = bugs.all_changes(before.bugs, (id, old_row, _) => {
      old_row is not none or before.last_bug_id < Int(id) <= after.last_bug_id
    })

    fresh_workarounds = workarounds.all_changes(before.workarounds, (id, old_row, _) => {
      old_row is not none or before.last_workaround_id < Int(id) <= after.last_workaround_id
    })

    kept_numbers = checks.keeps_rule(
      "a number is never given out twice",
      counters_advance and fresh_libraries and fresh_bugs and fresh_workarounds,
    )
    proved require kept_numbers
  }
}

// ## Names

fn only_sets_own_name(before: State, after: State, user_id: Str) -> Bool {
  after.names.all_changes(before.names, (id, _, _) => id == user_id)
}

fn names_are_unique(before: State, after: State) -> Bool {
  after.names.all_new_values(
    before.names,
    name => name_key(name),
    key => after.names.count_by(it => it.name, key) <= 1,
  )
}

// ## Invitations

fn senders_are_true(before: State, after: State, user_id: Str) -> Bool {
  after.invitations.all_changes(
    before.invitations,
    (_, _, new_row) => new_row is none or new_row?.sender_id == user_id,
  )
}

// This runs after every change, so it looks at just one of each sender's invitations.
fn State.are_senders_in_charge(self, accounts: members.Members) -> Bool {
  var sender_id = ""
  loop {
    next = @invitations.all_by(it => it.sender).after(sender_id).limit(1).values()
    sender_id = copy (next.first() else return true).sender_id
    sender = accounts.get(sender_id) else return false
    if sender.disabled or sender.role < Role.maintainer.rank() { return false }
  }
}

// ## Libraries

fn library_names_are_unique(before: State, after: State) -> Bool {
  after.libraries.all_new_values(
    before.libraries,
    library => name_key(library.name),
    key => after.libraries.count_by(it => it.name, key) <= 1,
  )
}

// A bare library has a name, and no version yet.
fn only_adds_bare_libraries(before: State, after: State) -> Bool {
  after.libraries.all_changes(before.libraries, (_, old_row, new_row) => {
    old_row is none and new_row?.in_use is none
  })
}

// ## Authors

fn authors_are_true(before: State, after: State, user_id: Str) -> Bool {
  after.workarounds.all_changes(before.workarounds, (_, old_row, new_row) => {
    saved = new_row else return true
    saved.author_id == (old_row?.author_id else user_id)
  })
}

fn only_deletes_own_workarounds(before: State, after: State, user_id: Str) -> Bool {
  after.workarounds.all_changes(before.workarounds, (_, old_row, new_row) => {
    new_row is not none or old_row?.author_id == user_id
  })
}

// ## Removals

fn only_removes_fixed(before: State, after: State) -> Bool {
  after.workarounds.all_new_values(
    before.workarounds,
    saved => (saved.removal, saved.details.bug_ids),
    ((removal, bug_ids)) => removal is none or bug_ids.all(id => after.is_fixed(id)),
  )
}

// This reads the saved rows by itself, so the rules don't rest on how a bug is shown.
fn State.is_fixed(self, bug_id: BugId) -> Bool {
  @bugs.get(bug_id) is some(bug)
    and @libraries.get(bug.library_id)?.in_use is some(in_use)
    and bug.fixes.any(fix => fix.covers(in_use))
}

fn removers_are_true(before: State, after: State, user_id: Str) -> Bool {
  after.workarounds.all_new_values(
    before.workarounds,
    saved => saved.removal,
    removal => removal is none or removal?.remover_id == user_id,
  )
}

fn removed_stay_locked(before: State, after: State) -> Bool {
  after.workarounds.all_changes(before.workarounds, (_, old_row, new_row) => {
    previous = old_row else return true
    previous.removal is none
      or (new_row is some(saved) and saved.removal is none and saved.details == previous.details)
  })
}

// Otherwise a removal could drop the bug that stood in its way, or one that should raise it.
fn removes_as_recorded(before: State, after: State) -> Bool {
  after.workarounds.all_changes(before.workarounds, (_, old_row, new_row) => {
    saved = new_row else return true
    saved.removal is none or old_row?.details == saved.details
  })
}

// ## Old screens

// An old screen sends the revision that it showed, and is refused if that's no longer current.
fn revisions_go_up(before: State, after: State) -> Bool {
  after.workarounds.all_changes(before.workarounds, (_, old_row, new_row) => {
    previous = old_row else return true
    saved = new_row else return true
    saved.revision > previous.revision
  })
}

// ## Merges

// Otherwise a form could be saved with some other bug in the place of one that was chosen.
fn only_adds_true_merges(before: State, after: State) -> Bool {
  after.merges.all_changes(before.merges, (_, old_row, new_row) => {
    old_row is none
      and new_row is some(merge)
      and before.bugs.has(merge.duplicate)
      and not after.bugs.has(merge.duplicate)
      and after.bugs.has(merge.kept)
  })
}

// ## The history

fn only_adds_own_entries(before: State, after: State, user_id: Str) -> Bool {
  after.history.all_changes(before.history, (_, old_row, new_row) => {
    old_row is none and new_row?.user_id == user_id
  })
}
