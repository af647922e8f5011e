// The rules that every change has to follow, whichever mutation or job made it. If one is broken,
// nothing is saved. Each `proved require` shows that no mutation can break its rule.
part of state

pub State is saved_state.Stored {
  keeps_members = true
  keeps_jobs = true
  staff_role = Role.maintainer.rank()  // The lowest rank for an export that takes `Staff`.

  fn rules(before: State, after: State, edit tx: saved_state.Tx) {
    State { names, invitations, libraries, bugs, workarounds, merges, history, .. } = after
    is_maintainer = tx.role >= Role.maintainer.rank()

    only_own_name = names.all_changes(before.names, (user_id, _, _) => user_id == tx.user_id)
    tx.guard_rule("only a maintainer can set someone else's name", only_own_name or is_maintainer)

    has_own_name = names.all_new_values(
      before.names,
      name => name_key(name),
      key => names.count_by(it => it.name, key) <= 1,
    )
    kept_names = tx.keeps_rule("nobody is given a teammate's name", has_own_name)
    proved require kept_names

    has_true_sender = invitations.all_changes(
      before.invitations,
      (_, _, new_row) => new_row is none or new_row?.sender_id == tx.user_id,
    )
    kept_senders = tx.keeps_rule("an invitation is saved under whoever sent it", has_true_sender)
    proved require kept_senders

    tx.guard_rule(
      "no invitation outlasts its sender's being disabled or demoted",
      after.are_senders_in_charge(tx.members),
    )

    has_own_library_name = libraries.all_new_values(
      before.libraries,
      library => name_key(library.name),
      key => libraries.count_by(it => it.name, key) <= 1,
    )
    kept_library_names = tx.keeps_rule("no library is given another's name", has_own_library_name)
    proved require kept_library_names

    only_lists_names = libraries.all_changes(before.libraries, (_, old_row, new_row) => {
      old_row is none and new_row?.in_use is none
    })

    kept_versions = tx.keeps_rule(
      "only a maintainer can set a version, or rename or delete a library",
      is_maintainer or only_lists_names,
    )
    proved require kept_versions

    has_true_author = workarounds.all_changes(before.workarounds, (_, old_row, new_row) => {
      saved = new_row else return true
      saved.author_id == (old_row?.author_id else tx.user_id)
    })

    kept_authors = tx.keeps_rule(
      "a workaround is recorded in its author's name, which never changes",
      has_true_author,
    )
    proved require kept_authors

    only_deletes_own = workarounds.all_changes(before.workarounds, (_, old_row, new_row) => {
      new_row is not none or old_row?.author_id == tx.user_id
    })

    kept_records = tx.keeps_rule(
      "only its author or a maintainer can delete a workaround",
      is_maintainer or only_deletes_own,
    )
    proved require kept_records

    only_removes_fixed = workarounds.all_new_values(
      before.workarounds,
      saved => (saved.removal, saved.details.bug_ids),
      ((removal, bug_ids)) => removal is none or bug_ids.all(id => after.is_fixed(id)),
    )
    kept_removals = tx.keeps_rule(
      "a workaround is only removed when every bug behind it is fixed in the version in use",
      only_removes_fixed,
    )
    proved require kept_removals

    has_true_remover = workarounds.all_new_values(
      before.workarounds,
      saved => saved.removal,
      removal => removal is none or removal?.remover_id == tx.user_id,
    )
    kept_removers =
      tx.keeps_rule("nobody removes a workaround in someone else's name", has_true_remover)
    proved require kept_removers

    only_puts_back = workarounds.all_changes(before.workarounds, (_, old_row, new_row) => {
      previous = old_row else return true
      previous.removal is none
        or (new_row is some(saved) and saved.removal is none and saved.details == previous.details)
    })

    kept_locks = tx.keeps_rule("a removed workaround can only be put back", only_puts_back)
    proved require kept_locks

    // Otherwise a removal could drop the bug that stood in its way, or one that should raise it.
    removes_as_saved = workarounds.all_changes(before.workarounds, (_, old_row, new_row) => {
      saved = new_row else return true
      saved.removal is none or old_row?.details == saved.details
    })

    kept_details =
      tx.keeps_rule("a workaround is removed just as it was recorded", removes_as_saved)
    proved require kept_details

    // An old screen sends the revision that it showed, and is refused if that's no longer current.
    has_new_revision = workarounds.all_changes(before.workarounds, (_, old_row, new_row) => {
      previous = old_row else return true
      saved = new_row else return true
      saved.revision > previous.revision
    })

    kept_revisions =
      tx.keeps_rule("a workaround's revision goes up whenever it changes", has_new_revision)
    proved require kept_revisions

    // Otherwise a form could be saved with some other bug in the place of one that was chosen.
    only_adds_true_merges = merges.all_changes(before.merges, (_, old_row, new_row) => {
      old_row is none
        and new_row is some(merge)
        and before.bugs.has(merge.duplicate)
        and not bugs.has(merge.duplicate)
        and bugs.has(merge.kept)
    })

    kept_merges = tx.keeps_rule(
      "a merge is noted as its duplicate goes, and never changes",
      only_adds_true_merges,
    )
    proved require kept_merges

    only_adds_own = history.all_changes(before.history, (_, old_row, new_row) => {
      old_row is none and new_row?.user_id == tx.user_id
    })

    kept_history =
      tx.keeps_rule("people can only add to the history, and in their own name", only_adds_own)
    proved require kept_history
  }

  // A release also tests these on the rows that it starts with.
  fn invariants(before: State, after: State, edit checks: saved_state.Checks) {
    State { libraries, bugs, workarounds, .. } = after

    library_exists =
      bugs.all_new_values(before.bugs, bug => bug.library_id, id => libraries.has(id))
    no_bugs_left = libraries.all_changes(before.libraries, (id, _, _) => {
      libraries.has(id) or bugs.count_by(it => it.library, id) == 0
    })

    kept_libraries =
      checks.keeps_rule("every bug is in a listed library", library_exists and no_bugs_left)
    proved require kept_libraries

    bugs_exist = workarounds.all_new_values(
      before.workarounds,
      saved => saved.details.bug_ids,
      ids => ids.all(id => bugs.has(id)),
    )
    no_workarounds_left = bugs.all_changes(before.bugs, (id, _, _) => {
      bugs.has(id) or workarounds.count_by(it => it.bug, id) == 0
    })

    kept_bugs = checks.keeps_rule(
      "every bug behind a workaround is in the register",
      bugs_exist and no_workarounds_left,
    )
    proved require kept_bugs

    has_sound_fixes = bugs.all_new_values(before.bugs, bug => bug.fixes, fixes => are_sound(fixes))
    kept_fixes = checks.keeps_rule(
      "a bug has up to ten fixes, each covers a version, and no two overlap",
      has_sound_fixes,
    )
    proved require kept_fixes

    // No counter goes back, and a new row takes a number that its counter has only just passed. So
    // a deleted row's number stays behind the counter for good.
    counters_advance = before.last_library_id <= after.last_library_id
      and before.last_bug_id <= after.last_bug_id
      and before.last_workaround_id <= after.last_workaround_id
    fresh_libraries = libraries.all_changes(before.libraries, (id, old_row, _) => {
      old_row is not none or before.last_library_id < Int(id) <= after.last_library_id
    })

    fresh_bugs = bugs.all_changes(before.bugs, (id, old_row, _) => {
      old_row is not none or before.last_bug_id < Int(id) <= after.last_bug_id
    })

    fresh_workarounds = workarounds.all_changes(before.workarounds, (id, old_row, _) => {
      old_row is not none or before.last_workaround_id < Int(id) <= after.last_workaround_id
    })

    kept_numbers = checks.keeps_rule(
      "a number is never given out twice",
      counters_advance and fresh_libraries and fresh_bugs and fresh_workarounds,
    )
    proved require kept_numbers
  }
}

// This runs after every change, so it looks at just one of each sender's invitations.
fn State.are_senders_in_charge(self, accounts: members.Members) -> Bool {
  var sender_id = ""
  loop {
    next = @invitations.all_by(it => it.sender).after(sender_id).limit(1).values()
    sender_id = copy (next.first() else return true).sender_id
    sender = accounts.get(sender_id) else return false
    if sender.disabled or sender.role < Role.maintainer.rank() { return false }
  }
}

// This reads the saved rows by itself, so the rules don't rest on how a bug is shown.
fn State.is_fixed(self, bug_id: BugId) -> Bool {
  @bugs.get(bug_id) is some(bug)
    and @libraries.get(bug.library_id)?.in_use is some(in_use)
    and bug.fixes.any(fix => fix.covers(in_use))
}
