// The rules that every change has to follow, whichever mutation, job or sign-up made it. If one is
// broken, nothing is saved. Each `proved require` shows that no mutation can break its rule.
part of state

pub State is saved_state.Stored {
  keeps_members = true
  keeps_jobs = true
  staff_role = Role.maintainer.rank()  // The lowest rank for an export that takes `Staff`.

  fn rules(before: State, after: State, edit tx: saved_state.Tx) {
    State { names, libraries, bugs: _, last_library_id: _, last_bug_id: _ } = after
    is_maintainer = tx.role >= Role.maintainer.rank()

    only_own_name = names.all_changes(before.names, (user_id, _, _) => user_id == tx.user_id)
    tx.guard_rule("only a maintainer can set someone else's name", only_own_name or is_maintainer)

    only_lists_names = libraries.all_changes(before.libraries, (_, old_row, new_row) => {
      old_row is none and new_row?.in_use is none
    })

    kept_versions = tx.keeps_rule(
      "only a maintainer can set a version, or rename or delete a library",
      is_maintainer or only_lists_names,
    )
    proved require kept_versions
  }

  // A release also tests these on the rows that it starts with.
  fn invariants(before: State, after: State, edit checks: saved_state.Checks) {
    State { libraries, bugs, .. } = after

    library_exists = bugs.all_new_values(
      before.bugs,
      bug => bug.library_id,
      id => libraries.has(id),
    )
      and libraries.all_changes(before.libraries, (id, _, _) => {
        libraries.has(id) or bugs.count_by(it => it.library, id) == 0
      })

    kept_libraries = checks.keeps_rule("every bug is in a listed library", library_exists)
    proved require kept_libraries
  }
}
