import ../share/helpers { fixes_of, one_in_each_line, typed, version }

// These tests break each rule in rules.stet on purpose. The mutations never do, so nothing else
// would notice if a rule were weakened or removed.

const react = LibraryId(1)
const lodash = LibraryId(9)
const flicker = BugId(1)
const leak = BugId(2)
const unused_bug = BugId(9)
const ready = WorkaroundId(1)
const blocked = WorkaroundId(2)
const removed = WorkaroundId(3)
const deleted = WorkaroundId(4)
const unused_id = WorkaroundId(10)

// The team uses react 18.2, which has the fix for the flicker and not the leak. Ann recorded
// each workaround. The gaps in the numbers are deleted rows. Bo has shared his name since an
// earlier release.
fn sample_state() -> State {
  var sample = State { last_workaround_id: 9 }
  set_library(edit sample, react, "react", version("18.2"))
  set_library(edit sample, lodash, "lodash", none)
  set_bug(edit sample, flicker, react, fixes_of("18.2.0"))
  set_bug(edit sample, leak, react, fixes_of("18.10"))
  set_bug(edit sample, unused_bug, react, [])
  record(edit sample, ready, "ann", [flicker])
  record(edit sample, blocked, "ann", [flicker, leak])
  record(edit sample, removed, "ann", [flicker])
  mark_removed(edit sample, removed, "ann")
  for (user_id, name) in [("ann", "Ann Lee"), ("bo", "Bo"), ("twin", "bo")] {
    sample.names.put(user_id, UserName.of(name) else never)
  }

  sample.merges.put(1, SavedMerge { duplicate: BugId(8), kept: leak })
  sample.history.put(1, entry_by("ann", "listed react"))
  sample
}

fn entry_by(user_id: Str, text: Str) -> SavedEntry {
  SavedEntry { user_id, at: Moment.epoch(), change: Change { topic: :library, text }, concerns: [] }
}

fn mark_removed(edit db: State, id: WorkaroundId, remover_id: Str) {
  removal = SavedRemoval { remover_id, removed_at: Moment.epoch(), reference: "" }
  set_workaround(edit db, id, SavedWorkaround { ..(db.workarounds.get(id) else never), removal })
}

fn workaround_by(author_id: Str, bug_ids: List<BugId>) -> SavedWorkaround {
  details = Details { title: "Shim", location: "src/app.ts", bug_ids }
  SavedWorkaround { details, author_id, recorded_at: Moment.epoch() }
}

fn record(edit db: State, id: WorkaroundId, author_id: Str, bug_ids: List<BugId>) {
  set_workaround(edit db, id, workaround_by(author_id, bug_ids))
}

// These three keep the counters and the revision in step, so that a test breaks just one rule.
fn set_workaround(edit db: State, id: WorkaroundId, saved: SavedWorkaround) {
  db.last_workaround_id = max(db.last_workaround_id, Int(id))
  revision = (db.workarounds.get(id)?.revision else 0) + 1
  db.workarounds.put(id, SavedWorkaround { ..saved, revision })
}

fn set_bug(edit db: State, id: BugId, library_id: LibraryId, fixes: List<Fix>) {
  db.last_bug_id = max(db.last_bug_id, Int(id))
  db.bugs.put(id, SavedBug { library_id, title: "A bug", link: none, fixes })
}

fn set_library(edit db: State, id: LibraryId, name: LibraryName, in_use: Version?) {
  db.last_library_id = max(db.last_library_id, Int(id))
  db.libraries.put(id, SavedLibrary { name, in_use })
}

// Returns the name of the rule that stops this person's edit. Max is the only maintainer.
fn refusal(user_id: Str, make_edit: fn(edit State)) -> Text? {
  role: Role = if user_id == "max" { :maintainer } else { :developer }
  before = sample_state()
  var after = copy before, tx = saved_state.fake_tx(user_id, Moment.epoch(), role.rank())
  make_edit(edit after)
  saved_state.run_rules(before, after, edit tx)
  tx.broken_rule.map(it => "{it.text()}")
}

fn is_allowed(user_id: Str, make_edit: fn(edit State)) -> Bool {
  refusal(user_id, make_edit) is none
}

// An edit that some other rule refused would say nothing about this one.
fn breaks(rule: Str, user_id: Str, make_edit: fn(edit State)) -> Bool {
  refusal(user_id, make_edit) == rule
}

test "only a maintainer can set someone else's name" {
  rule = "only a maintainer can set someone else's name"
  expect is_allowed(each("ann", "max"), db => db.names.put("ann", "Ann"))
  expect breaks(rule, "bo", db => db.names.put("ann", "Ann"))
}

test "nobody is given a teammate's name" {
  rule = "nobody is given a teammate's name"
  expect is_allowed("max", db => db.names.put("cy", "Ann"))
  expect breaks(rule, "max", db => db.names.put(each("bo", "cy"), each("Ann Lee", " ann  LEE")))
  expect breaks(rule, "max", db => {
    db.names.put("cy", "Cy")
    db.names.put("di", "cy")
  })
}

test "someone who already shares a name can respell it or change it, but nobody can join them" {
  name: UserName = each("BO", "Bob")
  expect sample_state().may_have_name("bo", name)
  expect is_allowed("bo", db => db.names.put("bo", name))
  expect not sample_state().may_have_name(each("ann", "cy"), "Bo")
}

test "an invitation is saved under whoever sent it" {
  rule = "an invitation is saved under whoever sent it"
  expect breaks(rule, "max", db => db.invitations.put("cy", SavedInvitation { sender_id: "ann" }))
}

test "no invitation outlasts its sender's being disabled or demoted" {
  (shut_out, how) = (each(0..3), each("stays", "demoted", "disabled", "removed"))
  var db = sample_state(), tx = saved_state.fake_tx("max", Moment.epoch(), Role.maintainer.rank())
  anyone = members.allowed_by_app()
  for number in 0..3 {
    id = members.add_account(edit tx, "m{number}@example.com", members.no_password(), database).id
    members.set_role(edit tx, id, Role.maintainer.rank(), anyone, database)
    for invitee in ["cy", "di"] {
      db.invitations.put("{invitee}{number}", SavedInvitation { sender_id: id })
    }

    if number != shut_out { continue }
    if how == "demoted" {
      members.set_role(edit tx, id, Role.developer.rank(), anyone, database)
    }

    if how == "disabled" { members.disable(edit tx, id, anyone, database) }
    if how == "removed" { members.remove_account(edit tx, id, anyone, database) }
  }

  saved_state.run_rules(db, db, edit tx)
  expected: Text? = if how == "stays" {
    none
  } else {
    "no invitation outlasts its sender's being disabled or demoted"
  }

  expect tx.broken_rule.map(it => "{it.text()}") == expected
}

test "no library is given another's name" {
  rule = "no library is given another's name"
  expect is_allowed("max", db => set_library(edit db, lodash, each("Lodash", "vite"), none))
  expect breaks(rule, "max", db => {
    set_library(edit db, each(lodash, LibraryId(10)), each("react", "Re\u{ad}act"), none)
  })
}

test "two libraries that already read the same keep their bugs, and either can be renamed" {
  var db = sample_state()
  (twin, viewer) = (LibraryId(10), Viewer { id: "max", role: :maintainer })
  set_library(edit db, twin, "react\u{200b}", none)
  expect db.library_named(viewer, "react\u{200b}") == twin
  expect db.library_named(viewer, each("react", "React")) == react
  expect db.is_library_name_free(viewer, "preact", each(react, twin))
  expect not db.is_library_name_free(viewer, "react", twin)
}

test "only a maintainer can set a version, or rename or delete a library" {
  user = each("ann", "max")
  expected: Text? = if user == "max" {
    none
  } else {
    "only a maintainer can set a version, or rename or delete a library"
  }

  expect is_allowed(user, db => set_library(edit db, LibraryId(10), "vite", none))
  expect refusal(user, db => set_library(edit db, LibraryId(10), "vite", version("5"))) == expected
  expect refusal(user, db => set_library(edit db, react, "react", version("19"))) == expected
  expect refusal(user, db => set_library(edit db, react, "react", none)) == expected
  expect refusal(user, db => set_library(edit db, react, "vue", version("18.2"))) == expected
  expect refusal(user, db => db.libraries.remove(lodash)) == expected
}

test "every bug is in a listed library" {
  rule = "every bug is in a listed library"
  expect is_allowed("ann", db => set_bug(edit db, each(leak, BugId(10)), lodash, []))
  expect breaks(rule, "ann", db => set_bug(edit db, each(leak, BugId(10)), LibraryId(2), []))
  expect breaks(rule, "max", db => db.libraries.remove(react))
}

test "a bug has up to ten fixes, each covers a version, and no two overlap" {
  rule = "a bug has up to ten fixes, each covers a version, and no two overlap"
  ten = one_in_each_line(10).join(";")
  expect is_allowed("ann", db => set_bug(edit db, leak, react, fixes_of(ten)))

  rows = typed(each("{ten}; 12", "2 until 2.0", "5-rc.1 until 5", "1; 2", "2; 1 until 2.1", "1; 1"))
  fixes = rows.map(it => Fix { version: it.version else never, end: it.end })
  expect breaks(rule, "ann", db => set_bug(edit db, each(leak, BugId(10)), react, fixes))
}

test "every bug behind a workaround is in the register" {
  rule = "every bug behind a workaround is in the register"
  id = each(ready, unused_id)
  expect is_allowed("ann", db => record(edit db, id, "ann", [leak, unused_bug]))
  expect breaks(rule, "ann", db => record(edit db, id, "ann", [leak, BugId(3)]))
  expect is_allowed("ann", db => db.bugs.remove(unused_bug))
  expect breaks(rule, "ann", db => db.bugs.remove(leak))
}

test "a workaround is recorded in its author's name, which never changes" {
  rule = "a workaround is recorded in its author's name, which never changes"
  expect is_allowed("bo", db => record(edit db, unused_id, "bo", [leak]))
  expect is_allowed("bo", db => record(edit db, ready, "ann", [leak]))
  expect breaks(rule, "max", db => record(edit db, unused_id, "bo", [leak]))
  expect breaks(rule, "bo", db => record(edit db, ready, "bo", [leak]))
}

test "only its author or a maintainer can delete a workaround" {
  rule = "only its author or a maintainer can delete a workaround"
  expect is_allowed(each("ann", "max"), db => db.workarounds.remove(ready))
  expect breaks(rule, "bo", db => db.workarounds.remove(ready))
}

test "a workaround is only removed when every bug behind it is fixed in the version in use" {
  rule = "a workaround is only removed when every bug behind it is fixed in the version in use"
  expect is_allowed("bo", db => mark_removed(edit db, ready, "bo"))
  expect breaks(rule, "max", db => mark_removed(edit db, blocked, "max"))
  expect breaks(rule, "max", db => {
    set_library(edit db, react, "react", Version.read(each("18.1.9", "18.2-rc.1", "")))
    mark_removed(edit db, ready, "max")
  })

  expect breaks(rule, "bo", db => {
    set_bug(edit db, flicker, react, fixes_of("18.0 until 18.2; 18.3"))
    mark_removed(edit db, ready, "bo")
  })

  expect breaks(rule, "bo", db => {
    record(edit db, unused_id, "bo", [flicker, unused_bug])
    mark_removed(edit db, unused_id, "bo")
  })
}

test "nobody removes a workaround in someone else's name" {
  rule = "nobody removes a workaround in someone else's name"
  expect breaks(rule, "max", db => mark_removed(edit db, ready, "bo"))
}

test "a removed workaround can only be put back" {
  rule = "a removed workaround can only be put back"
  expect is_allowed("bo", db => record(edit db, removed, "ann", [flicker]))
  expect breaks(rule, "max", db => db.workarounds.remove(removed))
  expect breaks(rule, "max", db => mark_removed(edit db, removed, "max"))
  expect breaks(rule, "max", db => {
    _ = db.workarounds.update(removed, saved => {
      saved.details.title = "Something else"
      saved.revision += 1
    })
  })
}

test "a workaround is removed just as it was recorded" {
  id = each(blocked, unused_id)
  expect breaks("a workaround is removed just as it was recorded", "ann", db => {
    record(edit db, id, "ann", [flicker])
    mark_removed(edit db, id, "ann")
  })
}

test "a workaround's revision goes up whenever it changes" {
  rule = "a workaround's revision goes up whenever it changes"
  expect is_allowed("bo", db => change_bugs(edit db, revision_step: 1))
  expect breaks(rule, "bo", db => change_bugs(edit db, revision_step: each(-1, 0)))
}

fn change_bugs(edit db: State, revision_step: Int = 1) {
  _ = db.workarounds.update(ready, saved => {
    saved.details.bug_ids = [leak]
    saved.revision += revision_step
  })
}

test "a number is never given out twice" {
  rule = "a number is never given out twice"
  expect breaks(rule, "max", db => record(edit db, deleted, "max", [leak]))
  expect breaks(rule, "max", db => set_bug(edit db, BugId(3), react, []))
  expect breaks(rule, "max", db => set_library(edit db, LibraryId(2), "vite", none))
  expect breaks(rule, "max", db => { db.last_workaround_id -= 1 })
  expect breaks(rule, "max", db => { db.last_bug_id -= 1 })
  expect breaks(rule, "max", db => { db.last_library_id -= 1 })

  // A row that got ahead of its counter would have its number given out again.
  expect breaks(rule, "max", db => db.workarounds.put(unused_id, workaround_by("max", [leak])))
  expect breaks(rule, "max", db => db.bugs.put(BugId(10), db.bugs.get(leak) else never))
  expect breaks(rule, "max", db => {
    db.libraries.put(LibraryId(10), SavedLibrary { name: "vite", in_use: none })
  })
}

test "a merge is noted as its duplicate goes, and never changes" {
  rule = "a merge is noted as its duplicate goes, and never changes"
  expect is_allowed("bo", db => db.merge_bug(unused_bug, leak))
  expect breaks(rule, "bo", db => db.merge_bug(unused_bug, BugId(4)))
  expect breaks(rule, "bo", db => db.merge_bug(BugId(3), leak))
  expect breaks(rule, "max", db => db.merges.put(2, SavedMerge { duplicate: leak, kept: flicker }))
  expect breaks(rule, "max", db => db.merges.put(1, SavedMerge {
    duplicate: BugId(8),
    kept: flicker,
  }))

  expect breaks(rule, "max", db => db.merges.remove(1))
}

test "people can only add to the history, and in their own name" {
  rule = "people can only add to the history, and in their own name"
  expect is_allowed("bo", db => db.history.put(2, entry_by("bo", "listed vite")))
  expect breaks(rule, "max", db => db.history.put(2, entry_by("bo", "listed vite")))
  expect breaks(rule, "ann", db => db.history.put(1, entry_by("ann", "listed vite")))
  expect breaks(rule, "max", db => db.history.remove(1))
}
