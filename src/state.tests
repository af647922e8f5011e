// These tests break each rule in rules.stet on purpose. The mutations never do, so nothing else
// would notice if a rule were weakened or removed.
import ../share/version { version }

const react = LibraryId(1)
const lodash = LibraryId(9)
const flicker = BugId(1)
const leak = BugId(2)
const unused_bug = BugId(9)
const ready = WorkaroundId(1)
const blocked = WorkaroundId(2)
const removed = WorkaroundId(3)
const unused_id = WorkaroundId(9)

// The team uses react 18.2, which has the fix for the flicker and not the leak. Ann recorded
// each workaround. Bo has shared his name since an earlier release.
fn sample_state() -> State {
  var sample = State {}
  set_library(edit sample, react, "react", version("18.2"))
  set_library(edit sample, lodash, "lodash", none)
  set_bug(edit sample, flicker, react, version("18.2.0"))
  set_bug(edit sample, leak, react, version("18.10"))
  set_bug(edit sample, unused_bug, react, none)
  sample.workarounds.put(ready, workaround_by("ann", [flicker]))
  sample.workarounds.put(blocked, workaround_by("ann", [flicker, leak]))
  sample.workarounds.put(removed, workaround_by("ann", [flicker]))
  mark_removed(edit sample, removed, "ann")
  for (user_id, name) in [("ann", "Ann Lee"), ("bo", "Bo"), ("twin", "bo")] {
    sample.names.put(user_id, UserName.of(name) else never)
  }

  sample.history.put(1, entry_by("ann", "listed react"))
  sample
}

fn entry_by(user_id: Str, text: Str) -> SavedEntry {
  SavedEntry { user_id, at: Moment.epoch(), change: Change { topic: :library, text }, concerns: [] }
}

fn mark_removed(edit db: State, id: WorkaroundId, remover_id: Str) {
  removal = SavedRemoval { remover_id, removed_at: Moment.epoch(), reference: "" }
  _ = db.workarounds.update(id, saved => { saved.removal = removal })
}

fn workaround_by(author_id: Str, bug_ids: List<BugId>) -> SavedWorkaround {
  details = Details { title: "Shim", location: "src/app.ts", bug_ids }
  SavedWorkaround { details, author_id, recorded_at: Moment.epoch() }
}

fn set_bug(edit db: State, id: BugId, library_id: LibraryId, fixed_in: Version?) {
  db.bugs.put(id, SavedBug { library_id, title: "A bug", link: none, fixed_in })
}

fn set_library(edit db: State, id: LibraryId, name: LibraryName, in_use: Version?) {
  db.libraries.put(id, SavedLibrary { name, in_use })
}

// Returns whether the rules let this person make this edit. Max is the only maintainer.
fn is_allowed(user_id: Str, make_edit: fn(edit State)) -> Bool {
  role: Role = if user_id == "max" { :maintainer } else { :developer }
  before = sample_state()
  var after = copy before, tx = saved_state.fake_tx(user_id, Moment.epoch(), role.rank())
  make_edit(edit after)
  saved_state.run_rules(before, after, edit tx)
  tx.broken_rule is none
}

test "only a maintainer can set someone else's name" {
  expect is_allowed(each("ann", "max"), db => db.names.put("ann", "Ann"))
  expect not is_allowed("bo", db => db.names.put("ann", "Ann"))
}

test "nobody is given a teammate's name" {
  expect is_allowed("max", db => db.names.put("cy", "Ann"))
  expect not is_allowed("max", db => db.names.put(each("bo", "cy"), each("Ann Lee", " ann  LEE")))
  expect not is_allowed("max", db => {
    db.names.put("cy", "Cy")
    db.names.put("di", "cy")
  })
}

test "someone who already shares a name can respell it or change it, but nobody can join them" {
  name: UserName = each("BO", "Bob")
  expect sample_state().may_have_name("bo", name)
  expect is_allowed("bo", db => db.names.put("bo", name))
  expect not sample_state().may_have_name(each("ann", "cy"), "Bo")
}

test "only a maintainer can set a version, or rename or delete a library" {
  user = each("ann", "max")
  may = user == "max"
  expect is_allowed(user, db => set_library(edit db, LibraryId(2), "vite", none))
  expect is_allowed(user, db => set_library(edit db, LibraryId(2), "vite", version("5"))) == may
  expect is_allowed(user, db => set_library(edit db, react, "react", version("19"))) == may
  expect is_allowed(user, db => set_library(edit db, react, "react", none)) == may
  expect is_allowed(user, db => set_library(edit db, react, "vue", version("18.2"))) == may
  expect is_allowed(user, db => db.libraries.remove(lodash)) == may
}

test "every bug is in a listed library" {
  expect is_allowed("ann", db => set_bug(edit db, each(leak, BugId(3)), lodash, none))
  expect not is_allowed("ann", db => set_bug(edit db, each(leak, BugId(3)), LibraryId(2), none))
  expect not is_allowed("max", db => db.libraries.remove(react))
}

test "every bug behind a workaround is in the register" {
  id = each(ready, unused_id)
  expect is_allowed("ann", db => db.workarounds.put(id, workaround_by("ann", [leak, unused_bug])))
  expect not is_allowed("ann", db => db.workarounds.put(id, workaround_by("ann", [leak, BugId(3)])))
  expect is_allowed("ann", db => db.bugs.remove(unused_bug))
  expect not is_allowed("ann", db => db.bugs.remove(leak))
}

test "a workaround is recorded in its author's name, which never changes" {
  expect is_allowed("bo", db => db.workarounds.put(unused_id, workaround_by("bo", [leak])))
  expect is_allowed("bo", db => db.workarounds.put(ready, workaround_by("ann", [leak])))
  expect not is_allowed("max", db => db.workarounds.put(unused_id, workaround_by("bo", [leak])))
  expect not is_allowed("bo", db => db.workarounds.put(ready, workaround_by("bo", [leak])))
}

test "only its author or a maintainer can delete a workaround" {
  expect is_allowed(each("ann", "max"), db => db.workarounds.remove(ready))
  expect not is_allowed("bo", db => db.workarounds.remove(ready))
}

test "a workaround is only removed when every bug behind it is fixed in the version in use" {
  expect is_allowed("bo", db => mark_removed(edit db, ready, "bo"))
  expect not is_allowed("max", db => mark_removed(edit db, blocked, "max"))
  expect not is_allowed("max", db => {
    set_library(edit db, react, "react", Version.read(each("18.1.9", "18.2-rc.1", "")))
    mark_removed(edit db, ready, "max")
  })

  expect not is_allowed("bo", db => {
    db.workarounds.put(unused_id, workaround_by("bo", [flicker, unused_bug]))
    mark_removed(edit db, unused_id, "bo")
  })
}

test "nobody removes a workaround in someone else's name" {
  expect not is_allowed("max", db => mark_removed(edit db, ready, "bo"))
}

test "a removed workaround can only be put back" {
  expect is_allowed("bo", db => db.workarounds.put(removed, workaround_by("ann", [flicker])))
  expect not is_allowed("max", db => db.workarounds.remove(removed))
  expect not is_allowed("max", db => mark_removed(edit db, removed, "max"))
  expect not is_allowed("max", db => {
    _ = db.workarounds.update(removed, saved => { saved.details.title = "Something else" })
  })
}

test "people can only add to the history, and in their own name" {
  expect is_allowed("bo", db => db.history.put(2, entry_by("bo", "listed vite")))
  expect not is_allowed("max", db => db.history.put(2, entry_by("bo", "listed vite")))
  expect not is_allowed("ann", db => db.history.put(1, entry_by("ann", "listed vite")))
  expect not is_allowed("max", db => db.history.remove(1))
}
