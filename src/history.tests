import calls { Edit }
import server/scenarios
import ../share/helpers { typed, version }
import ../share/register { BugDetails, Title }
import ../share/workaround { Reference }
import ./bugs
import ./helpers/accounts { developer, maintainer }
import ./helpers/records {
  add_bug, add_workaround, as_seen, bug_titled, lines, note_fix, remove, set_bugs, set_version,
}
import ./libraries
import ./main { play }
import ./workarounds

with scenarios

test "the history says who did what, and which workarounds that freed or raised" {
  play(() => {
    (ann, max) = (developer("ann"), maintainer())
    (flicker, leak) = (add_bug(ann, "react", "Flicker", ""), add_bug(ann, "vite", "Leak", "5.2"))
    (shim, patch) =
      (add_workaround(ann, "Shim", [flicker]), add_workaround(ann, "Patch", [flicker]))
    set_bugs(ann, patch, [leak])
    set_version(max, "react", "18.10")
    note_fix(ann, "Flicker", "18.10")
    remove(ann, shim)
    set_version(max, "react", "18.9")
    set_version(max, "react", "18.9")
    ann.send(Server.workarounds.put_back(as_seen(ann, shim)))
    set_version(max, "react", "19")
    note_fix(ann, "Flicker", "")

    expect lines(ann.send(Server.history.page(none)).entries) == [
      "ann recorded the react bug “Flicker”",
      "ann recorded the vite bug “Leak”, fixed in 5.2",
      "ann recorded W-1 “Shim”",
      "ann recorded W-2 “Patch”",
      "ann changed the bugs behind W-2 “Patch”",
      "Maintainer set react to 18.10",
      "ann noted that react 18.10 fixes “Flicker” [frees W-1]",
      "ann removed W-1 “Shim”",
      "Maintainer downgraded react from 18.10 to 18.9 [raises W-1]",
      "ann put back W-1 “Shim”",
      "Maintainer upgraded react from 18.9 to 19 [frees W-1]",
      "ann noted that react has no fix for “Flicker” after all [blocks W-1]",
    ]
    expect ann.send(Server.history.of_workaround(shim)).map(it => it.number)
      == [12, 11, 10, 9, 8, 7, 6, 3]
    expect ann.send(Server.history.of_workaround(patch)).map(it => it.number) == [5, 4]
  })
}

test "a fix that's noted while its bug is moved is in the history too" {
  play(() => {
    ann = developer("ann")
    id = add_bug(ann, "react", "Flicker", "")
    was = bug_titled(ann, "Flicker").details()
    moved = BugDetails { ..was, library: "preact", fixes: typed("10.2") }
    _ = ann.send(Server.bugs.update(id, Edit.of(was, moved)))
    expect ann.send(Server.history.page(none)).entries[0].change.text
      == "moved the react bug “Flicker” to preact, and noted that preact 10.2 fixes “Flicker”"
  })
}

test "when fixes change, the history has the whole new list, and what that did" {
  play(() => {
    (ann, max) = (developer("ann"), maintainer())
    _ = max.send(Server.libraries.add("django", version("4.2.11")))
    _ = add_workaround(ann, "Shim", [add_bug(ann, "django", "A", "5.0.3; 3.2 until 4")])
    note_fix(ann, "A", "5.0.3; 3.2 until 4; 4.2.11 until 5.0")
    note_fix(ann, "A", "4.2.11 until 5.0; ; 5.0.3; 3.2 until 4")  // It's the same list.
    note_fix(ann, "A", "3.2 until 4")
    expect lines(ann.send(Server.history.page(none)).entries)[1..] == [
      "ann recorded the django bug “A”, fixed in 3.2 until 4, and 5.0.3",
      "ann recorded W-1 “Shim”",
      "ann noted that django 3.2 until 4, 4.2.11 until 5.0, and 5.0.3 fix “A” [frees W-1]",
      "ann noted that django 3.2 until 4 fixes “A” [blocks W-1]",
    ]
  })
}

type Typing = edit_bug(moves: Bool, retitles: Bool, fix: Fix) | remove_and_put_back

type Fix = kept | noted | taken_back
type Typings = List<Typing> where it.size <= 8

test "a workaround's history keeps each fix and commit that it has had" (steps: Typings) {
  set_time_limit(2m)
  play(() => {
    max = maintainer()
    for name in ["react", "preact"] { _ = max.send(Server.libraries.add(name, version("9"))) }
    id = add_workaround(max, "Shim", [add_bug(max, "react", "Flicker", "1")])
    for number, step in steps {
      bug = copy max.send(Server.bugs.list())[0]
      var wanted = List<Text>()
      match step {
        :edit_bug(moves, retitles, fix) => {
          var details = bug.details()
          if moves {
            details.library = if bug.library.name == "react" { "preact" } else { "react" }
            wanted.push("to {details.library}")
          }

          if retitles { details.title = Title.of("Flicker {number}") else never }
          if fix is :noted {
            details.fixes = typed("2.{number}")
            wanted.push("{details.library} 2.{number} fixes")
          } else if fix is :taken_back and not bug.fixes.is_empty() {
            details.fixes = []
            wanted.push("has no fix")
          }

          _ = max.send(Server.bugs.update(bug.id, Edit.of(bug.details(), details)))
        }
        :remove_and_put_back => {
          if not bug.is_fixed() { continue }
          commit = Reference.of("PR #{number}") else never
          max.send(Server.workarounds.mark_removed(as_seen(max, id), commit))
          max.send(Server.workarounds.put_back(as_seen(max, id)))
          wanted.push(commit)
        }
      }

      newest = copy max.send(Server.history.of_workaround(id))[0].change.text
      for words in wanted { expect newest.contains(words) }
    }
  })
}

test "the second page of the history starts where the first one ends" {
  play(() => {
    ann = developer("ann")
    for number in 1..=42 { _ = ann.send(Server.libraries.add("lib{number}", none)) }
    first = ann.send(Server.history.page(none))
    second = ann.send(Server.history.page(first.next))
    expect first.entries.size == 40 and first.entries[39].change.text == "listed lib3"
    expect lines(second.entries) == ["ann listed lib1", "ann listed lib2"] and second.next is none
  })
}
