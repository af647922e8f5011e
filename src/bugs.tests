import tasks
import server/scenarios
import ../share/helpers { fixes_of, one_in_each_line, refused_lists, typed }
import ../share/register { Library, LibraryId }
import ./helpers/accounts { developer, maintainer }
import ./helpers/records { add_bug, bug_titled, library_named, note_fix, seen_bug, set_version }
import ./history
import ./libraries
import ./main { play }

with scenarios

test "a bug is fixed for us once its fix is noted and the version in use has it" {
  play(() => {
    (ann, max) = (developer("ann"), maintainer())
    _ = add_bug(ann, "react", "Flicker", "")
    expect bug_titled(ann, "Flicker").status() is :open
    note_fix(ann, "Flicker", "18.10")
    expect bug_titled(ann, "Flicker").status() is :awaits_upgrade
    set_version(max, "react", "18.9")
    expect bug_titled(ann, "Flicker").status() is :awaits_upgrade
    set_version(max, "react", "18.10.0")
    expect bug_titled(ann, "Flicker").status() is :fixed
    note_fix(ann, "Flicker", "")
    expect bug_titled(ann, "Flicker").status() is :open
  })
}

test "a bug lists its library if that's new, and keeps it from being deleted" {
  play(() => {
    (ann, max) = (developer("ann"), maintainer())
    _ = (add_bug(ann, "react", "Flicker", ""), add_bug(ann, " React", "Leak", ""))
    expect ann.send(Server.libraries.list()).map(it => (it.name, it.in_use)) == [("react", none)]

    deleting = Server.libraries.delete(Seen.of(library_named(max, "react")))
    expect max.send(deleting) fails e
      and e.message == "react still has bugs recorded, so it can't be deleted."
    for title in ["Flicker", "Leak"] { ann.send(Server.bugs.delete(seen_bug(ann, title))) }

    max.send(deleting)
  })
}

test "a library can't have the same bug twice, though another library can" {
  play(() => {
    ann = developer("ann")
    flicker = BugDetails { library: "react", title: "Flicker", link: "https://bugs.example/1" }
    _ = ann.send(Server.bugs.add(flicker))
    expect add_bug(ann, "react", "flicker ", "") fails e and e.field == "title"
    expect ann.send(Server.bugs.add(BugDetails { ..flicker, title: "Blinks" })) fails e
      and e.field == "link"
    _ = ann.send(Server.bugs.add(BugDetails { ..flicker, library: "react-dom" }))
  })
}

test "a stray space doesn't make a bug's summary or its link a new one" {
  play(() => {
    ann = developer("ann")
    leak = BugDetails { library: "pg", title: "Pool leaks", link: "https://bugs.example/1" }
    _ = ann.send(Server.bugs.add(leak))
    again = each(
      BugDetails { library: "pg", title: "Pool  leaks" },
      BugDetails { library: "pg", title: "Clients leak", link: "https://bugs.example/1 " },
    )

    expect ann.send(Server.bugs.add(again)) fails e and e.kind is :invalid
  })
}

test "two bugs that an earlier release let in as a pair can be edited, but no third joins them" {
  library = Library { id: LibraryId(1), name: "pg", in_use: none }
  first = Bug { id: BugId(1), library, title: "Pool leaks", link: "https://a.example", fixes: [] }

  second = Bug { ..first, id: BugId(2), title: "Pool  leaks", link: "https://a.example " }
  third = Bug { ..first, id: BugId(3), title: "Flicker", link: none }
  saved: List<Bug> = [first, second, third]
  for bug in saved { check_is_new(saved, bug.details(), bug.id) }
  expect check_is_new(saved, BugDetails { ..third.details(), title: first.title }, third.id) fails e
    and e.field == "title"
  expect check_is_new(saved, BugDetails { ..third.details(), link: first.link }, third.id) fails e
    and e.field == "link"
}

test "an old screen can't overwrite or delete a fix that someone has just noted" {
  play(() => {
    (ann, bo) = (developer("ann"), developer("bo"))
    id = add_bug(ann, "react", "Flicker", "")
    seen = bug_titled(ann, "Flicker")
    note_fix(bo, "Flicker", "19")
    retitled = Edit.of(seen.details(), BugDetails { ..seen.details(), title: "Blinks" })
    expect ann.send(Server.bugs.update(id, retitled)) fails e and e.code == "changed_elsewhere"
    expect ann.send(Server.bugs.delete(Seen.of(seen))) fails e and e.code == "changed_elsewhere"
    expect bug_titled(ann, "Flicker").fixes == fixes_of("19")
  })
}

test "a bad list of fixes is refused, for a new bug and in an edit, and nothing is saved" {
  eleven: (Text, Text, Text) =
    (one_in_each_line(11).join(";"), "fixes[10].version", "A bug can have up to 10 fixes.")
  play(() => {
    ann = developer("ann")
    id = add_bug(ann, "django", "A", "5.0-rc.2; 4.2.11 until 5.0")
    saved = bug_titled(ann, "A")
    expect saved.fixes.map(it => it.text()) == ["4.2.11 until 5.0", "5.0-rc.2"]
    for (list, field, message) in refused_lists + [eleven] {
      details = BugDetails { library: "flask", title: "B", fixes: typed(list) }
      expect ann.send(Server.bugs.add(details)) fails e
        and e.field == field
        and e.message == message
      expect ann.send(Server.bugs.update(id, Edit.of(saved.details(), details))) fails e
        and e.field == field
        and e.message == message
    }

    expect ann.send(Server.bugs.list()) == [saved]
    expect ann.send(Server.libraries.list()) == [saved.library]
    expect ann.send(Server.history.page(none)).entries.size == 1
  })
}

test "of several changes to one bug's fixes at once, one whole list is saved" {
  play(() => {
    people = [developer("ann"), developer("bo"), maintainer()]
    id = add_bug(people[0], "django", "A", "5.0.3")
    seen = bug_titled(people[0], "A").details()
    lists = ["4.2.11 until 5.0; 5.0.3", "3.2.20 until 4.0; 5.0.3", "5.0.3 until 6"]
    simulate(only: [], () => {
      statuses = tasks.map_index(3, i => {
        change = Edit.of(seen, BugDetails { ..seen, fixes: typed(lists[i]) })
        people[i].post_call(Server.bugs.update(id, change)).status()
      })

      expect statuses.sorted() == [200, 400, 400]
      expect bug_titled(people[0], "A").fixes == fixes_of(lists[statuses.find(200) else never])
    })
  })
}
