// Merging a bug that was recorded twice, as the server does it.
import calls { Edit, Seen }
import tasks
import server/scenarios { TestClient, kill, start }
import ../share/entry { Entry }
import ../share/helpers { typed }
import ../share/register { Bug, BugDetails, BugId, Library, Title }
import ../share/workaround { Details, Workaround }
import ./helpers/accounts { developer, maintainer }
import ./helpers/records {
  add_bug, add_react_bugs, add_workaround, as_seen, bug_titled, causes, entries, library_named,
  lines, merge, remove, seen_bug, set_bugs, set_version, standing_of,
}
import ./history
import ./libraries
import ./main { play }
import ./workarounds

with scenarios

fn everything(client: TestClient) -> (List<Library>, List<Bug>, List<Workaround>, List<Entry>) {
  (
    client.send(Server.libraries.list()),
    client.send(Server.bugs.list()),
    client.send(Server.workarounds.list()),
    entries(client),
  )
}

// Why the merge is refused, which has to leave everything as it was.
fn refusal(client: TestClient, duplicate: Seen<Bug>, kept: Seen<Bug>) -> Text {
  before = everything(client)
  client.send(Server.bugs.merge(duplicate, kept)) catch e {
    expect everything(client) == before
    return e.message
  }

  "It was accepted."
}

test "the kept bug takes the duplicate's place or keeps its own, and one entry says so" {
  play(() => {
    (ann, bo) = (developer("ann"), developer("bo"))
    (a, b, c) = add_react_bugs(ann)
    ids = [
      add_workaround(ann, "Shim", [b, c, a]),
      add_workaround(ann, "Patch", [b, c]),
      add_workaround(ann, "Hack", [a, c, b]),
      add_workaround(ann, "Bystander", [c, a]),
    ]

    (libraries_before, bugs_before, listed_before, entries_before) = everything(ann)
    merge(bo, "B", "A")
    expect causes(ann) == ["C A", "A C", "A C", "C A"]

    (libraries_after, bugs_after, listed_after, entries_after) = everything(ann)
    expect libraries_after == libraries_before and listed_after[0] == listed_before[0]
    expect bugs_after == bugs_before.filter(it => it.id != b)
    expect entries_after[1..] == entries_before
    expect lines(entries_after[..1]) == ["bo merged the react bug “B” into “A”"]
    expect ids.map(id => ann.send(Server.history.of_workaround(id)).has(entries_after[0]))
      == [true, true, true, false]
  })
}

test "a moved workaround keeps the rest of its record, and can't be removed from an old screen" {
  play(() => {
    ann = developer("ann")
    (a, _, c) = add_react_bugs(ann)
    details = Details { title: "Shim", location: "a.ts", bug_ids: [c], notes: "Why", code: "f()" }
    id = ann.send(Server.workarounds.add(details))
    set_version(maintainer(), "react", "18.3")
    removing = Server.workarounds.mark_removed(as_seen(ann, id), "")
    merge(developer("bo"), "C", "A")

    record = ann.send(Server.workarounds.get(id))
    expect record.details == Details { ..details, bug_ids: [a] }
    expect record.workaround.author == "ann" and record.workaround.standing() is :ready
    expect ann.send(removing) fails e and e.code == "changed_elsewhere"
  })
}

test "the entry lists a workaround that the kept bug's fix frees" {
  play(() => {
    ann = developer("ann")
    id = add_workaround(ann, "Shim", [add_react_bugs(ann).1])
    set_version(maintainer(), "react", "18.3")
    merge(ann, "B", "A")
    expect standing_of(ann, id) is :ready
    expect lines(entries(ann)[..1]) == ["ann merged the react bug “B” into “A” [frees W-1]"]
  })
}

test "a bug isn't merged into itself or another library's, and one with no workaround is deleted" {
  play(() => {
    ann = developer("ann")
    _ = (add_react_bugs(ann), add_bug(ann, "vite", "V", ""))
    expect refusal(ann, seen_bug(ann, "B"), seen_bug(ann, "B"))
      == "A bug can't be merged into itself."
    expect refusal(ann, seen_bug(ann, "B"), seen_bug(ann, "V"))
      == "A bug can only be merged into another in the same library."

    // A caller can't get round that by saying that V is in react.
    disguised = Seen.of(Bug { ..bug_titled(ann, "V"), library: library_named(ann, "react") })
    expect refusal(ann, seen_bug(ann, "B"), disguised).starts_with("Someone has edited “V”")

    earlier = entries(ann).size
    merge(ann, "B", "A")
    expect ann.send(Server.bugs.list()).map(it => it.title) == ["V", "C", "A"]
    expect entries(ann).size == earlier + 1
  })
}

test "a merge is refused if any part of either bug has been edited" {
  (title, part) = (each("A", "B"), each("summary", "link", "library", "fixes"))
  play(() => {
    (ann, bo) = (developer("ann"), developer("bo"))
    _ = add_workaround(ann, "Shim", [add_react_bugs(ann).1])
    (duplicate, kept, bug) = (seen_bug(ann, "B"), seen_bug(ann, "A"), bug_titled(bo, title))
    edited = match part {
      "summary" => BugDetails { ..bug.details(), title: "D" }
      "link" => BugDetails { ..bug.details(), link: "https://bugs.example/1" }
      "library" => BugDetails { ..bug.details(), library: "vite" }
      else => BugDetails { ..bug.details(), fixes: typed("18.3 until 19") }
    }

    _ = bo.send(Server.bugs.update(bug.id, Edit.of(bug.details(), edited)))
    expect refusal(ann, duplicate, kept)
      == "Someone has edited “{title}”, so nothing was merged. Begin again to see how."
  })
}

test "a merge is refused if either bug has been deleted" {
  title = each("A", "B")
  play(() => {
    ann = developer("ann")
    _ = add_react_bugs(ann)
    (duplicate, kept) = (seen_bug(ann, "B"), seen_bug(ann, "A"))
    developer("bo").send(Server.bugs.delete(seen_bug(ann, title)))
    expect refusal(ann, duplicate, kept) == "“{title}” has been deleted, so nothing was merged."
  })
}

test "a library's new name or version doesn't stop a merge, and nor does a new workaround" {
  play(() => {
    (ann, max) = (developer("ann"), maintainer())
    (_, b, _) = add_react_bugs(ann)
    merging = Server.bugs.merge(seen_bug(ann, "B"), seen_bug(ann, "A"))
    set_version(max, "react", "18.3")
    _ = max.send(Server.libraries.rename(library_named(max, "react").id, Edit.of("react", "React")))
    _ = add_workaround(max, "Shim", [b])
    ann.send(merging)
    expect lines(entries(ann)[..1]) == ["ann merged the React bug “B” into “A” [frees W-1]"]
  })
}

test "a removed workaround stops its bug being merged away until it's put back" {
  in_use = each("18.3", "18.2", "18.0")
  play(() => {
    (ann, max) = (developer("ann"), maintainer())
    (a, _, c) = add_react_bugs(ann)
    set_version(max, "react", "18.3")
    _ = add_workaround(ann, "Hack", [a])
    (shim, patch) = (add_workaround(ann, "Shim", [a]), add_workaround(ann, "Patch", [c, a]))
    for id in [shim, patch] { remove(ann, id) }
    set_version(max, "react", in_use)

    rule = "A removed workaround can't be moved until it's put back."
    expect refusal(max, seen_bug(ann, "A"), seen_bug(ann, "C"))
      == "The duplicate is behind W-2 and 1 more that have been removed. {rule}"
    ann.send(Server.workarounds.put_back(as_seen(ann, shim)))
    expect refusal(max, seen_bug(ann, "A"), seen_bug(ann, "C"))
      == "The duplicate is behind W-3, which has been removed. {rule}"
    ann.send(Server.workarounds.put_back(as_seen(ann, patch)))
    merge(ann, "A", "C")
    expect causes(ann) == ["C", "C", "C"]
  })
}

test "a removed workaround that has only the kept bug is left as it is" {
  play(() => {
    ann = developer("ann")
    (_, b, c) = add_react_bugs(ann)
    (shim, _) = (add_workaround(ann, "Shim", [c]), add_workaround(ann, "Patch", [b]))
    remove(ann, shim)
    before = ann.send(Server.workarounds.get(shim))
    merge(ann, "B", "C")
    expect causes(ann) == ["C", "C"] and ann.send(Server.workarounds.get(shim)) == before
  })
}

type Letter = a | b | c | d | e
type Letters = List<Letter> where 1 <= it.size <= 6
type Merges = List<(Letter, Letter)> where it.size <= 8

test "a list of bugs ends up the same whether it's saved before some merges or after them" (
  letters: Letters,
  merges: Merges,
) {
  set_time_limit(2m)
  play(() => {
    ann = developer("ann")
    ids = Letter.all.map(it => add_bug(ann, "react", Title.of(it.name) else never, ""))
    var chosen = List<BugId>()
    for letter in letters {
      if not chosen.has(ids[Int(letter)]) { chosen.push(ids[Int(letter)]) }
    }

    _ = add_workaround(ann, "Early", chosen)
    var gone = List<Letter>()
    for (duplicate, kept) in merges {
      if duplicate == kept or gone.has(duplicate) or gone.has(kept) { continue }
      merge(ann, duplicate.name, kept.name)
      gone.push(duplicate)
    }

    kill()
    start([])
    _ = add_workaround(ann, "Late", chosen)
    set_bugs(ann, add_workaround(ann, "Edited", [add_bug(ann, "vite", "V", "")]), chosen)
    saved = causes(ann)
    expect saved[1] == saved[0] and saved[2] == saved[0]
  })
}

test "of two merges in opposite directions at once, just one is accepted" {
  play(() => {
    people = [developer("ann"), developer("bo")]
    (a, b, _) = add_react_bugs(people[0])
    _ = (add_workaround(people[0], "Shim", [a]), add_workaround(people[0], "Patch", [b]))
    pair = [seen_bug(people[0], "A"), seen_bug(people[0], "B")]
    simulate(only: [], () => {
      statuses = tasks.map_index(2, i => {
        people[i].post_call(Server.bugs.merge(pair[1 - i], pair[i])).status()
      })

      expect statuses.sorted() == [200, 404]
      expect causes(people[0]) == if statuses[0] == 200 { ["A", "A"] } else { ["B", "B"] }
    })
  })
}

test "when a merge races a removal, just one is accepted" {
  play(() => {
    (ann, bo) = (developer("ann"), developer("bo"))
    id = add_workaround(ann, "Shim", [add_react_bugs(ann).2])
    racers = [
      (copy ann, Server.bugs.merge(seen_bug(ann, "C"), seen_bug(ann, "B"))),
      (bo, Server.workarounds.mark_removed(as_seen(ann, id), "")),
    ]

    simulate(only: [], () => {
      statuses = tasks.map_index(2, i => racers[i].0.post_call(racers[i].1).status())
      expect statuses.sorted() == [200, 400]
      expect standing_of(ann, id) == if statuses[0] == 200 { :awaits_fix } else { :removed }
    })
  })
}

test "a merge is saved whole or not at all, and only once, even if the server or its disk fails" {
  play(() => {
    ann = developer("ann")
    (a, b, c) = add_react_bugs(ann)
    _ = (add_workaround(ann, "Shim", [b, c, a]), add_workaround(ann, "Patch", [b, c]))
    (before, merging) = (everything(ann), Server.bugs.merge(seen_bug(ann, "B"), seen_bug(ann, "A")))
    same_call = ann.with_header("idempotency-key", "merge")
    _ = simulate(() => same_call.post_call(merging))
    after_fault = everything(ann)

    same_call.send(merging)
    expect causes(ann) == ["C A", "A C"] and entries(ann).size == before.3.size + 1
    expect after_fault == before or after_fault == everything(ann)
  })
}
