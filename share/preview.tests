import ./register { BugId, LibraryId }
import ./version { version }
import ./workaround { Removal, Revision, WorkaroundId }

fn react() -> Library {
  Library { id: LibraryId(1), name: "react", in_use: version("18.2") }
}

fn vite() -> Library {
  Library { id: LibraryId(2), name: "vite", in_use: version("5.1") }
}

fn bug_in(library: Library, fixed_in: Str) -> Bug {
  Bug { id: BugId(1), library, title: "A bug", link: none, fixed_in: Version.read(fixed_in) }
}

fn needing(title: Str, bugs: List<Bug>, is_removed: Bool = false) -> Workaround {
  id = WorkaroundId(1)
  removal = Removal { remover: "ann", removed_at: Moment.epoch(), reference: "" }
  Workaround {
    id,
    revision: Revision { id, number: 1 },
    title,
    location: "src/app.ts",
    bugs,
    author: "ann",
    recorded_at: Moment.epoch(),
    removal: if is_removed { removal } else { none },
  }
}

fn sample() -> List<Workaround> {
  [
    needing("ready", [bug_in(react(), "18.2")]),
    needing("near", [bug_in(react(), "18.9")]),
    needing("far", [bug_in(react(), "18.10"), bug_in(react(), "18.9.0")]),
    needing("both", [bug_in(react(), "19"), bug_in(vite(), "5.2")]),
    needing("unfixed", [bug_in(react(), "18.9"), bug_in(vite(), "")]),
    needing("gone", [bug_in(react(), "18.1")], is_removed: true),
    needing("back", [bug_in(vite(), "5.2")], is_removed: true),
  ]
}

fn to(library: Library, target: Str) -> Move { Move { library, to: version(target) } }

// The titles of those that are raised, blocked, freed, settled and still needed.
fn outcome(moves: [Move]) -> List<Text> {
  groups =
    Effect.all.map(effect => affected(sample(), moves, effect)) + [still_needed(sample(), moves)]
  groups.map(group => group.map(it => Text(it.title)).join(" "))
}

test "a preview sorts the workarounds by what would happen to each" {
  expect outcome([]) == ["", "", "", "", ""]
  expect outcome([to(react(), "18.9")]) == ["", "", "near", "", "far both unfixed"]
  expect outcome([to(react(), "19")]) == ["", "", "near far", "", "both unfixed"]
  expect outcome([to(vite(), "5.2")]) == ["", "", "", "back", "both unfixed"]
  expect outcome([to(react(), "19"), to(vite(), "6")])
    == ["", "", "near far both", "back", "unfixed"]
  expect outcome([to(react(), "18.0")]) == ["gone", "ready", "", "", "near far both unfixed"]
}

test "the best upgrade is the smallest that frees the most" {
  bugs = sample().flat_map(it => it.bugs)
  expect upgrades(react(), bugs, sample()).map(it => ("{it.move.to}", it.freed))
    == [("18.9", 1), ("18.10", 2), ("19", 2)]
  expect best_upgrade(react(), bugs, sample())?.move == to(react(), "18.10")
  expect best_upgrade(vite(), bugs, sample()) is none
  expect upgrades(Library { ..react(), in_use: none }, bugs, sample()).is_empty()
}

test "freeing a workaround takes the newest fix that it needs in each library" {
  bugs: List<Bug> = [
    bug_in(react(), "18.9"), bug_in(vite(), "5.2"), bug_in(react(), "18.11"),
    bug_in(react(), "18.10"), bug_in(vite(), "5.0"),
  ]

  expect upgrades_to_free(needing("all", bugs)) == [to(vite(), "5.2"), to(react(), "18.11")]
  expect upgrades_to_free(needing("unfixed", bugs + [bug_in(vite(), "")])).is_empty()
  expect upgrades_to_free(needing("unknown", [bug_in(Library { ..vite(), in_use: none }, "6")]))
    .is_empty()
}
