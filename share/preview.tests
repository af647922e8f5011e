import ./helpers { bug_in, needing, version }
import ./register { LibraryId }

fn react() -> Library {
  Library { id: LibraryId(1), name: "react", in_use: version("18.2") }
}

fn vite() -> Library {
  Library { id: LibraryId(2), name: "vite", in_use: version("5.1") }
}

fn sample() -> List<Workaround> {
  [
    needing("ready", [bug_in(react(), "18.2")]),
    needing("near", [bug_in(react(), "18.9")]),
    needing("far", [bug_in(react(), "18.10"), bug_in(react(), "18.9.0")]),
    needing("both", [bug_in(react(), "19"), bug_in(vite(), "5.2")]),
    needing("unfixed", [bug_in(react(), "18.9"), bug_in(vite(), "")]),
    needing("gone", [bug_in(react(), "18.1")], is_removed: true),
    needing("back", [bug_in(vite(), "5.2")], is_removed: true),
  ]
}

fn to(library: Library, target: Str) -> Move { Move { library, to: version(target) } }

// The titles of those that are raised, blocked, freed, settled and still needed.
fn outcome(moves: [Move]) -> List<Text> {
  groups =
    Effect.all.map(effect => affected(sample(), moves, effect)) + [still_needed(sample(), moves)]
  groups.map(group => group.map(it => Text(it.title)).join(" "))
}

test "a preview sorts the workarounds by what would happen to each" {
  expect outcome([]) == ["", "", "", "", ""]
  expect outcome([to(react(), "18.9")]) == ["", "", "near", "", "far both unfixed"]
  expect outcome([to(react(), "19")]) == ["", "", "near far", "", "both unfixed"]
  expect outcome([to(vite(), "5.2")]) == ["", "", "", "back", "both unfixed"]
  expect outcome([to(react(), "19"), to(vite(), "6")])
    == ["", "", "near far both", "back", "unfixed"]
  expect outcome([to(react(), "18.0")]) == ["gone", "ready", "", "", "near far both unfixed"]
}

test "the best upgrade is the smallest that frees the most" {
  bugs = sample().flat_map(it => it.bugs)
  expect upgrades(react(), bugs, sample()).map(it => ("{it.move.to}", it.freed))
    == [("18.9", 1), ("18.10", 2), ("19", 2)]
  expect best_upgrade(react(), bugs, sample())?.move == to(react(), "18.10")
  expect best_upgrade(vite(), bugs, sample()) is none
  expect upgrades(Library { ..react(), in_use: none }, bugs, sample()).is_empty()
}

test "freeing a workaround takes the newest fix that it needs in each library" {
  bugs: List<Bug> = [
    bug_in(react(), "18.9"), bug_in(vite(), "5.2"), bug_in(react(), "18.11"),
    bug_in(react(), "18.10"), bug_in(vite(), "5.0"),
  ]

  expect upgrades_to_free(needing("all", bugs)) == [to(react(), "18.11"), to(vite(), "5.2")]
  expect upgrades_to_free(needing("unfixed", bugs + [bug_in(vite(), "")])).is_empty()
  expect upgrades_to_free(needing("unknown", [bug_in(Library { ..vite(), in_use: none }, "6")]))
    .is_empty()
}

// ## Suggestions, against trying every version

// Version 1.N of react or of vite. Both are at 1.9, so that text would sort them wrongly.
type Minor = Int where 7 <= it <= 12

// The bug is fixed at the oldest of its `turns`, is back at the next, and so on.
data Cause { is_in_vite: Bool, turns: List<Minor> } where turns.size <= 5
data Hack { first: Cause, others: List<Cause>, is_removed: Bool } where others.size <= 3

const minor_in_use = 9
const from_ours_on: List<Int> = [9, 10, 11, 12, 13]

fn Cause.is_fixed_at(self, minor: Int) -> Bool {
  Set.of(@turns.filter(turn => turn <= minor)).size % 2 == 1
}

fn Cause.fixes(self) -> Text {
  var list = ""
  for minor in 7..=12 {
    if not @turns.any(turn => turn == minor) { continue }
    list.add(if @is_fixed_at(minor) { "1.{minor}" } else { " until 1.{minor};" })
  }

  list
}

fn Hack.causes(self) -> List<Cause> { [@first] + @others }

fn Hack.is_fixed_at(self, is_vite: Bool, minor: Int) -> Bool {
  @causes().all(it => it.is_in_vite != is_vite or it.is_fixed_at(minor))
}

fn Hack.is_needed_at(self, react_minor: Int) -> Bool {
  not (@is_fixed_at(false, react_minor) and @is_fixed_at(true, minor_in_use))
}

fn Hack.workaround(self) -> Workaround {
  bugs = @causes().map(it => bug_in(at_1_9(it.is_in_vite), it.fixes()))
  needing("hack", bugs, is_removed: @is_removed)
}

fn at_1_9(is_vite: Bool) -> Library {
  Library { ..if is_vite { vite() } else { react() }, in_use: version("1.{minor_in_use}") }
}

test "of the upgrades that bring none back, none frees more than the best, and no smaller one as many" (
  hacks: List<Hack>,
) {
  waiting = hacks.filter(it => not it.is_removed and it.is_needed_at(minor_in_use))
  needless = hacks.filter(it => not it.is_needed_at(minor_in_use))
  causes = hacks.flat_map(it => it.causes()).filter(it => not it.is_in_vite)
  var best: (Text, Int, Int)? = none, offers = List<(Text, Int, Int)>()
  for minor in from_ours_on[1..] {
    freed = waiting.count(it => not it.is_needed_at(minor))
    brought_back = needless.count(it => it.is_needed_at(minor))
    if brought_back == 0 and freed > (best?.1 else 0) { best = ("1.{minor}", freed, 0) }
    if causes.any(it => it.is_fixed_at(minor) and not it.is_fixed_at(minor - 1)) {
      offers.push(("1.{minor}", freed, brought_back))
    }
  }

  register = hacks.map(it => it.workaround())
  bugs = register.flat_map(it => it.bugs)
  expect upgrades(at_1_9(false), bugs, register).map(figures) == offers
  expect best_upgrade(at_1_9(false), bugs, register).map(figures) == best
}

fn figures(upgrade: Upgrade) -> (Text, Int, Int) {
  ("{upgrade.move.to}", upgrade.freed, upgrade.brought_back)
}

test "the moves that free a workaround are the smallest that do, and never go back" (hack: Hack) {
  var expected = List<Move>(), is_stuck = false
  for is_vite in [false, true] {
    match from_ours_on.first_where(minor => hack.is_fixed_at(is_vite, minor)) {
      some(minor) => if minor > minor_in_use { expected.push(to(at_1_9(is_vite), "1.{minor}")) }
      none => is_stuck = true
    }
  }

  if is_stuck { expected.clear() }
  expect upgrades_to_free(hack.workaround()).sorted_by(it => Int(it.library.id)) == expected
  expect (hack.workaround().standing() is :awaits_fix) == (is_stuck and not hack.is_removed)
}
