// Plays generated steps against the real server and against plain_model.tests, and compares them
// after each step.
import calls { Edit, Seen }
import server/scenarios { Reply, TestClient, kill, start }
import ../share/fix { Fix, TypedFix }
import ../share/helpers { version }
import ../share/preview { Effect }
import ../share/register { Bug, BugDetails, BugId, Library, LibraryId, LibraryName, Move, Title }
import ../share/version as version_type { Version }
import ../share/workaround { Details, Revision, Workaround, WorkaroundId }
import ./bugs
import ./helpers/accounts { invited }
import ./history
import ./libraries
import ./main { play }
import ./plain_model { Action, Model, Name, Person, PlainFix, Rank, versions }
import ./workarounds

// ## The steps

// A position among the rows that a screen shows, which wraps around.
type Pick = Int where 0 <= it <= 5
data Picks { first: Pick, second: Pick? }

// Most lists that are made up row by row are refused, so some are made from what they should cover.
type Fixes = one(Rank?) | covering([Bool; 5]) | rows(Rows)
type Rows = List<PlainFix> where it.size <= 3

fn Fixes.list(self) -> List<PlainFix> {
  match self {
    :one(start) => if start is some(rank) { fix_in(rank) } else { [] }
    :rows(rows) => rows
    :covering(is_covered) => {
      var fixes = List<PlainFix>(), end: Rank? = none
      for rank in reverse 0..5 {
        if not is_covered[rank] {
          end = Rank.of(rank)
        } else if rank == 0 or not is_covered[rank - 1] {
          fixes.push(PlainFix { start: rank, end })
        }
      }

      fixes
    }
  }
}

fn fix_in(start: Rank, end: Rank? = none) -> List<PlainFix> { [PlainFix { start, end }] }

type Choice =
  | use_versions(first: Rank?, second: Rank?, third: Rank?)
  | add_library(Name, Rank?)
  | rename_library(Pick, Name)
  | delete_library(Pick)
  | add_bug(Name, Fixes)
  | note_fix(Pick, Fixes)
  | move_bug(Pick, Name)
  | add_bug_to(Pick)
  | move_bug_to(Pick, Pick)
  | delete_bug(Pick)
  | merge_bug(Pick, Pick)
  | add_workaround(Picks)
  | set_bugs(Pick, Picks)
  | delete_workaround(Pick)
  | take_out(Pick)
  | put_back(Pick)

// How many changes the person's screen has missed.
type Age = Int where 0 <= it <= 4
type Step = act(who: Person, age: Age, choice: Choice) | crash

type Steps = List<Step> where it.size <= 40

// Returns none if the screen has no row to do it to.
fn action_for(screen: Model, choice: Choice) -> Action? {
  match choice {
    :use_versions(first, second, third) => {
      var moves = List<(Int, Rank)>()
      for position, id in screen.libraries.keys() {
        if [first, second, third][position % 3] is some(to) { moves.push((id, to)) }
      }

      :use_versions(moves)
    }
    :add_library(name, in_use) => :add_library(name, in_use)
    :rename_library(at, name) => :rename_library(try pick(screen.libraries.keys(), at), name)
    :delete_library(at) => :delete_library(try pick(screen.libraries.keys(), at))
    :add_bug(name, fixes) => :add_bug(name, fixes.list())
    :note_fix(at, fixes) => {
      id = try pick(screen.bugs.keys(), at)
      :edit_bug(id, screen.library(screen.bug(id).library).name, fixes.list())
    }
    :move_bug(at, name) => {
      id = try pick(screen.bugs.keys(), at)
      :edit_bug(id, name, screen.bug(id).fixes)
    }
    :add_bug_to(at) => :add_bug_to(try pick(screen.libraries.keys(), at))
    :move_bug_to(at, to) =>
      :move_bug_to(try pick(screen.bugs.keys(), at), try pick(screen.libraries.keys(), to))
    :delete_bug(at) => :delete_bug(try pick(screen.bugs.keys(), at))
    :merge_bug(duplicate, kept) =>
      :merge_bug(try pick(screen.bugs.keys(), duplicate), try pick(screen.bugs.keys(), kept))
    :add_workaround(picks) => :add_workaround(try pick_bugs(screen, picks))
    :set_bugs(at, picks) =>
      :set_bugs(try pick(screen.workarounds.keys(), at), try pick_bugs(screen, picks))
    :delete_workaround(at) => :delete_workaround(try pick(screen.workarounds.keys(), at))
    :take_out(at) => :take_out(try pick(screen.workarounds.keys(), at))
    :put_back(at) => :put_back(try pick(screen.workarounds.keys(), at))
  }
}

fn pick(ids: [Int], at: Pick) -> Int? {
  if ids.is_empty() { none } else { ids[at % ids.size] }
}

fn pick_bugs(screen: Model, picks: Picks) -> List<Int>? {
  first = try pick(screen.bugs.keys(), picks.first)
  if picks.second is some(at) { [first, try pick(screen.bugs.keys(), at)] } else { [first] }
}

// ## The model's rows, as the server would send them

fn spelled(rank: Rank?) -> Version? { rank.map(it => version(versions[it])) }
fn library_name(name: Name) -> LibraryName { LibraryName.of(name.name) else never }
fn bug_title(id: Int) -> Title { Title.of("Bug {id}") else never }

fn library_of(model: Model, id: Int) -> Library {
  plain = model.library(id)
  Library { id: LibraryId(id), name: library_name(plain.name), in_use: spelled(plain.in_use) }
}

fn bug_of(model: Model, id: Int) -> Bug {
  plain = model.bug(id)
  library = library_of(model, plain.library)
  fixes = plain.fixes.map(it => Fix { version: version(versions[it.start]), end: spelled(it.end) })
  Bug { id: BugId(id), library, title: bug_title(id), link: none, fixes }
}

fn bug_details(id: Int, name: Name, fixes: [PlainFix]) -> BugDetails {
  BugDetails {
    library: library_name(name),
    title: bug_title(id),
    fixes: fixes.map(it => TypedFix { version: spelled(it.start), end: spelled(it.end) }),
  }
}

fn details_with(bug_ids: [Int]) -> Details {
  Details { title: "Shim", location: "src/app.ts", bug_ids: bug_ids.map(id => BugId(id)) }
}

fn revision_of(model: Model, id: Int) -> Revision {
  Revision { id: WorkaroundId(id), number: model.workaround(id).revision }
}

fn moves_of(model: Model, moves: [(Int, Rank)]) -> List<Move> {
  moves.map(((id, to)) => Move { library: library_of(model, id), to: version(versions[to]) })
}

// ## Playing them

// Sends what the page would, if it showed `screen`.
fn send(client: TestClient, screen: Model, action: Action, next_bug: Int) -> Reply {
  match action {
    :use_versions(moves) => client.post_call(Server.libraries.set_versions(moves_of(screen, moves)))
    :add_library(name, in_use) =>
      client.post_call(Server.libraries.add(library_name(name), spelled(in_use)))
    :rename_library(id, name) => {
      change = Edit.of(library_of(screen, id).name, library_name(name))
      client.post_call(Server.libraries.rename(LibraryId(id), change))
    }
    :delete_library(id) =>
      client.post_call(Server.libraries.delete(Seen.of(library_of(screen, id))))
    :add_bug(name, fixes) => client.post_call(Server.bugs.add(bug_details(next_bug, name, fixes)))
    :edit_bug(id, name, fixes) => {
      change = Edit.of(bug_of(screen, id).details(), bug_details(id, name, fixes))
      client.post_call(Server.bugs.update(BugId(id), change))
    }
    :add_bug_to(library) => {
      details = bug_details(next_bug, screen.library(library).name, [])
      client.post_call(Server.bugs.add(details, library_id: LibraryId(library)))
    }
    :move_bug_to(id, library) => {
      details = bug_details(id, screen.library(library).name, screen.bug(id).fixes)
      change = Edit.of(bug_of(screen, id).details(), details)
      client.post_call(Server.bugs.update(BugId(id), change, library_id: LibraryId(library)))
    }
    :delete_bug(id) => client.post_call(Server.bugs.delete(Seen.of(bug_of(screen, id))))
    :merge_bug(duplicate, kept) => client.post_call(
      Server.bugs.merge(Seen.of(bug_of(screen, duplicate)), Seen.of(bug_of(screen, kept)))
    )
    :add_workaround(bug_ids) => client.post_call(Server.workarounds.add(details_with(bug_ids)))
    :set_bugs(id, bug_ids) => {
      change = Edit.of(details_with(screen.workaround(id).bugs), details_with(bug_ids))
      client.post_call(Server.workarounds.update(WorkaroundId(id), change))
    }
    :delete_workaround(id) =>
      client.post_call(Server.workarounds.delete(Seen.of(revision_of(screen, id))))
    :take_out(id) =>
      client.post_call(Server.workarounds.mark_removed(Seen.of(revision_of(screen, id)), ""))
    :put_back(id) => client.post_call(Server.workarounds.put_back(Seen.of(revision_of(screen, id))))
  }
}

// `past` has the register as it began, and after each change.
data Game { clients: List<TestClient>, past: List<Model> }

fn Game.screen(self, age: Int) -> Model { @past[max(@past.size - 1 - age, 0)] }

fn Game.act(edit self, who: Person, age: Int, action: Action) {
  (client, screen, before) = (copy @clients[Int(who)], @screen(age), @screen(0))
  shown = client.send(Server.workarounds.list())
  var model = copy before
  is_allowed = model.play(who, screen, action)

  // A 500 would mean that only the store's rules had stopped it.
  status = send(client, screen, action, before.bugs_made + 1).status()
  expect if is_allowed { status is 200 | 204 } else { status is 400..=499 }

  if is_allowed and action is :use_versions(moves) {
    expect_preview(client, shown, moves_of(screen, moves), model.effects_since(before))
  }

  expect_register(client, model)

  // The history has one entry for each change, and none for anything else.
  if model != before { @past.push(model) }
  latest = copy client.send(Server.history.page(none)).entries[0]
  expect latest.number == @past.size - 1
  if model != before {
    has_effects =
      action is :use_versions(_) | :edit_bug(_, _, _) | :move_bug_to(_, _) | :merge_bug(_, _)
    expect latest.person == who.name
    expect latest.change.consequences.map(it => (Int(it.id), it.effect))
      == if has_effects { model.effects_since(before) } else { [] }
    if has_effects { expect_own_histories(client, before, model, latest.number) }
  }
}

// A merge, or a change to a bug or a version, is in the history of just the workarounds whose bugs
// it changed, and says there only what it did to that one.
fn expect_own_histories(client: TestClient, before: Model, model: Model, number: Int) {
  for id, workaround in model.workarounds {
    newest = copy client.send(Server.history.of_workaround(WorkaroundId(id)))[0]
    is_concerned = workaround.bugs.map(bug => bug_of(model, bug))
      != before.workaround(id).bugs.map(bug => bug_of(before, bug))
    expect (newest.number == number) == is_concerned
    if is_concerned {
      expect newest.change.consequences.map(it => (Int(it.id), it.effect))
        == model.effects_since(before).filter(it => it.0 == id)
    }
  }
}

fn expect_preview(
  client: TestClient,
  shown: [Workaround],
  moves: [Move],
  effects: [(Int, Effect)],
) {
  expect client.send(Server.workarounds.list()) == shown.map(it => preview.moved(it, moves))
  for effect in Effect.all {
    expect preview.affected(shown, moves, effect).map(it => Int(it.id))
      == effects.filter(it => it.1 == effect).map(it => it.0)
  }
}

fn expect_register(client: TestClient, model: Model) {
  by_name = model.libraries.keys().map(id => library_of(model, id)).sorted_by(it => Text(it.name))
  expect client.send(Server.libraries.list()) == by_name
  expect client.send(Server.bugs.list())
    == model.bugs.keys().reversed().map(id => bug_of(model, id))

  (ids, shown) = (model.workarounds.keys().reversed(), client.send(Server.workarounds.list()))
  expect shown.map(it => it.revision) == ids.map(id => revision_of(model, id))
  for position, id in ids {
    (workaround, plain) = (shown[position], model.workaround(id))
    expect workaround.standing() == model.standing(id)
    expect workaround.bugs == plain.bugs.map(bug => bug_of(model, bug))
    expect workaround.author == plain.author.name
    expect workaround.removal?.remover == plain.remover.map(it => Text(it.name))
  }

  expect client.send(Server.workarounds.count_needed_again())
    == ids.count(id => model.standing(id) is :needed_again)
}

// W-1 is removed, W-2 is ready, and W-3 needs a version of vite. Bug 4 and pg can be deleted.
const opening: List<(Person, Action)> = [
  (:max, :add_library(:react, 2)),
  (:ann, :add_bug(:react, fix_in(1))),
  (:ann, :add_bug(:react, fix_in(2, end: 3) + fix_in(4))),
  (:bo, :add_bug(:vite, fix_in(1))),
  (:bo, :add_bug(:vite, [])),
  (:bo, :add_library(:pg, none)),
  (:ann, :add_workaround([1])),
  (:ann, :add_workaround([1, 2])),
  (:bo, :add_workaround([2, 3])),
  (:bo, :take_out(1)),
]

fn new_game() -> Game {
  clients = [invited("max", :maintainer).0, invited("ann").0, invited("bo").0]
  var game = Game { clients, past: [Model {}] }
  for (who, action) in opening { game.act(who, 0, action) }
  game
}

test "the server agrees with the model, and each preview with what then happens" (steps: Steps)
    with scenarios {
  set_time_limit(3m)
  play(() => {
    var game = new_game()
    for step in steps {
      match step {
        :act(who, age, choice) =>
          game.act(who, age, action_for(game.screen(age), choice) else continue)
        :crash => {
          kill()
          start([])
          expect_register(game.clients[0], game.screen(0))
        }
      }
    }
  })
}

// Generated steps seldom name the same row twice running, so these are chosen to overlap.
const rivals: List<Action> = [
  :use_versions([(1, 0)]),
  :use_versions([(1, 1), (2, 1)]),
  :use_versions([(1, 3)]),
  :use_versions([(1, 4), (3, 4)]),
  :rename_library(1, :vue),
  :rename_library(3, :vue),
  :delete_library(3),
  :edit_bug(1, :pg, fix_in(1)),
  :edit_bug(1, :react, fix_in(0)),
  :edit_bug(1, :react, fix_in(3) + fix_in(0, end: 2)),
  :edit_bug(2, :react, []),
  :edit_bug(4, :vite, fix_in(0)),
  :add_bug_to(3),
  :move_bug_to(1, 3),
  :delete_bug(4),
  :merge_bug(2, 1),
  :merge_bug(3, 4),
  :merge_bug(4, 3),
  :add_workaround([4]),
  :set_bugs(2, [1]),
  :set_bugs(2, [1, 4]),
  :delete_workaround(2),
  :take_out(2),
  :put_back(1),
]

test "the server agrees with the model when a screen has missed one change" with scenarios {
  set_time_limit(3m)
  (missed, late) = (rivals[each(0..rivals.size)], rivals[each(0..rivals.size)])
  play(() => {
    var game = new_game()
    game.act(:max, 0, missed)
    expect game.past.size == opening.size + 2
    game.act(:max, 1, late)
  })
}
