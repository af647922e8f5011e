// Plays generated steps against the real server and against plain_model.tests, and compares them
// after each step.
import calls { Edit, Seen }
import server/scenarios { Reply, TestClient }
import ../share/preview { Effect }
import ../share/register { Bug, BugDetails, BugId, Library, LibraryId, LibraryName, Move, Title }
import ../share/version { Version, version }
import ../share/workaround { Details, Revision, Workaround, WorkaroundId }
import ./bugs
import ./history
import ./libraries
import ./main { play }
import ./people { invited }
import ./plain_model { Action, Model, Name, Person, Rank, versions }
import ./workarounds

// ## The steps

// A position among the rows that a screen shows, which wraps around.
type Pick = Int where 0 <= it <= 5
data Picks { first: Pick, second: Pick? }

type Choice =
  | use_versions(first: Rank?, second: Rank?, third: Rank?)
  | add_library(Name, Rank?)
  | rename_library(Pick, Name)
  | delete_library(Pick)
  | add_bug(Name, Rank?)
  | note_fix(Pick, Rank?)
  | move_bug(Pick, Name)
  | delete_bug(Pick)
  | add_workaround(Picks)
  | set_bugs(Pick, Picks)
  | delete_workaround(Pick)
  | take_out(Pick)
  | put_back(Pick)

data Step { who: Person, choice: Choice }

type Steps = List<Step> where it.size <= 40

// Returns none if the screen has no row to do it to.
fn action_for(screen: Model, choice: Choice) -> Action? {
  match choice {
    :use_versions(first, second, third) => {
      var moves = List<(Int, Rank)>()
      for position, id in screen.libraries.keys() {
        if [first, second, third][position] is some(to) { moves.push((id, to)) }
      }

      :use_versions(moves)
    }
    :add_library(name, in_use) => :add_library(name, in_use)
    :rename_library(at, name) => :rename_library(try pick(screen.libraries.keys(), at), name)
    :delete_library(at) => :delete_library(try pick(screen.libraries.keys(), at))
    :add_bug(name, fix) => :add_bug(name, fix)
    :note_fix(at, fix) => {
      id = try pick(screen.bugs.keys(), at)
      :edit_bug(id, screen.library(screen.bug(id).library).name, fix)
    }
    :move_bug(at, name) => {
      id = try pick(screen.bugs.keys(), at)
      :edit_bug(id, name, screen.bug(id).fix)
    }
    :delete_bug(at) => :delete_bug(try pick(screen.bugs.keys(), at))
    :add_workaround(picks) => :add_workaround(try pick_bugs(screen, picks))
    :set_bugs(at, picks) =>
      :set_bugs(try pick(screen.workarounds.keys(), at), try pick_bugs(screen, picks))
    :delete_workaround(at) => :delete_workaround(try pick(screen.workarounds.keys(), at))
    :take_out(at) => :take_out(try pick(screen.workarounds.keys(), at))
    :put_back(at) => :put_back(try pick(screen.workarounds.keys(), at))
  }
}

fn pick(ids: [Int], at: Pick) -> Int? {
  if ids.is_empty() { none } else { ids[at % ids.size] }
}

fn pick_bugs(screen: Model, picks: Picks) -> List<Int>? {
  first = try pick(screen.bugs.keys(), picks.first)
  if picks.second is some(at) { [first, try pick(screen.bugs.keys(), at)] } else { [first] }
}

// ## The model's rows, as the server would send them

fn spelled(rank: Rank?) -> Version? { rank.map(it => version(versions[it])) }
fn library_name(name: Name) -> LibraryName { LibraryName.of(name.name) else never }
fn bug_title(id: Int) -> Title { Title.of("Bug {id}") else never }

fn library_of(model: Model, id: Int) -> Library {
  plain = model.library(id)
  Library { id: LibraryId(id), name: library_name(plain.name), in_use: spelled(plain.in_use) }
}

fn bug_of(model: Model, id: Int) -> Bug {
  plain = model.bug(id)
  library = library_of(model, plain.library)
  Bug { id: BugId(id), library, title: bug_title(id), link: none, fixed_in: spelled(plain.fix) }
}

fn bug_details(id: Int, name: Name, fix: Rank?) -> BugDetails {
  BugDetails { library: library_name(name), title: bug_title(id), fixed_in: spelled(fix) }
}

fn details_with(bug_ids: [Int]) -> Details {
  Details { title: "Shim", location: "src/app.ts", bug_ids: bug_ids.map(id => BugId(id)) }
}

fn revision_of(model: Model, id: Int) -> Revision {
  Revision { id: WorkaroundId(id), number: model.workaround(id).revision }
}

fn moves_of(model: Model, moves: [(Int, Rank)]) -> List<Move> {
  moves.map(((id, to)) => Move { library: library_of(model, id), to: version(versions[to]) })
}

// ## Playing them

// Sends what the page would, if it showed `screen`.
fn send(client: TestClient, screen: Model, action: Action) -> Reply {
  match action {
    :use_versions(moves) => client.post_call(Server.libraries.set_versions(moves_of(screen, moves)))
    :add_library(name, in_use) =>
      client.post_call(Server.libraries.add(library_name(name), spelled(in_use)))
    :rename_library(id, name) => {
      change = Edit.of(library_of(screen, id).name, library_name(name))
      client.post_call(Server.libraries.rename(LibraryId(id), change))
    }
    :delete_library(id) =>
      client.post_call(Server.libraries.delete(Seen.of(library_of(screen, id))))
    :add_bug(name, fix) =>
      client.post_call(Server.bugs.add(bug_details(screen.bugs_made + 1, name, fix)))
    :edit_bug(id, name, fix) => {
      change = Edit.of(bug_of(screen, id).details(), bug_details(id, name, fix))
      client.post_call(Server.bugs.update(BugId(id), change))
    }
    :delete_bug(id) => client.post_call(Server.bugs.delete(Seen.of(bug_of(screen, id))))
    :add_workaround(bug_ids) => client.post_call(Server.workarounds.add(details_with(bug_ids)))
    :set_bugs(id, bug_ids) => {
      change = Edit.of(details_with(screen.workaround(id).bugs), details_with(bug_ids))
      client.post_call(Server.workarounds.update(WorkaroundId(id), change))
    }
    :delete_workaround(id) =>
      client.post_call(Server.workarounds.delete(Seen.of(revision_of(screen, id))))
    :take_out(id) =>
      client.post_call(Server.workarounds.mark_removed(Seen.of(revision_of(screen, id)), ""))
    :put_back(id) => client.post_call(Server.workarounds.put_back(Seen.of(revision_of(screen, id))))
  }
}

fn take_step(edit model: Model, clients: [TestClient], who: Person, action: Action) {
  (client, before) = (clients[Int(who)], copy model)
  shown = client.send(Server.workarounds.list())
  is_allowed = model.play(who, action)

  // A 500 would mean that only the store's rules had stopped it.
  status = send(client, before, action).status()
  expect if is_allowed { status is 200 | 204 } else { status is 400..=499 }

  if is_allowed and action is :use_versions(moves) {
    expect_preview(client, shown, moves_of(before, moves), model.effects_since(before))
  }

  expect_register(client, model)
}

fn expect_preview(
  client: TestClient,
  shown: [Workaround],
  moves: [Move],
  effects: [(Int, Effect)],
) {
  expect client.send(Server.workarounds.list()) == shown.map(it => preview.moved(it, moves))
  for effect in Effect.all {
    expect preview.affected(shown, moves, effect).map(it => Int(it.id))
      == effects.filter(it => it.1 == effect).map(it => it.0)
  }
}

fn expect_register(client: TestClient, model: Model) {
  by_name = model.libraries.keys().map(id => library_of(model, id)).sorted_by(it => Text(it.name))
  expect client.send(Server.libraries.list()) == by_name
  expect client.send(Server.bugs.list())
    == model.bugs.keys().reversed().map(id => bug_of(model, id))

  (ids, shown) = (model.workarounds.keys().reversed(), client.send(Server.workarounds.list()))
  expect shown.map(it => it.revision) == ids.map(id => revision_of(model, id))
  for position, id in ids {
    (workaround, plain) = (shown[position], model.workaround(id))
    expect workaround.standing() == model.standing(id)
    expect workaround.bugs == plain.bugs.map(bug => bug_of(model, bug))
    expect workaround.author == plain.author.name
    expect workaround.removal?.remover == plain.remover.map(it => Text(it.name))
  }

  expect client.send(Server.workarounds.count_needed_again())
    == ids.count(id => model.standing(id) is :needed_again)
}

// W-1 is removed, W-2 is ready, and W-3 needs a version of vite. Bug 4 and pg can be deleted.
const opening: List<(Person, Action)> = [
  (:max, :add_library(:react, 2)),
  (:ann, :add_bug(:react, 1)),
  (:ann, :add_bug(:react, 2)),
  (:bo, :add_bug(:vite, 1)),
  (:bo, :add_bug(:vite, none)),
  (:bo, :add_library(:pg, none)),
  (:ann, :add_workaround([1])),
  (:ann, :add_workaround([1, 2])),
  (:bo, :add_workaround([2, 3])),
  (:bo, :take_out(1)),
]

test "the server agrees with the model, and each preview with what then happens" (steps: Steps)
    with scenarios {
  set_time_limit(3m)
  play(() => {
    clients = [invited("max", :maintainer).0, invited("ann").0, invited("bo").0]
    var model = Model {}
    for (who, action) in opening { take_step(edit model, clients, who, action) }
    for step in steps {
      take_step(edit model, clients, step.who, action_for(model, step.choice) else continue)
    }
  })
}
