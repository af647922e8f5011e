// A plain model of SPEC.md and NOTES.md, for model.tests. It shares no logic with the server, so
// keep it that way: it only borrows the names of the standings and the effects.
import ../share/preview { Effect }
import ../share/workaround { Standing }

// Max is the maintainer.
pub type Person = max | ann | bo
pub type Name = react | vite | pg | vue

// A version is a position in this list, oldest first. As text, they would sort in another order.
pub const versions: List<Text> = ["1.9", "1.10-rc.1", "1.10", "1.10.2", "10.0"]
pub type Rank = Int where 0 <= it <= 4

pub data PlainLibrary { name: Name, in_use: Rank? = none }
pub data PlainBug { library: Int, fixes: List<PlainFix> }
pub data PlainFix { start: Rank, end: Rank? = none }

// An end of 1.10 shuts out 1.10-rc.1.
fn PlainFix.covers(self, rank: Int) -> Bool {
  end = @end else return @start <= rank
  @start <= rank < end and not versions[rank].starts_with("{versions[end]}-")
}

const ranks: List<Int> = [0, 1, 2, 3, 4]

fn may_be_saved(fixes: [PlainFix]) -> Bool {
  fixes.all(fix => fix.covers(fix.start))
    and ranks.all(rank => fixes.count(fix => fix.covers(rank)) <= 1)
}

pub data PlainWorkaround {
  bugs: List<Int>,
  author: Person,
  remover: Person? = none,
  revision: Int = 1,
}

// Each Int is the number of a row that the person's screen shows, and each Name is typed.
pub type Action =
  | use_versions(List<(Int, Rank)>)
  | add_library(Name, Rank?)
  | rename_library(Int, Name)
  | delete_library(Int)
  | add_bug(Name, List<PlainFix>)
  | edit_bug(Int, Name, List<PlainFix>)
  | add_bug_to(library: Int)
  | move_bug_to(bug: Int, library: Int)
  | delete_bug(Int)
  | merge_bug(duplicate: Int, kept: Int)
  | add_workaround(List<Int>)
  | set_bugs(Int, List<Int>)
  | delete_workaround(Int)
  | take_out(Int)
  | put_back(Int)

pub data Model {
  libraries: Map<Int, PlainLibrary> = Map(),
  bugs: Map<Int, PlainBug> = Map(),
  workarounds: Map<Int, PlainWorkaround> = Map(),
  merges: List<(Int, Int)> = [],  // each duplicate and the bug that was kept, oldest first
  libraries_made: Int = 0,
  bugs_made: Int = 0,
  workarounds_made: Int = 0,
}

pub fn Model.library(self, id: Int) -> PlainLibrary { @libraries.get(id) else never }
pub fn Model.bug(self, id: Int) -> PlainBug { @bugs.get(id) else never }
pub fn Model.workaround(self, id: Int) -> PlainWorkaround { @workarounds.get(id) else never }

pub fn Model.standing(self, id: Int) -> Standing {
  bugs = @workaround(id).bugs.map(it => @bug(it))
  var can_go = true, could_go = true
  for library in bugs.map(it => it.library) {
    ours = @library(library).in_use.map(it => Int(it)) else -1
    own = bugs.filter(it => it.library == library)
    good = ranks.filter(rank => own.all(bug => bug.fixes.any(fix => fix.covers(rank))))
    if not good.has(ours) { can_go = false }
    if not good.any(rank => rank >= ours) { could_go = false }
  }

  match (@workaround(id).remover is not none, can_go) {
    (true, true) => :removed
    (true, false) => :needed_again
    (false, true) => :ready
    (false, false) => if could_go { :awaits_upgrade } else { :awaits_fix }
  }
}

// What a merge, or a change of versions or of a bug, has done to the workarounds since `earlier`,
// newest first.
pub fn Model.effects_since(self, earlier: Model) -> List<(Int, Effect)> {
  var effects = List<(Int, Effect)>()
  for id in @workarounds.keys().reversed() {
    (was, now) = (earlier.standing(id), @standing(id))
    if was == now { continue }
    if now is :needed_again { effects.push((id, :raises)) }
    if now is :removed { effects.push((id, :settles)) }
    if now is :ready { effects.push((id, :frees)) }
    if was is :ready { effects.push((id, :blocks)) }
  }

  effects
}

// Returns false, and changes nothing, if the action is refused. `screen` is the register as the
// person last saw it.
pub fn Model.play(edit self, who: Person, screen: Model, action: Action) -> Bool {
  if not @is_as_seen(screen, action) or not @allows(who, action) { return false }

  match action {
    :use_versions(moves) => for (id, to) in moves {
      @libraries[id] = PlainLibrary { ..@library(id), in_use: to }
    }
    :add_library(name, in_use) => { _ = @add_library(PlainLibrary { name, in_use }) }
    :rename_library(id, name) => @libraries[id] = PlainLibrary { ..@library(id), name }
    :delete_library(id) => @libraries.retain((other, _) => other != id)
    :add_bug(name, fixes) => {
      library = @find_or_add(name)
      @bugs_made += 1
      @bugs[@bugs_made] = PlainBug { library, fixes: fixes.sorted_by(it => it.start) }
    }
    :edit_bug(id, name, fixes) => {
      library = @find_or_add(name)
      @bugs[id] = PlainBug { library, fixes: fixes.sorted_by(it => it.start) }
    }
    :add_bug_to(library) => {
      @bugs_made += 1
      @bugs[@bugs_made] = PlainBug { library, fixes: [] }
    }
    :move_bug_to(id, library) => @bugs[id] = PlainBug { ..@bug(id), library }
    :delete_bug(id) => @bugs.retain((other, _) => other != id)
    :merge_bug(duplicate, kept) => {
      for id in @workarounds.keys() {
        bugs = moved(@workaround(id).bugs, duplicate, kept)
        @revise(id, PlainWorkaround { ..@workaround(id), bugs })
      }

      @bugs.retain((other, _) => other != duplicate)
      @merges.push((duplicate, kept))
    }
    :add_workaround(bugs) => {
      @workarounds_made += 1
      @workarounds[@workarounds_made] = PlainWorkaround {
        bugs: @caught_up(screen, bugs),
        author: who,
      }
    }
    :set_bugs(id, bugs) =>
      @revise(id, PlainWorkaround { ..@workaround(id), bugs: @caught_up(screen, bugs) })
    :delete_workaround(id) => @workarounds.retain((other, _) => other != id)
    :take_out(id) => @revise(id, PlainWorkaround { ..@workaround(id), remover: who })
    :put_back(id) => @revise(id, PlainWorkaround { ..@workaround(id), remover: none })
  }

  true
}

fn moved(take bugs: List<Int>, duplicate: Int, kept: Int) -> List<Int> {
  place = bugs.find(duplicate) else return bugs
  if bugs.has(kept) { _ = bugs.remove(place) } else { bugs[place] = kept }
  bugs
}

// The bugs that were chosen on `screen`, after the merges that it has missed.
fn Model.caught_up(self, screen: Model, chosen: [Int]) -> List<Int> {
  var bugs: List<Int> = chosen
  for (duplicate, kept) in @merges[screen.merges.size..] { bugs = moved(bugs, duplicate, kept) }
  bugs
}

// Whether the rows that the action names are still there, and what it would overwrite or decide on
// hasn't changed. Nothing else on an old screen matters.
fn Model.is_as_seen(self, screen: Model, action: Action) -> Bool {
  match action {
    :use_versions(moves) => moves.all(((id, _)) => @libraries.get(id) == screen.library(id))
    :add_library(_, _) | :add_bug(_, _) => true
    :rename_library(id, _) => @libraries.get(id)?.name == screen.library(id).name
    :delete_library(id) => @libraries.get(id) == screen.library(id)
    :edit_bug(id, _, _) => @bugs.has(id) and @bug_form(id) == screen.bug_form(id)
    :add_bug_to(library) => @libraries.has(library)
    :move_bug_to(id, library) =>
      @libraries.has(library) and @bugs.has(id) and @bug_form(id) == screen.bug_form(id)
    :delete_bug(id) => {
      seen = screen.bug(id)
      @bugs.get(id) == seen and @library(seen.library) == screen.library(seen.library)
    }
    :merge_bug(duplicate, kept) => [duplicate, kept].all(id => @bugs.get(id) == screen.bug(id))
    :add_workaround(bugs) => @caught_up(screen, bugs).all(bug => @bugs.has(bug))
    :set_bugs(id, bugs) => @workarounds.get(id)?.bugs == screen.workaround(id).bugs
      and @caught_up(screen, bugs).all(bug => @bugs.has(bug))
    :delete_workaround(id) | :take_out(id) | :put_back(id) =>
      @workarounds.get(id)?.revision == screen.workaround(id).revision
  }
}

// What the form for editing a bug starts with.
fn Model.bug_form(self, id: Int) -> (Name, List<PlainFix>) {
  (@library(@bug(id).library).name, @bug(id).fixes)
}

fn Model.allows(self, who: Person, action: Action) -> Bool {
  match action {
    :use_versions(moves) => who is :max and has_no_repeats(moves.map(it => it.0))
    :add_library(name, in_use) => (who is :max or in_use is none) and @named(name) is none
    :rename_library(id, name) => who is :max and (@named(name) else id) == id
    :delete_library(id) => who is :max and not @bugs.any((_, bug) => bug.library == id)
    :add_bug(_, fixes) | :edit_bug(_, _, fixes) => may_be_saved(fixes)
    :add_bug_to(_) | :move_bug_to(_, _) => true
    :delete_bug(id) => not @workarounds.any((_, workaround) => workaround.bugs.has(id))
    :merge_bug(duplicate, kept) => duplicate != kept
      and @bug(duplicate).library == @bug(kept).library
      and not @workarounds.any((_, it) => it.remover is not none and it.bugs.has(duplicate))
    :add_workaround(bugs) => has_no_repeats(bugs)
    :set_bugs(id, bugs) => @workaround(id).remover is none and has_no_repeats(bugs)
    :delete_workaround(id) =>
      @workaround(id).remover is none and (who is :max or who == @workaround(id).author)
    :take_out(id) => @standing(id) is :ready
    :put_back(id) => @workaround(id).remover is not none
  }
}

fn has_no_repeats(ids: [Int]) -> Bool { ids.all(id => ids.count(other => other == id) == 1) }

fn Model.named(self, name: Name) -> Int? {
  for id, library in @libraries {
    if library.name == name { return id }
  }

  none
}

fn Model.find_or_add(edit self, name: Name) -> Int {
  @named(name) else @add_library(PlainLibrary { name })
}

fn Model.add_library(edit self, library: PlainLibrary) -> Int {
  @libraries_made += 1
  @libraries[@libraries_made] = library
  @libraries_made
}

fn Model.revise(edit self, id: Int, workaround: PlainWorkaround) {
  if workaround == @workaround(id) { return }
  @workarounds[id] = PlainWorkaround { ..workaround, revision: workaround.revision + 1 }
}
