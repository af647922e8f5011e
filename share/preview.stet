// What a change of versions would do to the workarounds. Nothing here saves anything.
import ./register { Bug, Library, Move }
import ./version { Version }
import ./workaround { Workaround }

// What a change does to one workaround. The worst news comes first.
pub type Effect = raises | blocks | frees | settles

pub table effect(is_removed: Bool, was_needed: Bool, is_needed: Bool) -> Effect? {
  true  | false | true  => :raises
  false | false | true  => :blocks
  false | true  | false => :frees
  true  | true  | false => :settles
  _     | _     | _     => none
}

fn moved_bug(bug: Bug, moves: [Move]) -> Bug {
  // It gets the version that its library moves to, and nothing else about it changes.
  spec in_use = result.library.in_use
  claim identical(result, Bug { ..bug, library: Library { ..bug.library, in_use } })
  claim if moves_library_of(bug, moves) {
    any move in moves {
      move.library.id == bug.library.id and identical(in_use, some(move.to))
    }
  } else {
    identical(result, bug)
  }

  move = moves.first_where(it => it.library.id == bug.library.id) else return bug
  Bug { ..bug, library: Library { ..bug.library, in_use: move.to } }
}

spec fn moves_library_of(bug: Bug, moves: [Move]) -> Bool {
  any move in moves { move.library.id == bug.library.id }
}

// The workaround as it would be once the moves were recorded.
pub fn moved(workaround: Workaround, moves: [Move]) -> Workaround {
  Workaround { ..workaround, bugs: workaround.bugs.map(bug => moved_bug(bug, moves)) }
}

pub fn effect_of(moves: [Move], workaround: Workaround) -> Effect? {
  spec is_removed = workaround.removal is not none
  spec fixed_now = every bug in workaround.bugs { bug.is_fixed() }
  spec fixed_then = every bug in workaround.bugs { moved_bug(bug, moves).is_fixed() }
  claim (result == some(:raises)) == (is_removed and fixed_now and not fixed_then)
  claim (result == some(:blocks)) == (not is_removed and fixed_now and not fixed_then)
  claim (result == some(:frees)) == (not is_removed and not fixed_now and fixed_then)
  claim (result == some(:settles)) == (is_removed and not fixed_now and fixed_then)

  // Nobody moves a library out of the fixes that a removal relied on without being warned.
  claim if workaround.standing() is :removed
      and (any bug in workaround.bugs { loses_fix(bug, moves) }) {
    result == some(:raises)
  }

  // Nobody is told to remove a workaround that has a bug with no fix, whatever they upgrade to.
  claim if result == some(:frees) {
    every bug in workaround.bugs { not bug.fixes.is_empty() }
  }

  will_be_needed = workaround.bugs.any(bug => not moved_bug(bug, moves).is_fixed())
  effect(workaround.removal is not none, workaround.is_needed(), will_be_needed)
}

// The server refuses two moves of one library, but this doesn't rely on that.
spec fn loses_fix(bug: Bug, moves: [Move]) -> Bool {
  moves_library_of(bug, moves) and every move in moves {
    move.library.id != bug.library.id or every fix in bug.fixes {
      move.to.is_before(fix.version) or (fix.end is some(end) and not move.to.is_short_of(end))
    }
  }
}

// The workarounds on which the moves would have this effect, as they would be afterward.
pub fn affected(workarounds: [Workaround], moves: [Move], wanted: Effect) -> List<Workaround> {
  claim result.size == workarounds.count(it => effect_of(moves, it) == wanted)
  claim every it in workarounds {
    if effect_of(moves, it) == wanted { result.has(moved(it, moves)) }
  }

  claim every shown in result {
    any it in workarounds {
      effect_of(moves, it) == wanted and identical(shown, moved(it, moves))
    }
  }

  workarounds.filter(it => effect_of(moves, it) == wanted).map(it => moved(it, moves))
}

// Those that have a bug in a moved library, and are needed both before and afterward.
pub fn still_needed(workarounds: [Workaround], moves: [Move]) -> List<Workaround> {
  workarounds
    .filter(it => moves.any(move => it.depends_on(move.library.id)) and it.is_needed())
    .map(it => moved(it, moves))
    .filter(it => it.is_needed())
}

// ## Upgrades to suggest

// Every version of the library at which a fix starts, once each and oldest first.
pub fn fix_versions(library: Library, bugs: [Bug]) -> List<Version> {
  var versions = List<Version>()
  for bug in bugs {
    if bug.library.id != library.id { continue }
    for fix in bug.fixes {
      if not versions.any(it => it.is_same_as(fix.version)) { versions.push(fix.version) }
    }
  }

  versions.sort_with((a, b) => a.is_before(b))
  versions
}

// An upgrade of one library, with how many workarounds it would free by itself, and how many
// removed or ready ones it would bring back.
pub data Upgrade { move: Move, freed: Size, brought_back: Size }

// No workaround that's removed or ready would be needed after it.
spec fn brings_none_back(move: Move, workarounds: [Workaround]) -> Bool {
  every it in workarounds { it.is_needed() or not moved(it, [move]).is_needed() }
}

fn Upgrade.new(take move: Move, workarounds: [Workaround]) -> Upgrade {
  claim if result.brought_back == 0 { brings_none_back(result.move, workarounds) }

  moves = [copy move]
  effects = workarounds.map(it => effect_of(moves, it))
  Upgrade {
    move,
    freed: effects.count(it => it is some(:frees)),
    brought_back: effects.count(it => it is some(:raises | :blocks)),
  }
}

// An upgrade to each fix that's later than ours, nearest first. There are none for a library whose
// version isn't recorded, since the team may be past them all.
pub fn upgrades(library: Library, bugs: [Bug], workarounds: [Workaround]) -> List<Upgrade> {
  claim every it in result {
    it.brought_back > 0 or brings_none_back(it.move, workarounds)
  }

  in_use = library.in_use else return []
  own = workarounds.filter(it => it.depends_on(library.id))
  fix_versions(library, bugs)
    .filter(fix => in_use.is_before(fix))
    .map(to => Upgrade(Move { library: copy library, to }, own))
}

// Of the upgrades that bring none back, the smallest that frees as many as any, if any frees some.
pub fn best_upgrade(library: Library, bugs: [Bug], workarounds: [Workaround]) -> Upgrade? {
  claim if result is some(best) { brings_none_back(best.move, workarounds) }

  choices = upgrades(library, bugs, workarounds).filter(it => it.brought_back == 0)
  most = try choices.map(it => it.freed).max()
  if most == 0 { none } else { choices.first_where(it => it.freed == most) }
}

// The smallest upgrades that would fix all of a workaround's bugs at once. There are none if no
// upgrades could, or if a bug is in a library whose version isn't recorded.
pub fn upgrades_to_free(workaround: Workaround) -> List<Move> {
  var moves = List<Move>()
  for library in workaround.libraries() {
    in_use = library.in_use else return []
    to = workaround.first_good_version(library) else return []
    if in_use.is_before(to) { moves.push(Move { library: copy library, to }) }
  }

  moves
}
