// Proves that a preview shows just what recording its versions would do. Nothing calls this code.
import server/backend { Tx, User }
import ../share/preview
import ../share/register { Move }
import ./libraries
import ./state { State }
import ./workarounds

// Does what the planner does, by the same query and mutation, and then looks again. set_versions
// has its own claim about when it's refused.
pub fn preview_comes_true(user: User, edit db: State, edit tx: Tx, moves: List<Move>) -> Bool {
  claim if succeeds { result }

  before = copy db
  shown = workarounds.list(user, db)
  libraries.set_versions(user, edit db, edit tx, moves)
  recorded = workarounds.list(user, db)

  prove every was in shown {
    every now in recorded { was.id != now.id or now == preview.moved(was, moves) }
  } by {
    state.is_shown_as_previewed(before, db, moves, was, now)
  }

  recorded.size == shown.size and shown.all(it => recorded.has(preview.moved(it, moves)))
}
