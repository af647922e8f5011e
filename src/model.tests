// Plays generated steps against the real server and against a plain model of the brief, which
// shares no code with it, and compares them after each step.
import server/scenarios { TestClient }
import ../share/preview
import ../share/register { BugId }
import ../share/workaround { Standing, WorkaroundId }
import ./account { developer, maintainer }
import ./bugs { add_bug, note_fix }
import ./libraries { move_to }
import ./main { play }
import ./workarounds { add_workaround, as_seen, remove }

// Oldest first, so the model compares positions. As text, they would sort in another order.
const versions: List<Text> = ["1.9", "1.10-rc.1", "1.10", "1.10.2", "10.0"]
const library_names: List<Text> = ["react", "vite"]

// Bugs 0 and 1 are in react, and bug 2 is in vite.
const library_of: List<Size> = [0, 0, 1]
const bugs_of: List<List<Size>> = [[0], [0, 1], [1, 2]]

type VersionIndex = Int where 0 <= it <= 4
type LibraryIndex = Int where 0 <= it <= 1
type RowIndex = Int where 0 <= it <= 2

type Step =
  | use_version(library: LibraryIndex, version: VersionIndex)
  | note(bug: RowIndex, fix: VersionIndex?)
  | take_out(RowIndex)
  | put_back(RowIndex)

type Steps = List<Step> where it.size <= 30

type Model {
  in_use: List<Int?> = [some(2), none],
  fixes: List<Int?> = [some(0), some(2), some(1)],
  is_removed: List<Bool> = [false, false, false],
}

fn Model.standing(self, workaround: Size) -> Standing {
  var can_go = true, has_every_fix = true
  for bug in bugs_of[workaround] {
    if @fixes[bug] is none { has_every_fix = false }
    if (@in_use[library_of[bug]] else -1) < (@fixes[bug] else 99) { can_go = false }
  }

  match (@is_removed[workaround], can_go) {
    (true, true) => :removed
    (true, false) => :needed_again
    (false, true) => :ready
    (false, false) => if has_every_fix { :awaits_upgrade } else { :awaits_fix }
  }
}

fn set_up(max: TestClient, model: Model) {
  for bug, library in library_of {
    _ = add_bug(max, library_names[library], "Bug {bug}", versions[model.fixes[bug] else never])
  }

  for causes in bugs_of {
    _ = add_workaround(max, "Shim", causes.map(bug => BugId(bug + 1)))
  }

  max.send(Server.libraries.set_versions([move_to(max, "react", versions[2])]))
}

fn take_step(edit model: Model, step: Step, ann: TestClient, max: TestClient) {
  match step {
    :use_version(library, version) => {
      moves = [move_to(max, library_names[library], versions[version])]
      previewed = max.send(Server.workarounds.list()).map(it => preview.moved(it, moves))
      max.send(Server.libraries.set_versions(moves))
      expect max.send(Server.workarounds.list()) == previewed
      model.in_use[library] = version
    }
    :note(bug, fix) => {
      note_fix(ann, "Bug {bug}", fix.map(index => copy versions[index]) else "")
      model.fixes[bug] = fix.map(index => Int(index))
    }
    :take_out(workaround) => {
      is_allowed = model.standing(workaround) is :ready
      expect (remove(ann, WorkaroundId(workaround + 1)) fails _) != is_allowed
      if is_allowed { model.is_removed[workaround] = true }
    }
    :put_back(workaround) => {
      call = Server.workarounds.put_back(as_seen(ann, WorkaroundId(workaround + 1)))
      expect (ann.send(call) fails _) != model.is_removed[workaround]
      model.is_removed[workaround] = false
    }
  }
}

test "the server agrees with the model, and each preview with what then happens" (steps: Steps)
    with scenarios {
  set_time_limit(3m)
  play(() => {
    (ann, max) = (developer("ann"), maintainer())
    var model = Model {}
    set_up(max, model)
    for step in steps {
      take_step(edit model, step, ann, max)
      expected = [2, 1, 0].map(workaround => model.standing(workaround))
      expect ann.send(Server.workarounds.list()).map(it => it.standing()) == expected
      expect ann.send(Server.workarounds.count_needed_again())
        == expected.count(it => it is :needed_again)
    }
  })
}
