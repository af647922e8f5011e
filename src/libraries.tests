import tasks
import server/scenarios { TestClient, anonymous }
import ../share/helpers { version }
import ../share/register { BugDetails }
import ./bugs
import ./helpers/accounts { developer, invited, maintainer }
import ./helpers/records { library_named, move_to, set_version }
import ./history
import ./main { play }
import ./people

with scenarios

fn versions(client: TestClient) -> List<Text> {
  client.send(Server.libraries.list()).map(it => "{it.name} {it.in_use else version("0")}")
}

test "a visitor can't see or add libraries" {
  play(() => {
    expect anonymous().send(Server.libraries.list()) fails e and e.kind is :signed_out
    expect anonymous().send(Server.libraries.add("react", none)) fails e and e.kind is :signed_out
  })
}

test "a developer can't set a version, or rename or delete a library" {
  play(() => {
    ann = developer("ann")
    id = ann.send(Server.libraries.add("react", none))
    expect ann.send(Server.libraries.add("vite", version("5"))) fails e and e.kind is :forbidden
    expect set_version(ann, "react", "19") fails e and e.kind is :forbidden
    expect ann.send(Server.libraries.rename(id, Edit.of("react", "vue"))) fails e
      and e.kind is :forbidden
    expect ann.send(Server.libraries.delete(Seen.of(library_named(ann, "react")))) fails e
      and e.message == "Only a maintainer can change a library or its version."
  })
}

test "a maintainer renames a library, but not to another's name, and deletes it" {
  play(() => {
    max = maintainer()
    id = max.send(Server.libraries.add("raect", version("18.2")))
    _ = max.send(Server.libraries.add("vite", version("5.1")))
    expect max.send(Server.libraries.rename(id, Edit.of("raect", "Vite"))) fails e
      and e.field == "name"
    _ = max.send(Server.libraries.rename(id, Edit.of("raect", "react")))
    _ = max.send(Server.libraries.rename(id, Edit.of("react", "React")))
    expect versions(max) == ["React 18.2", "vite 5.1"]
    max.send(Server.libraries.delete(Seen.of(library_named(max, "React"))))
    expect versions(max) == ["vite 5.1"]
  })
}

test "if one library has changed since the maintainer looked, none of their moves is recorded" {
  play(() => {
    max = maintainer()
    for name in ["react", "vite"] { _ = max.send(Server.libraries.add(name, version("1"))) }
    moves: List<Move> = [move_to(max, "react", "2"), move_to(max, "vite", "2")]
    set_version(max, "vite", "3")
    expect max.send(Server.libraries.set_versions(moves)) fails e
      and e.message.starts_with("Someone has just changed vite")
    expect versions(max) == ["react 1", "vite 3"]
  })
}

test "one change can't give a library two versions" {
  play(() => {
    max = maintainer()
    _ = max.send(Server.libraries.add("react", version("1")))
    moves: List<Move> = [move_to(max, "react", "1"), move_to(max, "react", "2")]
    expect max.send(Server.libraries.set_versions(moves)) fails e and e.kind is :invalid
  })
}

test "of several moves from the same version at once, one is recorded" {
  play(() => {
    simulate(only: [], () => {
      max = maintainer()
      _ = max.send(Server.libraries.add("react", version("1")))
      moves = ["2", "3", "4"].map(to => move_to(max, "react", to))
      replies = tasks.map_index(3, i => max.post_call(Server.libraries.set_versions([moves[i]])))
      expect replies.count(reply => reply.status() == 200) == 1
      winner = replies.find_where(reply => reply.status() == 200) else never
      expect library_named(max, "react").in_use == moves[winner].to
    })
  })
}

test "of several people who list one new library at once, each gets the same one" {
  play(() => {
    (max, ann) = (maintainer(), developer("ann"))
    simulate(only: [], () => {
      statuses = tasks.map_index(3, i => match i {
        0 => ann.post_call(Server.bugs.add(BugDetails {
          library: "React\u{200b}",
          title: "Flicker",
        })).status()
        1 => max.post_call(Server.bugs.add(BugDetails { library: "react ", title: "Leak" }))
          .status()
        else => max.post_call(Server.libraries.add("react", none)).status()
      })

      expect statuses[0] == 200 and statuses[1] == 200 and statuses[2] is 200 | 400
      expect max.send(Server.libraries.list()).size == 1
    })
  })
}

test "versions and their history are saved together and once, even if the server or its disk fails" {
  play(() => {
    max = maintainer()
    for name in ["react", "vite"] { _ = max.send(Server.libraries.add(name, version("1"))) }
    upgrading =
      Server.libraries.set_versions([move_to(max, "react", "2"), move_to(max, "vite", "3")])
    same_call = max.with_header("idempotency-key", "upgrade")
    _ = simulate(() => same_call.post_call(upgrading))
    same_call.send(upgrading)
    expect versions(max) == ["react 2", "vite 3"]
    expect max.send(Server.history.page(none)).entries.size == 3
  })
}

test "a maintainer who has been demoted can't record versions from the screen they left open" {
  play(() => {
    (max, (ann, ann_id)) = (maintainer(), invited("ann", :maintainer))
    _ = ann.send(Server.libraries.add("react", version("1")))
    upgrading = Server.libraries.set_versions([move_to(ann, "react", "2")])
    max.send(Server.people.set_role(ann_id, :developer))
    expect ann.send(upgrading) fails e and e.kind is :forbidden
  })
}
