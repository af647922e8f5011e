import tasks
import server/scenarios { TestClient, kill, start }
import ../share/helpers { version }
import ../share/register { LibraryName }
import ./bugs
import ./helpers/accounts { developer, maintainer }
import ./helpers/records {
  add_bug, add_workaround, as_seen, move_bug, move_to, note_fix, remove, seen_bug, set_bugs,
  set_version, standing_of,
}
import ./history
import ./libraries
import ./main { play }

with scenarios

// The team uses react 18.10, which is the first version to fix this workaround's only bug.
fn add_ready_workaround(author: TestClient) -> WorkaroundId {
  id = add_workaround(author, "Shim", [add_bug(author, "react", "Flicker", "18.10")])
  set_version(maintainer(), "react", "18.10")
  id
}

test "a workaround is ready only when every one of its bugs is fixed in the version in use" {
  play(() => {
    (ann, max) = (developer("ann"), maintainer())
    id = add_workaround(ann, "Shim", [
      add_bug(ann, "react", "Flicker", "18.10"),
      add_bug(ann, "vite", "Leak", ""),
    ])
    set_version(max, "react", "18.10")
    set_version(max, "vite", "5.9")
    expect standing_of(ann, id) is :awaits_fix
    note_fix(ann, "Leak", "5.10")
    expect standing_of(ann, id) is :awaits_upgrade
    set_version(max, "vite", "5.10")
    expect standing_of(ann, id) is :ready
    set_version(max, "react", "18.9")
    expect standing_of(ann, id) is :awaits_upgrade
  })
}

test "a workaround's bugs have to exist, and can't be deleted while it has them" {
  play(() => {
    ann = developer("ann")
    (flicker, leak) = (add_bug(ann, "react", "Flicker", ""), add_bug(ann, "react", "Leak", ""))
    expect add_workaround(ann, "Shim", [flicker, flicker]) fails e and e.kind is :invalid
    id = add_workaround(ann, "Shim", [leak, flicker])

    deleting = Server.bugs.delete(seen_bug(ann, "Flicker"))
    expect ann.send(deleting) fails e and e.message.contains("behind a workaround")
    set_bugs(ann, id, [leak])
    ann.send(deleting)
    expect set_bugs(ann, id, [leak, flicker]) fails e and e.message.contains("just been deleted")
    expect add_workaround(ann, "Patch", [flicker]) fails e
      and e.message.contains("just been deleted")
  })
}

// With no bugs, it would be ready at once. The page won't send this, so the request is hand-made.
test "the server refuses a workaround that has no bugs, or more than 50" {
  play(() => {
    ann = developer("ann")
    ids = List.filled_by(51, number => "{Int(add_bug(ann, "react", "Bug {number}", ""))}")
    for (count, status) in [(0, 400), (1, 200), (50, 200), (51, 400)] {
      body = `{"details":{"title":"Shim","location":"app.ts","bug_ids":[IDS]}}`
      reply = ann.post("/_calls/workarounds/add", body.replace("IDS", ids[..count].join(",")))
      expect reply.status() == status
    }

    expect ann.send(Server.workarounds.list()).map(it => it.bugs.size) == [50, 1]
  })
}

test "anyone can edit a workaround, but only its author or a maintainer can delete it" {
  play(() => {
    (ann, bo) = (developer("ann"), developer("bo"))
    (flicker, leak) = (add_bug(ann, "react", "Flicker", ""), add_bug(ann, "react", "Leak", ""))
    for deleter in [copy ann, maintainer()] {
      id = add_workaround(ann, "Shim", [flicker])
      before_edit = as_seen(ann, id)
      set_bugs(bo, id, [leak])
      expect not bo.send(Server.workarounds.get(id)).may_delete
      expect bo.send(Server.workarounds.delete(as_seen(bo, id))) fails e and e.kind is :forbidden

      expect deleter.send(Server.workarounds.get(id)).may_delete
      expect deleter.send(Server.workarounds.delete(before_edit)) fails e
        and e.code == "changed_elsewhere"
      deleter.send(Server.workarounds.delete(as_seen(deleter, id)))
      expect ann.send(Server.workarounds.get(id)) fails e and e.kind is :not_found
    }
  })
}

test "a workaround is recorded once, even if it's sent again after the server is killed" {
  play(() => {
    ann = developer("ann")
    flicker = add_bug(ann, "react", "Flicker", "")
    same_call = ann.with_header("idempotency-key", "k1")
    id = add_workaround(same_call, "Shim", [flicker])
    kill()
    start([])
    expect add_workaround(same_call, "Shim", [flicker]) == id
    expect ann.send(Server.workarounds.list()).map(it => (it.title, it.author)) == [("Shim", "ann")]
  })
}

test "a deleted workaround's number isn't used again, even after a restart" {
  play(() => {
    ann = developer("ann")
    flicker = add_bug(ann, "react", "Flicker", "")
    first = add_workaround(ann, "Shim", [flicker])
    from_old_screen = Server.workarounds.delete(as_seen(ann, first))
    ann.send(from_old_screen)
    kill()
    start([])
    expect tag(add_workaround(ann, "Patch", [flicker])) == "W-2"
    expect ann.send(from_old_screen) fails e and e.kind is :not_found
  })
}

// ## Removing

test "a removal from an old screen is checked against the versions in use now" {
  play(() => {
    (ann, max) = (developer("ann"), maintainer())
    id = add_ready_workaround(ann)
    from_old_screen = Server.workarounds.mark_removed(as_seen(ann, id), "#12")
    set_version(max, "react", "18.9")
    expect ann.send(from_old_screen) fails e
      and e.message
        == "W-1 is still needed, so keep its code. “Flicker” is fixed in react 18.10, but we use 18.9."

    set_version(max, "react", "19")
    ann.send(from_old_screen)
    expect standing_of(ann, id) is :removed
  })
}

test "a removal is refused if the fix was taken back, or the workaround has been edited" {
  play(() => {
    (ann, bo) = (developer("ann"), developer("bo"))
    id = add_ready_workaround(ann)
    from_old_screen = Server.workarounds.mark_removed(as_seen(ann, id), "")
    note_fix(bo, "Flicker", "")
    expect ann.send(from_old_screen) fails e
      and e.message.ends_with("“Flicker” has no fix in react yet.")
    set_bugs(bo, id, [add_bug(bo, "vite", "Leak", "1")])
    expect ann.send(from_old_screen) fails e
      and e.message.ends_with("the version in use isn't recorded.")
    set_version(maintainer(), "vite", "1")
    expect ann.send(from_old_screen) fails e and e.code == "changed_elsewhere"
  })
}

test "a downgrade raises a removed workaround again, until it's put back or the upgrade returns" {
  play(() => {
    (ann, max) = (developer("ann"), maintainer())
    id = add_ready_workaround(ann)
    remove(ann, id)
    set_version(max, "react", "18.9")
    kill()
    start([])
    expect standing_of(ann, id) is :needed_again
    set_version(max, "react", "18.10.0")
    expect standing_of(ann, id) is :removed
    note_fix(ann, "Flicker", "18.11")
    expect standing_of(ann, id) is :needed_again
    ann.send(Server.workarounds.put_back(as_seen(ann, id)))
    expect standing_of(ann, id) is :awaits_upgrade
  })
}

test "a bug follows its library's versions, even if the name was pasted with an invisible character" {
  play(() => {
    (ann, max) = (developer("ann"), maintainer())
    _ = max.send(Server.libraries.add("react", version("19")))
    id = add_workaround(ann, "Shim", [add_bug(ann, "react\u{200b}", "Flicker", "19")])
    remove(ann, id)
    set_version(max, "react", "18")
    expect standing_of(ann, id) is :needed_again
  })
}

test "moving a bug to a library that lacks its fix raises a removed workaround" {
  play(() => {
    (ann, max) = (developer("ann"), maintainer())
    id = add_ready_workaround(ann)
    remove(ann, id)
    _ = max.send(Server.libraries.add("preact", version("10.2")))

    // One has an older version, and the other isn't listed, so it has none.
    library: LibraryName = each("preact", "solid")
    move_bug(ann, "Flicker", library)
    expect standing_of(ann, id) is :needed_again
    expect ann.send(Server.workarounds.count_needed_again()) == 1
    latest = copy ann.send(Server.history.of_workaround(id))[0].change
    expect latest.text == "moved the react bug “Flicker” to {library}"
    expect latest.consequences.map(it => (it.id, it.effect)) == [(id, :raises)]

    set_version(max, "react", "19")
    expect standing_of(ann, id) is :needed_again
    set_version(max, library, "18.10")
    expect standing_of(ann, id) is :removed
  })
}

test "a removed workaround's record is locked, and a late Put back can't undo a newer removal" {
  play(() => {
    (ann, max) = (developer("ann"), maintainer())
    id = add_ready_workaround(ann)
    remove(ann, id)
    expect not max.send(Server.workarounds.get(id)).may_delete
    expect max.send(Server.workarounds.delete(as_seen(max, id))) fails e
      and e.message.contains("locked")
    expect set_bugs(ann, id, [add_bug(ann, "react", "Leak", "1")]) fails e
      and e.message.contains("locked")

    late = Server.workarounds.put_back(as_seen(max, id))
    ann.send(Server.workarounds.put_back(as_seen(ann, id)))
    expect max.send(late) fails e and e.message == "W-1 is already back in the code."
    remove(ann, id)
    expect max.send(late) fails e and e.code == "changed_elsewhere"
  })
}

test "when two removals race a downgrade, at most one succeeds, and it's raised again" {
  play(() => {
    simulate(only: [], () => {
      (ann, bo, max) = (developer("ann"), developer("bo"), maintainer())
      id = add_ready_workaround(ann)
      removing = Server.workarounds.mark_removed(as_seen(ann, id), "")
      downgrading = Server.libraries.set_versions([move_to(max, "react", "18.9")])
      racers = [(copy ann, copy removing), (bo, removing), (max, downgrading)]
      saved = tasks.map_index(3, i => racers[i].0.post_call(racers[i].1).status() == 200)
      expect saved[2] and not (saved[0] and saved[1])
      expect standing_of(ann, id)
        == if saved[0] or saved[1] { :needed_again } else { :awaits_upgrade }
    })
  })
}
