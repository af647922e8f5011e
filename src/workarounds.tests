import server/scenarios { TestClient, kill, start }
import ../share/register { Title }
import ../share/workaround { Standing }
import ./account { developer, maintainer }
import ./bugs { add_bug, bug_titled, note_fix }
import ./libraries { set_version }
import ./main { play }

with scenarios

pub fn add_workaround(client: TestClient, title: Title, bug_ids: List<BugId>) -> WorkaroundId {
  client.send(Server.workarounds.add(Details { title, location: "src/app.ts", bug_ids }))
}

pub fn standing_of(client: TestClient, id: WorkaroundId) -> Standing {
  client.send(Server.workarounds.get(id)).workaround.standing()
}

// What a screen that's opened now would send with a decision.
pub fn as_seen(client: TestClient, id: WorkaroundId) -> Seen<Revision> {
  Seen.of(client.send(Server.workarounds.get(id)).workaround.revision)
}

pub fn set_bugs(client: TestClient, id: WorkaroundId, bug_ids: List<BugId>) {
  saved = client.send(Server.workarounds.get(id)).details
  _ = client.send(Server.workarounds.update(id, Edit.of(saved, Details { ..saved, bug_ids })))
}

test "a workaround is ready only when every one of its bugs is fixed in the version in use" {
  play(() => {
    (ann, max) = (developer("ann"), maintainer())
    id = add_workaround(ann, "Shim", [
      add_bug(ann, "react", "Flicker", "18.10"),
      add_bug(ann, "vite", "Leak", ""),
    ])
    set_version(max, "react", "18.10")
    set_version(max, "vite", "5.9")
    expect standing_of(ann, id) is :awaits_fix
    note_fix(ann, "Leak", "5.10")
    expect standing_of(ann, id) is :awaits_upgrade
    set_version(max, "vite", "5.10")
    expect standing_of(ann, id) is :ready
    set_version(max, "react", "18.9")
    expect standing_of(ann, id) is :awaits_upgrade
  })
}

test "a workaround's bugs have to exist, and can't be deleted while it has them" {
  play(() => {
    ann = developer("ann")
    (flicker, leak) = (add_bug(ann, "react", "Flicker", ""), add_bug(ann, "react", "Leak", ""))
    expect add_workaround(ann, "Shim", [flicker, flicker]) fails e and e.kind is :invalid
    id = add_workaround(ann, "Shim", [leak, flicker])

    deleting = Server.bugs.delete(Seen.of(bug_titled(ann, "Flicker")))
    expect ann.send(deleting) fails e and e.message.contains("behind a workaround")
    set_bugs(ann, id, [leak])
    ann.send(deleting)
    expect set_bugs(ann, id, [leak, flicker]) fails e and e.message.contains("just been deleted")
    expect add_workaround(ann, "Patch", [flicker]) fails e
      and e.message.contains("just been deleted")
  })
}

test "anyone can edit a workaround, but only its author or a maintainer can delete it" {
  play(() => {
    (ann, bo) = (developer("ann"), developer("bo"))
    (flicker, leak) = (add_bug(ann, "react", "Flicker", ""), add_bug(ann, "react", "Leak", ""))
    for deleter in [copy ann, maintainer()] {
      id = add_workaround(ann, "Shim", [flicker])
      before_edit = as_seen(ann, id)
      set_bugs(bo, id, [leak])
      expect not bo.send(Server.workarounds.get(id)).may_delete
      expect bo.send(Server.workarounds.delete(as_seen(bo, id))) fails e and e.kind is :forbidden

      expect deleter.send(Server.workarounds.get(id)).may_delete
      expect deleter.send(Server.workarounds.delete(before_edit)) fails e
        and e.code == "changed_elsewhere"
      deleter.send(Server.workarounds.delete(as_seen(deleter, id)))
      expect ann.send(Server.workarounds.get(id)) fails e and e.kind is :not_found
    }
  })
}

test "a workaround is recorded once, even if it's sent again after the server is killed" {
  play(() => {
    ann = developer("ann")
    flicker = add_bug(ann, "react", "Flicker", "")
    same_call = ann.with_header("idempotency-key", "k1")
    id = add_workaround(same_call, "Shim", [flicker])
    kill()
    start([])
    expect add_workaround(same_call, "Shim", [flicker]) == id
    expect ann.send(Server.workarounds.list()).map(it => (it.title, it.author)) == [("Shim", "ann")]
  })
}
