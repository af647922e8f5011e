import calls { Edit }
import server/access_test { Customer }
import server/scenarios { Reply, anonymous }
import server/two_worlds
import ../share/helpers { version }
import ../share/workaround { WorkaroundId }
import ./account
import ./bugs
import ./helpers/accounts { developer, invited, maintainer }
import ./helpers/records { add_bug, add_workaround, as_seen, merge, move_to, note_fix, seen_bug }
import ./helpers/team { sample_team }
import ./history
import ./libraries
import ./main { play }
import ./people
import ./workarounds

// This fails if a developer can use what's only for maintainers, or someone who has left can use
// anything. It finds each export by itself. The whole team shares the register.
test "each route is kept to those who may use it" with scenarios {
  set_time_limit(5m)
  access_test.run(play, set_up_users, [
    :shared("/_calls/reset/*"),
    :shared("/_calls/bugs/*"), :shared("/_calls/history/*"), :shared("/_calls/libraries/*"),
    :shared("/_calls/workarounds/*"),
  ])
}

test "a visitor, and someone whose account is disabled, can't read or change the register"
    with scenarios {
  play(() => {
    (max, (leaver, leaver_id)) = (sample_team().max, invited("cy", :maintainer))
    max.send(Server.people.set_disabled(leaver_id, true))
    ready = WorkaroundId(1)
    for stranger in [anonymous(), leaver] {
      replies = [
        stranger.post_call(Server.workarounds.list()),
        stranger.post_call(Server.workarounds.get(ready)),
        stranger.post_call(Server.bugs.list()),
        stranger.post_call(Server.libraries.list()),
        stranger.post_call(Server.history.page(none)),
        stranger.post_call(Server.workarounds.mark_removed(as_seen(max, ready), "")),
        stranger.post_call(Server.libraries.set_versions([move_to(max, "react", "1")])),
      ]

      expect replies.all(reply => reply.status() == 401)
    }
  })
}

// The first test lets a `:shared` route send anything. This one plays a scene twice, changing only
// a secret, and fails if any route then sends an outsider something different.
test "only a maintainer can tell what someone's email address is" with scenarios {
  set_time_limit(5m)
  two_worlds.run(play, worlds => {
    (admin, (bo, _)) = (maintainer(), invited("bo"))
    _ = worlds.secretly_either(
      owner: admin,
      outsiders: [bo, anonymous()],
      () => admin.post_call(Server.people.invite("Ann", "ann@example.com", :developer)),
      () => admin.post_call(Server.people.invite("Ann", "amy@example.com", :developer)),
    )

    // The test can't make up an edit of a bug by itself.
    _ = add_bug(bo, "react", "Flicker", "")
    note_fix(bo, "Flicker", "19")
  })
}

// Her name is on rows and in the history, which are where her address could turn up by mistake.
// Signing in is left to the test above, since here an outsider is handed her password to try.
test "nothing that someone does, or that's refused because of it, gives away their address"
    with scenarios {
  set_time_limit(5m)
  two_worlds.run(
    play,
    worlds => {
      (admin, (bo, _)) = (maintainer(), invited("bo"))
      _ = admin.send(Server.libraries.add("react", version("19")))
      _ = worlds.secretly_either(
        owner: admin,
        outsiders: [copy bo, anonymous()],
        () => work_as_ann("ann"),
        () => work_as_ann("amy"),
      )

      (gone, in_code) = (as_seen(bo, WorkaroundId(1)), as_seen(bo, WorkaroundId(2)))
      (duplicate, kept) = (seen_bug(bo, "Flicker"), seen_bug(bo, "Leak"))
      refusals = [
        bo.post_call(Server.workarounds.mark_removed(gone, "")),
        bo.post_call(Server.workarounds.delete(in_code)),
        bo.post_call(Server.account.rename(Edit.of("bo", "Ann"))),
        bo.post_call(Server.bugs.delete(seen_bug(bo, "Flicker"))),
        bo.post_call(Server.libraries.set_versions([move_to(bo, "react", "17")])),
        bo.post_call(Server.bugs.merge(duplicate, kept)),
      ]

      expect refusals.map(it => it.status()) == [400, 403, 400, 400, 403, 400]
      note_fix(bo, "Flicker", "18.1")
      bo.send(Server.bugs.delete(seen_bug(bo, "Leak")))
      _ = add_bug(bo, "react", "Blinks", "")
      merge(bo, "Blinks", "Flicker")
    },
    except: ["POST /_calls/account/sign_in"],
  )
}

// Ann joins with this address, records two bugs and two workarounds, and removes the first.
fn work_as_ann(login: Str) -> Reply {
  (ann, _) = invited("Ann", login: login)
  (cause, _) = (add_bug(ann, "react", "Flicker", "18"), add_bug(ann, "react", "Leak", ""))
  (first, _) = (add_workaround(ann, "Shim", [cause]), add_workaround(ann, "Patch", [cause]))
  ann.post_call(Server.workarounds.mark_removed(as_seen(ann, first), ""))
}

// This is called for each of two users, on one server. If the test can't make an export work, it
// prints a line to add here, and a release waits for that.
fn set_up_users(name: Str) -> Customer {
  (user, signed_out, admin) = (developer(name), developer("old-{name}"), maintainer())
  expect signed_out.post("/_calls/sign_out", "").status() == 204
  (leaver, leaver_id) = invited("left-{name}", :maintainer)
  Customer {
    people: [user],
    staff: [copy admin],
    staff_only: ["/_calls/people/*"],
    refused: [(signed_out, "/_calls/account/my_name")],
    leavers: [(leaver, admin.new_call(Server.people.set_disabled(leaver_id, true)))],
  }
}
