import calls { Edit }
import tasks
import test_tabs { css }
import server/scenarios { anonymous, becomes_true, checkpoint, start, wait }
import ./account
import ./helpers/accounts { id_of, invited, mailed_code, maintainer, names, signed_in }
import ./helpers/records { add_bug, add_workaround, as_seen }
import ./main { play }
import ./people
import ./reset
import ./workarounds

test "a maintainer invites another, demotes them, and disables them" with scenarios, test_tabs {
  play(() => {
    (office, since) = (maintainer().open_tab("/account"), checkpoint())
    office.click("People")
    office.type("Their name", "ann")
    office.type("Their email", "ann@example.com")
    office.type("Their role", "maintainer")
    office.click("Invite")
    anonymous().send(Server.reset.set_password(mailed_code("ann", since), "a-password"))

    ann = signed_in("ann")
    expect ann.send(Server.people.list()).size == 2
    office.click("Make ann@example.com developer")
    expect ann.send(Server.people.list()) fails e and e.kind is :forbidden
    office.click("Disable ann@example.com")
    expect ann.send(Server.people.list()) fails e and e.kind is :signed_out
  })
}

test "a developer has no link to People, and its address tells them why" with scenarios, test_tabs {
  play(() => {
    tab = invited("ann").0.open_tab("/")
    expect not tab.is_visible("People")
    tab.visit("/people")
    expect tab.texts(css("h1")) == ["You don't have permission to do that."]
  })
}

test "a developer can't invite anyone, give a role or disable an account" with scenarios {
  play(() => {
    ((ann, ann_id), (_, bo_id)) = (invited("ann"), invited("bo"))
    for call in [
      Server.people.invite("cy", "cy@example.com", :developer),
      Server.people.set_role(ann_id, :maintainer),
      Server.people.set_disabled(bo_id, true),
    ] {
      expect ann.send(call) fails e and e.kind is :forbidden
    }
  })
}

test "a maintainer can disable another, even the first, but not themselves" with scenarios {
  play(() => {
    ((ann, ann_id), first) = (invited("ann", :maintainer), maintainer())
    ann.send(Server.people.set_disabled(id_of(ann, "admin"), true))
    expect first.send(Server.people.list()) fails e and e.kind is :signed_out
    expect ann.send(Server.people.set_disabled(ann_id, true)) fails e and e.kind is :forbidden
  })
}

test "someone who is disabled gets no more from an open screen, and can't touch their own record"
    with scenarios, test_tabs {
  play(() => {
    (max, (ann, ann_id)) = (maintainer(), invited("ann"))
    flicker = add_bug(ann, "react", "Flicker", "")
    deleting = Server.workarounds.delete(as_seen(ann, add_workaround(ann, "Shim", [flicker])))
    tab = ann.open_tab("/workarounds")
    _ = add_workaround(max, "Before she left", [flicker])
    expect becomes_true(15s, () => tab.received_text().contains("Before she left"))

    max.send(Server.people.set_disabled(ann_id, true))
    _ = add_workaround(max, "After she left", [flicker])
    wait(1m)
    expect not tab.received_text().contains("After she left")
    expect ann.send(deleting) fails e and e.kind is :signed_out
  })
}

test "of two maintainers who shut each other out at once, one is left" with scenarios {
  play(() => {
    ((ann, ann_id), (bo, bo_id)) = (invited("ann", :maintainer), invited("bo", :maintainer))
    rivals = [
      (copy ann, Server.people.set_role(bo_id, :developer)),
      (copy bo, Server.people.set_disabled(ann_id, true)),
    ]

    simulate(only: [], () => {
      statuses = tasks.map_index(2, i => rivals[i].0.post_call(rivals[i].1).status())
      expect statuses.count(it => it == 200) == 1
      expect [copy ann, copy bo].map(it => it.post_call(Server.people.list()).status() == 200)
        == statuses.map(it => it == 200)
    })
  })
}

// ## Names

test "nobody is invited under a teammate's name, even one who has left" with scenarios {
  play(() => {
    (max, (_, ann_id)) = (maintainer(), invited("ann"))
    max.send(Server.people.invite("Zoë Lee", "zoe@example.com", :developer))
    max.send(Server.people.set_disabled(ann_id, each(false, true)))
    for name in ["ann", " ANN ", "maintainer", "Zoe\u{308}  lee"] {
      expect max.send(Server.people.invite(name, "other@example.com", :developer)) fails e
        and e.field == "name"
    }

    expect names(max) == ["Maintainer", "Zoë Lee", "ann"]
  })
}

test "a no-break space or an invisible character doesn't make a teammate's name a new one"
    with scenarios {
  play(() => {
    (_, (bo, _)) = (invited("Ann Lee", login: "ann"), invited("bo"))
    name: UserName = each("Ann\u{a0}Lee", "Ann Lee\u{200b}")
    expect bo.send(Server.account.rename(Edit.of("bo", name))) fails e and e.kind is :invalid
  })
}

test "an invitation can be sent again, and withdrawing it frees the name" with scenarios {
  play(() => {
    max = maintainer()
    for name in ["cy", "cy", "Cy"] {
      max.send(Server.people.invite(name, "cy@example.com", :developer))
    }

    expect max.send(Server.people.invite("Maintainer", "cy@example.com", :developer)) fails e
      and e.field == "name"
    expect names(max) == ["Cy", "Maintainer"]
    max.send(Server.people.withdraw(id_of(max, "cy")))
    max.send(Server.people.invite("cy", "cyrus@example.com", :developer))
    expect names(max) == ["Maintainer", "cy"]
  })
}

test "the invitation form says that a name is taken" with scenarios, test_tabs {
  play(() => {
    (_, tab) = (invited("ann"), maintainer().open_tab("/people"))
    tab.type("Their name", "Ann")
    tab.type("Their email", "other@example.com")
    tab.click("Invite")
    expect tab.is_visible("Someone else on the team has that name.")
  })
}

test "each maintainer that the settings add has a name of their own" with scenarios {
  play(() => {
    start(["ADMIN_EMAIL=second@example.com"])
    start(["ADMIN_EMAIL=third@example.com"])
    expect names(signed_in("third")) == ["Maintainer", "Maintainer 2", "Maintainer 3"]
  })
}

test "of two invitations and a change of name at once, just one gets the name" with scenarios {
  play(() => {
    (max, (ann, _)) = (maintainer(), invited("ann"))
    simulate(only: [], () => {
      replies = tasks.map_index(3, i => match i {
        0 => ann.post_call(Server.account.rename(Edit.of("ann", "Cy")))
        else => max.post_call(Server.people.invite("Cy", "cy{i}@example.com", :developer))
      })

      expect replies.count(reply => reply.status() < 300) == 1
      expect names(max).count(name => name == "Cy") == 1
    })
  })
}
