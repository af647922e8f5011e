// An invitation lasts only while whoever sent it last is a maintainer who can sign in.
import tasks
import test_tabs { css }
import server/scenarios { anonymous, checkpoint, kill, start, wait }
import ./account
import ./helpers/accounts {
  accepts, address_of, id_of, invite, invited, maintainer, names, signed_in,
}
import ./main { play }
import ./people
import ./reset
import ./roles { Role }

with scenarios, test_tabs

test "a maintainer who has been disabled or demoted can't get back in by inviting themselves" {
  play(() => {
    ((max, _), (eve, eve_id)) = (invited("Max", :maintainer), invited("Eve", :maintainer))
    code = invite(eve, "Evelyn", :maintainer)
    max.send(
      each(Server.people.set_disabled(eve_id, true), Server.people.set_role(eve_id, :developer))
    )
    expect not accepts(code)
  })
}

test "disabling a maintainer withdraws just their unaccepted invitations, and for good" {
  play(() => {
    ((max, _), (eve, eve_id)) = (invited("Max", :maintainer), invited("Eve", :maintainer))
    (fay, gus) = (invite(eve, "Fay", :maintainer), invite(eve, "Gus"))
    (hal, ivy) = (invite(eve, "Hal"), invite(max, "Ivy"))
    expect accepts(hal)
    kill()
    start([])

    (tab, pending) = (max.open_tab("/people"), css(".titled", showing: "nvited"))
    expect tab.texts(pending) == [
      "Fay maintainer invited fay@example.com Invited by Eve",
      "Gus developer invited gus@example.com Invited by Eve",
      "Ivy developer invited ivy@example.com Invited by Max",
    ]
    tab.click("Disable eve@example.com")
    expect tab.texts(css(".titled b")) == ["Maintainer", "Max", "Eve", "Hal", "Ivy"]
    expect not accepts(fay) and not accepts(gus)

    // Nobody is mailed twice in ten minutes anyway.
    wait(11m)
    since = checkpoint()
    for name in ["Fay", "Gus"] { anonymous().send(Server.reset.send_link(address_of(name))) }
    wait(1m)
    expect since.outgoing_calls("MAIL").is_empty()
    expect signed_in("hal").send(Server.account.my_name()) == "Hal" and accepts(ivy)

    max.send(Server.people.set_disabled(eve_id, false))
    expect not accepts(fay) and accepts(invite(max, "Fay", :maintainer))
  })
}

test "an invitation belongs to whoever sent it last" {
  play(() => {
    ((max, _), (eve, eve_id)) = (invited("Max", :maintainer), invited("Eve", :maintainer))
    (fay, older, newer) = (invite(eve, "Fay"), invite(eve, "Gus"), invite(max, "Gus"))
    max.send(Server.people.set_role(eve_id, :developer))
    max.send(Server.people.set_role(eve_id, :maintainer))
    expect not accepts(fay) and not accepts(older) and accepts(newer)
  })
}

test "an invitation that's sent as its sender is shut out is refused or withdrawn" {
  is_demoted = each(false, true)
  play(() => {
    ((max, _), (eve, eve_id)) = (invited("Max", :maintainer), invited("Eve", :maintainer))
    shutting_out = if is_demoted {
      Server.people.set_role(eve_id, :developer)
    } else {
      Server.people.set_disabled(eve_id, true)
    }

    racers = [
      (copy max, shutting_out),
      (eve, Server.people.invite("Fay", "fay@example.com", :maintainer)),
    ]
    simulate(only: [], () => {
      statuses = tasks.map_index(2, i => racers[i].0.post_call(racers[i].1).status())
      expect statuses[0] == 200 and statuses[1] is 200 | 401 | 403
      expect names(max) == ["Eve", "Maintainer", "Max"]
    })
  })
}

test "an invitation that's accepted as its sender is disabled either stays or sets no password" {
  play(() => {
    ((max, _), (eve, eve_id)) = (invited("Max", :maintainer), invited("Eve", :maintainer))
    racers = [
      (copy max, Server.people.set_disabled(eve_id, true)),
      (anonymous(), Server.reset.set_password(invite(eve, "Fay"), "a-password")),
    ]
    simulate(only: [], () => {
      statuses = tasks.map_index(2, i => racers[i].0.post_call(racers[i].1).status())
      expect statuses[0] == 200 and names(max).has("Fay") == (statuses[1] == 200)
    })
  })
}

// ## Against a plain model

type Name = eve | max | fay | gus | hal

// `sender` is none once they've accepted, and `code` is the one link that should work.
data Account { role: Role, is_disabled: Bool = false, sender: Name? = none, code: Text? = none }

fn Account.is_in_charge(self) -> Bool {
  @role is :maintainer and not @is_disabled and @sender is none
}

type Deed = invite(Role) | withdraw | set_role(Role) | set_disabled(Bool)

// `by` is a position among those who are in charge, which wraps around.
type Step = act(by: u8, whom: Name, deed: Deed) | accept(Name) | crash
type Steps = List<Step> where it.size <= 20

data Team { accounts: Map<Name, Account>, codes: List<Text> = [] }

fn Team.act(edit self, by: Name, whom: Name, deed: Deed) {
  client = signed_in(by.name)
  was = copy @accounts.get(whom)
  if deed is :invite(role) {
    if was is some(account) and (account.sender is none or account.is_disabled) { return }
    code = invite(client, whom.name, role)
    @codes.push(code)
    @accounts[whom] = Account { role, sender: by, code }
    return
  }

  account = was else return
  id = id_of(client, whom.name)
  match deed {
    :invite(_) => never
    :withdraw => if account.sender is not none {
      client.send(Server.people.withdraw(id))
      @accounts.retain((name, _) => name != whom)
    }
    :set_role(role) => {
      client.send(Server.people.set_role(id, role))
      @accounts[whom] = Account { ..account, role }
    }
    :set_disabled(is_disabled) => {
      client.send(Server.people.set_disabled(id, is_disabled))
      code = if is_disabled { none } else { account.code }
      @accounts[whom] = Account { ..account, is_disabled, code }
    }
  }

  in_charge = @in_charge()
  @accounts.retain((_, it) => it.sender is not some(sender) or in_charge.has(sender))
}

fn Team.in_charge(self) -> List<Name> {
  Name.all.filter(name => @accounts.get(name)?.is_in_charge() == true)
}

fn Team.play(edit self, step: Step) {
  match step {
    :act(position, whom, deed) => {
      others = @in_charge().filter(name => name != whom)
      if not others.is_empty() { @act(others[Int(position) % others.size], whom, deed) }
    }
    :accept(whom) => {
      account = copy (@accounts.get(whom) else return)
      expect accepts(account.code else return)
      @accounts[whom] = Account { role: account.role }
    }
    :crash => {
      kill()
      start([])
    }
  }
}

// Each has sent an invitation, so that most steps have one to end or to leave alone.
const opening: List<Step> = [
  :act(0, :fay, :invite(:maintainer)), :act(1, :gus, :invite(:developer)),
]

test "whatever is done to the team, just the invitations of those still in charge are left" (
  steps: Steps,
) {
  set_time_limit(3m)
  play(() => {
    var team = Team { accounts: Map() }
    for name in [Name.eve, Name.max] {
      _ = invited(name.name, :maintainer)
      team.accounts[name] = Account { role: :maintainer }
    }

    watcher = maintainer()
    for step in opening + steps {
      team.play(step)
      listed = watcher.send(Server.people.list())
      for name in Name.all {
        person = listed.first_where(it => it.email == address_of(name.name))
        expect person.map(it => (it.role, it.is_disabled, it.is_invited, it.invited_by))
          == team.accounts.get(name).map(
            it => (
              it.role,
              it.is_disabled,
              it.sender is not none,
              it.sender.map(by => Text(by.name)),
            )
          )
      }
    }

    for code in team.codes {
      expect accepts(code) == team.accounts.any((_, it) => it.code == code)
    }
  })
}
