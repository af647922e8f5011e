// An invitation lasts only while whoever sent it last is a maintainer who can sign in.
import server/scenarios { TestClient, anonymous, checkpoint, kill, start }
import ./account { UserName, mailed_code, maintainer, signed_in }
import ./main { play }
import ./people { id_of, invited }
import ./reset
import ./roles { Role }

with scenarios

fn address_of(name: Str) -> Text { "{name.lower_ascii()}@example.com" }

// Returns the code in the link that they're mailed.
fn invite(sender: TestClient, name: UserName, role: Role = :developer) -> Text {
  since = checkpoint()
  sender.send(Server.people.invite(name, address_of(name), role))
  mailed_code(name, since)
}

// Whether the link sets a password.
fn accepts(code: Str) -> Bool {
  status = anonymous().post_call(Server.reset.set_password(code, "a-password")).status()
  expect status is 200 | 400 | 403
  status == 200
}

test "a maintainer who has been disabled or demoted can't get back in by inviting themselves" {
  play(() => {
    ((max, _), (eve, eve_id)) = (invited("Max", :maintainer), invited("Eve", :maintainer))
    code = invite(eve, "Evelyn", :maintainer)
    max.send(
      each(Server.people.set_disabled(eve_id, true), Server.people.set_role(eve_id, :developer))
    )
    expect not accepts(code)
  })
}

// ## Against a plain model

type Name = eve | max | fay | gus | hal

// `sender` is none once they've accepted, and `code` is the one link that should work.
data Account { role: Role, is_disabled: Bool = false, sender: Name? = none, code: Text? = none }

fn Account.is_in_charge(self) -> Bool {
  @role is :maintainer and not @is_disabled and @sender is none
}

type Deed = invite(Role) | withdraw | set_role(Role) | set_disabled(Bool)

// `by` is a position among those who are in charge, which wraps around.
type Step = act(by: u8, whom: Name, deed: Deed) | accept(Name) | crash
type Steps = List<Step> where it.size <= 20

data Team { accounts: Map<Name, Account>, codes: List<Text> = [] }

fn Team.act(edit self, by: Name, whom: Name, deed: Deed) {
  client = signed_in(by.name)
  was = copy @accounts.get(whom)
  if deed is :invite(role) {
    if was is some(account) and (account.sender is none or account.is_disabled) { return }
    code = invite(client, UserName.of(whom.name) else never, role)
    @codes.push(code)
    @accounts[whom] = Account { role, sender: by, code }
    return
  }

  account = was else return
  id = id_of(client, whom.name)
  match deed {
    :invite(_) => never
    :withdraw => if account.sender is not none {
      client.send(Server.people.withdraw(id))
      @accounts.retain((name, _) => name != whom)
    }
    :set_role(role) => {
      client.send(Server.people.set_role(id, role))
      @accounts[whom] = Account { ..account, role }
    }
    :set_disabled(is_disabled) => {
      client.send(Server.people.set_disabled(id, is_disabled))
      code = if is_disabled { none } else { account.code }
      @accounts[whom] = Account { ..account, is_disabled, code }
    }
  }

  in_charge = @in_charge()
  @accounts.retain((_, it) => it.sender is not some(sender) or in_charge.has(sender))
}

fn Team.in_charge(self) -> List<Name> {
  Name.all.filter(name => @accounts.get(name)?.is_in_charge() == true)
}

fn Team.play(edit self, step: Step) {
  match step {
    :act(position, whom, deed) => {
      others = @in_charge().filter(name => name != whom)
      if not others.is_empty() { @act(others[Int(position) % others.size], whom, deed) }
    }
    :accept(whom) => {
      account = copy (@accounts.get(whom) else return)
      expect accepts(account.code else return)
      @accounts[whom] = Account { role: account.role }
    }
    :crash => {
      kill()
      start([])
    }
  }
}

// Each has sent an invitation, so that most steps have one to end or to leave alone.
const opening: List<Step> = [
  :act(0, :fay, :invite(:maintainer)), :act(1, :gus, :invite(:developer)),
]

test "whatever is done to the team, just the invitations of those still in charge are left" (
  steps: Steps,
) {
  set_time_limit(3m)
  play(() => {
    var team = Team { accounts: Map() }
    for name in [Name.eve, Name.max] {
      _ = invited(name.name, :maintainer)
      team.accounts[name] = Account { role: :maintainer }
    }

    watcher = maintainer()
    for step in opening + steps {
      team.play(step)
      listed = watcher.send(Server.people.list())
      for name in Name.all {
        person = listed.first_where(it => it.email == address_of(name.name))
        expect person.map(it => (it.role, it.is_disabled, it.is_invited))
          == team.accounts.get(name).map(it => (it.role, it.is_disabled, it.sender is not none))
      }
    }

    for code in team.codes {
      expect accepts(code) == team.accounts.any((_, it) => it.code == code)
    }
  })
}
