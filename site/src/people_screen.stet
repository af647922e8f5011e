// The maintainers' list of accounts. For anyone else the query is refused, and they get the error
// page.
import avatar { Avatar }
import widgets/toasts
import ../../src/people { Person }
import ../../src/roles { Role }
import ./layout { Field, Shell }

view PeopleScreen() at "/people" in Shell {
  live everyone = await Server.people.list()

  <title>"People"</title>
  <header>
    <hgroup>
      <h1>"People"</h1>
      <p>
        "Everyone here sees the whole register. Only maintainers record versions and manage people."
      </p>
    </hgroup>
  </header>
  <div class="with-aside">
    <ul class="list">
      for person in @everyone { <PersonRow person={person}/> }
    </ul>
    <InviteForm/>
  </div>
}

view InviteForm() {
  <form
    class="card"
    on.submit={
      await Server.people.invite(form)
      form.reset()
      toasts.show("The invitation is on its way.", kind: :success)
    }
  >
    <h2>"Invite someone"</h2>
    <Field label="Their name" name="name" required autocomplete="off"/>
    <Field label="Their email" name="email" type="email" required autocomplete="off"/>
    <label>
      "Their role"
      <select name="role">
        for role in Role.all key role { <option value={role}>{role.name}</option> }
      </select>
    </label>
    <small class="muted">"A maintainer can demote or disable any other, including you."</small>
    <button class="primary">"Invite"</button>
  </form>
}

view PersonRow(person: Person) {
  <li class="wraps" tabindex="-1">
    <Avatar name={person.name}/>
    <div class="titled">
      <span class="row">
        <b>{person.name}</b>
        <span class="badge" class.primary={person.role is :maintainer}>{person.role.name}</span>
        if person.is_invited { <span class="badge warning">"invited"</span> }
        if person.is_disabled { <span class="badge danger">"disabled"</span> }
      </span>
      <small>{person.email}</small>
      if person.invited_by is some(sender) { <small>"Invited by {sender}"</small> }
    </div>
    if person.may_change { <PersonButtons person={person}/> }
  </li>
}

view PersonButtons(person: Person) {
  live other_role: Role = if person.role is :developer { :maintainer } else { :developer }
  live verb = if person.is_disabled { "Enable" } else { "Disable" }

  <button
    class="small ghost"
    aria-label="Make {person.email} {@other_role.name}"
    on.click={await Server.people.set_role(person.id, @other_role)}
  >
    "Make {@other_role.name}"
  </button>
  <button
    class="small ghost"
    aria-label="{@verb} {person.email}"
    on.click={await Server.people.set_disabled(person.id, not person.is_disabled)}
  >
    {@verb}
  </button>
  if person.is_invited {
    <button
      class="small ghost"
      aria-label="Withdraw {person.email}"
      on.click={await Server.people.withdraw(person.id)}
    >
      "Withdraw"
    </button>
  }
}
