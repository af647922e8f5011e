// The frames around the screens.
import avatar { Avatar }
import drafts
import icons { Icon }
import router
import widgets/dialog
import widgets/toasts
import widgets/tooltips
import ../../src/account
import ../../src/workarounds
import ./merging { MergeDialog }
import ./removal { RemovalDialog }
import ./sign_in { SignInAgain }

// Goes around every screen, including the sign-in form.
pub view Layout(children: view()) {
  <title>"Workarounds We Can Remove"</title>
  if Server.session_ended { <SignInAgain/> }

  // An invisible screen keeps its typing and its scroll position.
  <div class.signed-out={Server.session_ended}>children()</div>
  <dialog.ConfirmDialog/>
  <toasts.ToastList/>
  <tooltips.Tooltips/>

  // The last title wins, and the screen's may be private.
  if Server.session_ended { <title>"Sign in again"</title> }
}

// Goes around the screens that need an account.
pub view Shell(children: view()) in Layout {
  live name = await Server.account.my_name()
  live is_maintainer = await Server.account.is_maintainer()
  live raised = await Server.workarounds.count_needed_again()

  // Shows what the rest of the team has done meanwhile.
  task live { await Server.follow_changes() }

  <div class="shell side">
    <header>
      <a class="brand" href="/">
        <Icon name={icons.scissors}/><span>"Workarounds" <small>"we can remove"</small></span>
      </a>
      <nav>
        <NavLink section="">
          <Icon name={icons.scissors}/>
          "Overview"
          if @raised > 0 {
            <span class="badge danger" data-tip="Needed again">"{@raised}"</span>
          }
        </NavLink>
        <NavLink section="workarounds"><Icon name={icons.bandage}/>"Workarounds"</NavLink>
        <NavLink section="bugs"><Icon name={icons.bug}/>"Bugs"</NavLink>
        <NavLink section="libraries"><Icon name={icons.package}/>"Libraries"</NavLink>
        <NavLink section="planner"><Icon name={icons.telescope}/>"Planner"</NavLink>

        // A phone's bar has room for five. The overview and the account screen link to these two.
        <NavLink section="history" class="wide-only"><Icon name={icons.history}/>"History"</NavLink>
        if @is_maintainer {
          <NavLink section="people" class="wide-only"><Icon name={icons.users}/>"People"</NavLink>
        }
      </nav>
      <div class="row me">
        <a href="/account" aria-label="Your account">
          <Avatar name={@name}/>
          <span class="wide-only">
            {@name}
            <small class="muted">
              if @is_maintainer { "Maintainer" } else { "Developer" }
            </small>
          </span>
        </a>
        <button
          class="ghost icon"
          aria-label="Sign out"
          data-tip="Sign out"
          on.click={Server.sign_out("/")}
        >
          <Icon name={icons.log_out}/>
        </button>
      </div>
    </header>
    <main class="flow">
      children()
      <drafts.UnsavedDrafts/>
    </main>
  </div>
  <RemovalDialog/>
  <MergeDialog/>
}

// It's marked as current on every screen whose address begins with `section`.
view NavLink(section: Str, children: view(), ...a) {
  live is_current = (router.segments().first() else "") == section

  // An address can't have an empty hole in its path.
  address: Href = if section.is_empty() { "/" } else { "/{section}" }

  <a href={address} aria-current={if @is_current { "page" }} ...>
    children()
  </a>
}

// Goes around the few screens that a visitor can see.
pub view Entrance(children: view()) in Layout { <main class="flow narrow">children()</main> }

// An input and its label. If what's typed is refused, Stet puts the reason after the label, inside
// the div.
pub view Field(label: Str, hint: Str = "", ...input) {
  <div>
    <label>
      {label}
      <input aria-label={label} .../>
      if not hint.is_empty() { <small>{hint}</small> }
    </label>
  </div>
}
