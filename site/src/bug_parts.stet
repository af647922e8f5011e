// The pieces that show a bug, wherever it's listed.
import icons { Icon }
import ../../share/register { Bug }
import ./badges { BugIcon, VersionText }

pub view BugRow(bug: Bug, on.edit) {
  <li>
    <BugIcon status={bug.status()}/>
    <div class="titled">
      <span><b>{bug.title}</b> <IssueLink bug={bug}/></span>
      <small><BugVersions bug={bug}/></small>
    </div>
    <EditBugButton bug={bug} on.click={on.edit()}/>
  </li>
}

// Says something like "react: fixed in 18.3, but we use 18.2".
pub view BugVersions(bug: Bug, is_preview: Bool = false) {
  <a href="/libraries/{Int(bug.library.id)}">{bug.library.name}</a>
  if bug.fixed_in is none {
    ": no fix yet"
  } else {
    ": fixed in " <VersionText version={bug.fixed_in}/>
    if bug.library.in_use is none {
      ", but our version isn't recorded"
    } else {
      if bug.is_fixed() { ", and" } else { ", but" }
      if is_preview { " we'd have " } else { " we use " }
      <VersionText version={bug.library.in_use}/>
    }
  }
}

pub view IssueLink(bug: Bug) {
  href = safe_href(bug.link else return) else return

  <a
    class="issue"
    href={href}
    target="_blank"
    rel="noreferrer"
    aria-label="Issue for {bug.title}"
    data-tip="Open the issue"
  >
    <Icon name={icons.external_link}/>
  </a>
}

pub view EditBugButton(bug: Bug, on.click) {
  if bug.fixed_in is none {
    <button class="small" aria-label="Note the fix for {bug.title}" on.click={on.click()}>
      "Note fix"
    </button>
  } else {
    <button class="small ghost" aria-label="Edit {bug.title}" on.click={on.click()}>"Edit"</button>
  }
}
