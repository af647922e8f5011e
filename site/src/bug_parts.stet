// The pieces that show a bug, wherever it's listed.
import icons { Icon }
import ../../share/fix { Fix }
import ../../share/register { Bug, Library }
import ./badges { BugIcon, VersionText }

pub view BugRow(bug: Bug, on.edit) {
  <li>
    <BugIcon status={bug.status()}/>
    <div class="titled">
      <span><b>{bug.title}</b> <IssueLink bug={bug}/></span>
      <small><BugVersions bug={bug}/></small>

      // Without an end there's at most one fix, which that line has named.
      if bug.fixes.any(fix => fix.end is not none) { <LabeledFixes fixes={bug.fixes}/> }
    </div>
    <EditBugButton bug={bug} on.click={on.edit()}/>
  </li>
}

// For where no column's heading says what the numbers are.
pub view LabeledFixes(fixes: [Fix]) {
  <div class="labeled-fixes"><span class="muted">"Fixes"</span> <FixList fixes={fixes}/></div>
}

pub view FixList(fixes: [Fix]) {
  <ul class="fixes" aria-label="Fixes">
    for fix in fixes key fix.text() {
      <li>
        <span class="version">"{fix.version}"</span>
        if fix.end is not none {
          <span class="muted">" until "</span> <VersionText version={fix.end}/>
        }
      </li>
    }
  </ul>
}

// Says something like "react: fixed in 18.3, but we use 18.2".
pub view BugVersions(bug: Bug, is_preview: Bool = false) {
  <a href="/libraries/{Int(bug.library.id)}">{bug.library.name}</a>
  match bug.reason() {
    :no_fix => ": no fix yet"
    :back_since(end) => {
      ": back since " <VersionText version={end}/> ", and"
      <OurVersion library={bug.library} is_preview={is_preview}/>
    }
    :fixed_in(version) => {
      ": fixed in " <VersionText version={version}/>
      if bug.is_fixed() { ", and" } else { ", but" }
      <OurVersion library={bug.library} is_preview={is_preview}/>
    }
  }
}

view OurVersion(library: Library, is_preview: Bool) {
  if library.in_use is none {
    " our version isn't recorded"
  } else {
    if is_preview { " we'd have " } else { " we use " }
    <VersionText version={library.in_use}/>
  }
}

pub view IssueLink(bug: Bug) {
  href = safe_href(bug.link else return) else return

  <a
    class="issue"
    href={href}
    target="_blank"
    rel="noreferrer"
    aria-label="Issue for {bug.title}"
    data-tip="Open the issue"
  >
    <Icon name={icons.external_link}/>
  </a>
}

pub view EditBugButton(bug: Bug, on.click) {
  if bug.status() is :open {
    <button class="small" aria-label="Note the fix for {bug.title}" on.click={on.click()}>
      "Note fix"
    </button>
  } else {
    <button class="small ghost" aria-label="Edit {bug.title}" on.click={on.click()}>"Edit"</button>
  }
}
