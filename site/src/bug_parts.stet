// The pieces that show a bug, wherever it's listed.
import icons { Icon }
import ../../share/register { Bug }

pub view IssueLink(bug: Bug) {
  href = safe_href(bug.link else return) else return
  <a class="issue" href={href} target="_blank" rel="noreferrer" aria-label="Issue for {bug.title}" title="Open the issue">
    <Icon name={icons.external_link}/>
  </a>
}

pub view EditBugButton(bug: Bug, on.click) {
  if bug.fixed_in is none {
    <button class="small" aria-label="Note the fix for {bug.title}" on.click={on.click()}>"Note fix"</button>
  } else {
    <button class="small ghost" aria-label="Edit {bug.title}" on.click={on.click()}>"Edit"</button>
  }
}
