// The small marks that say where a workaround or a bug stands, which are the same on every screen.
import icons { Icon }
import ../../share/register { BugStatus }
import ../../share/version { Version }
import ../../share/workaround { Standing }

pub table tone_of(standing: Standing) -> Literal {
  :needed_again   => "danger"
  :ready          => "success"
  :awaits_upgrade => "warning"
  :awaits_fix     => "neutral"
  :removed        => "neutral"
}

table bug_tone(status: BugStatus) -> Literal {
  :open           => "neutral"
  :awaits_upgrade => "warning"
  :fixed          => "success"
}

pub view StandingIcon(standing: Standing) {
  match standing {
    :needed_again => <Icon name={icons.triangle_alert}/>
    :ready => <Icon name={icons.scissors}/>
    :awaits_upgrade => <Icon name={icons.circle_arrow_up}/>
    :awaits_fix => <Icon name={icons.hourglass}/>
    :removed => <Icon name={icons.check}/>
  }
}

pub view StandingBadge(standing: Standing) {
  <span class="badge {tone_of(standing)}"><StandingIcon standing={standing}/>{standing.label}</span>
}

pub view BugBadge(status: BugStatus) {
  <span class="badge {bug_tone(status)}">{status.label}</span>
}

// Its shape tells the statuses apart, as well as its color.
pub view BugIcon(status: BugStatus) {
  <span class="bug-icon {bug_tone(status)}" role="img" aria-label={status.label}>
    match status {
      :open => <Icon name={icons.circle_dashed}/>
      :awaits_upgrade => <Icon name={icons.circle_arrow_up}/>
      :fixed => <Icon name={icons.circle_check}/>
    }
  </span>
}

pub view VersionText(version: Version?) {
  if version is some(known) {
    <span class="version">"{known}"</span>
  } else {
    <span class="muted">"not recorded"</span>
  }
}
