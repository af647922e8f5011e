// The pieces that go with a list of workarounds.
import icons { Icon }
import ../../share/workaround { Workaround, tag }
import ./badges { BugIcon }
import ./bug_parts { BugVersions }

// It lists the bugs that still make the workaround necessary. `children` go at the row's end.
pub view WorkaroundRow(workaround: Workaround, is_preview: Bool = false, children: view()) {
  <li class="wraps">
    <div class="titled">
      <a href="/workarounds/{Int(workaround.id)}">{workaround.title}</a>
      <small>
        <span class="tag">{tag(workaround.id)}</span> " "
        <span class="path">{workaround.location}</span>
      </small>
      for bug in workaround.bugs if not bug.is_fixed() {
        <small class="reason" data-tip={bug.title}>
          <BugIcon status={bug.status()}/> <span>
            <BugVersions bug={bug} is_preview={is_preview}/>
          </span>
        </small>
      }
    </div>
    children()
  </li>
}

pub view RecordLink() {
  <a class="button primary" href="/workarounds/new">
    <Icon name={icons.plus}/>"Record a workaround"
  </a>
}
