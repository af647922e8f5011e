// Marking a workaround as removed, and putting one back.
import calls { Seen }
import icons { Icon }
import widgets/dialog
import widgets/toasts
import ../../share/workaround { Workaround, tag }
import ../../src/workarounds
import ./layout { Field }

// The dialog keeps the workaround as the person saw it. If a downgrade takes it off the screen
// behind, the dialog stays, and they're told why they can't remove it.
var removing: Workaround? = none

// The next step for a workaround, if it has one.
pub view NextStep(workaround: Workaround) {
  live decision = calls.deciding_on(workaround.revision)
  live name = tag(workaround.id)

  if workaround.standing() is :ready {
    <button aria-label="Mark {@name} as removed" on.click={@removing = workaround}>
      <Icon name={icons.scissors}/>
      "Mark as removed"
    </button>
  } else if workaround.removal is not none {
    <button
      aria-label="Mark {@name} as put back"
      on.click={
        await Server.workarounds.put_back(@decision.seen)
        toasts.show("{tag(workaround.id)} is back in the code.")
      }
    >
      <Icon name={icons.undo_2}/>
      "Mark as put back"
    </button>
  }
}

// The layout draws this once.
pub view RemovalDialog() {
  workaround = @removing else return

  <dialog.Dialog aria-label="Mark as removed" on.close={@removing = none}>
    <form
      key={Int(workaround.id)}
      on.submit={
        // allow(unchecked-edit): The dialog shows a copy, which no refresh changes.
        await Server.workarounds.mark_removed(Seen.of(workaround.revision), form)
        toasts.show("{tag(workaround.id)} is removed. That's one hack fewer.", kind: :success)
        @removing = none
      }
    >
      <h2>"Is {tag(workaround.id)} out of the code?"</h2>
      <div class="titled">
        <b>{workaround.title}</b> <small class="path">{workaround.location}</small>
      </div>
      <Field
        label="Commit or pull request"
        name="reference"
        autocomplete="off"
        hint="Optional. It's what to revert if a bug comes back."
      />
      <footer>
        <button class="primary">"Yes, it's removed"</button>
        <button type="button" on.click={@removing = none}>"Cancel"</button>
      </footer>
    </form>
  </dialog.Dialog>
}
