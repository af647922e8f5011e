// Merging a bug that was recorded twice: picking the one to keep, and then the question.
import calls { Seen }
import text_search
import widgets/combobox
import widgets/dialog
import widgets/toasts
import ../../share/fix { in_words }
import ../../share/register { Bug }
import ../../src/bugs
import ./bug_parts { IssueLink, LabeledFixes }

// The question keeps both bugs as they were when it opened. If a teammate edits or deletes one, it
// stays, and the person is told why they can't merge them.
type Step = picking(duplicate: Bug) | asking(duplicate: Bug, kept: Bug)

var step: Step? = none

pub view MergeButton(bug: Bug) {
  <button type="button" class="ghost end" on.click={@step = :picking(bug)}>"Merge into…"</button>
}

// The layout draws this once.
pub view MergeDialog() {
  match @step {
    none => {}
    some(:picking(duplicate)) => <Picker at_start={duplicate}/>
    some(:asking(duplicate, kept)) => <Question duplicate={duplicate} kept={kept}/>
  }
}

view Picker(at_start: Bug) {
  live listed = Server.bugs.list()
  live duplicate = (@listed else []).first_where(it => it.id == at_start.id) else at_start
  live others =
    (@listed else []).filter(it => it.library.id == @duplicate.library.id and it.id != at_start.id)
  var search = ""
  live matches =
    @others.filter(bug => @search.words().all(word => text_search.contains(bug.title, word)))

  <dialog.Dialog class="merge" aria-label="Pick the bug to keep" on.close={@step = none}>
    <h2>"Merge “{@duplicate.title}” into…"</h2>
    if not @others.is_empty() {
      <div class="field">
        <label for="bug-to-keep">"The {@duplicate.library.name} bug to keep"</label>
        <combobox.Combobox
          id="bug-to-keep"
          placeholder="Search its other bugs"
          mode={:always_open}
          text={@search}
          options={@matches}
          autofocus
          on.input={@search = value}
          on.pick={@step = :asking(@duplicate, value)}
        >
          view row(bug) { {bug.title} }
        </combobox.Combobox>
      </div>
    } else if @listed is not none {
      <p class="empty">"There's no other bug in {@duplicate.library.name} to merge it into."</p>
    }
    <footer><button type="button" on.click={@step = none}>"Cancel"</button></footer>
  </dialog.Dialog>
}

view Question(duplicate: Bug, kept: Bug) {
  live outlook = Server.bugs.merge_outlook(duplicate.id)

  <dialog.AlertDialog class="merge" aria-label="Merge two bugs" on.close={@step = none}>
    <form
      on.submit={
        // allow(unchecked-edit): The question shows copies, which no refresh changes.
        await Server.bugs.merge(Seen.of(duplicate), Seen.of(kept))
        toasts.show("The two bugs are now one.", kind: :success)
        @step = none
      }
    >
      <h2 tabindex="-1" autofocus>"Merge these {kept.library.name} bugs?"</h2>
      <Side label="The duplicate, to delete" bug={duplicate}/>
      <Side label="The bug to keep" bug={kept}/>
      <p>
        match duplicate.fixes.size {
          0 => "The duplicate has no fixes to drop."
          1 => "The duplicate's fix, {in_words(duplicate.fixes)}, will be dropped."
          count => "The duplicate's {count} fixes will be dropped."
        }
      </p>
      if @outlook?.obstacle is some(reason) {
        <p class="alert warning" role="status">{reason}</p>
      } else if @outlook?.moving is some(count) {
        <p role="status">
          "{count.with_noun("workaround", "workarounds")} will move to the kept bug."
        </p>
      }
      <footer>
        <button
          class="primary"
          disabled={@outlook is none or @outlook?.obstacle is not none}
          on.click={
            // A double click on a choice mustn't answer the question that takes its place.
            if event.click_count > 1 { event.prevent_default() }
          }
        >
          "Merge"
        </button>
        <button type="button" on.click={@step = none}>"Cancel"</button>
      </footer>
    </form>
  </dialog.AlertDialog>
}

view Side(label: Str, bug: Bug) {
  <div class="card titled">
    <small>{label}</small>
    <span><b>{bug.title}</b> <IssueLink bug={bug}/></span>
    if bug.fixes.is_empty() {
      <small>"No fix yet"</small>
    } else {
      <LabeledFixes fixes={bug.fixes}/>
    }
  </div>
}
