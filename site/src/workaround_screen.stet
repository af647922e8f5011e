// One workaround: where it stands, the bugs behind it, and its history.
import calls
import icons { Icon }
import locale
import router
import extra/code_view
import widgets/dialog
import widgets/toasts
import ../../share/preview
import ../../share/register { Bug }
import ../../share/workaround { Details, Workaround, WorkaroundId, tag }
import ../../src/bugs
import ../../src/history
import ../../src/workarounds
import ./badges { StandingIcon, tone_of }
import ./bug_dialogs { EditBugDialog, bug_editor }
import ./bug_parts { BugRow }
import ./layout { Shell }
import ./plan
import ./removal { NextStep }
import ./timeline { Timeline }

view WorkaroundScreen(id: WorkaroundId) at "/workarounds/{id}" in Shell {
  live record = await Server.workarounds.get(id)
  live entries = await Server.history.of_workaround(id)
  live known_bugs = await Server.bugs.list()
  live workaround = @record.workaround

  <title>"{tag(id)} {@workaround.title}"</title>
  <header>
    <hgroup>
      <h1>{@workaround.title}</h1>
      <p><span class="tag">{tag(id)}</span> " " <span class="path">{@workaround.location}</span></p>
    </hgroup>
    <div class="row">
      if @record.may_delete { <DeleteButton workaround={@workaround}/> }
      if @workaround.removal is none {
        <a class="button" href="/workarounds/{Int(id)}/edit"><Icon name={icons.pencil}/>"Edit"</a>
      }
    </div>
  </header>
  <Verdict workaround={@workaround}/>
  <div class="with-aside">
    <div class="stack">
      <Causes behind={@workaround.bugs} known_bugs={@known_bugs}/>
      <Description details={@record.details}/>
    </div>
    <div class="stack">
      <Particulars workaround={@workaround}/>
      <section><h2>"History"</h2> <Timeline entries={@entries} has_links={false}/></section>
    </div>
  </div>
}

view Verdict(workaround: Workaround) {
  live standing = workaround.standing()
  live upgrades = preview.upgrades_to_free(workaround)

  <div class="verdict {tone_of(@standing)}">
    <StandingIcon standing={@standing}/>
    <div class="titled"><b>{@standing.label}</b> <p>{advice(workaround)}</p></div>
    if not @upgrades.is_empty() {
      <a class="button" href={plan.address(@upgrades)}>
        <Icon name={icons.telescope}/>"Preview the upgrade"
      </a>
    }
    <NextStep workaround={workaround}/>
  </div>
}

fn advice(workaround: Workaround) -> Text {
  (total, left) = (workaround.bugs.size, workaround.bugs.count(bug => not bug.is_fixed()))
  unfixed = if total == 1 {
    "Its bug isn't"
  } else if left == 1 {
    "1 of its {total} bugs isn't"
  } else {
    "{left} of its {total} bugs aren't"
  }

  match workaround.standing() {
    :ready => "Every bug behind it is fixed in the version we use. Take it out of the code, and mark it here."
    :removed => "It's out of the code, and will be raised again if a bug comes back."
    :needed_again =>
      "{unfixed} fixed for us any more. Put the code back, or move to a version with the fix."
    :awaits_upgrade => "{unfixed} fixed for us, but every fix has been released."
    :awaits_fix => "{unfixed} fixed for us, and no upgrade can free it yet."
  }
}

view Causes(behind: [Bug], known_bugs: [Bug]) {
  // This screen has to open even when the register is too large to send.
  live editor = bug_editor(known_bugs, register: none)

  <section>
    <h2>"Bugs behind it"</h2>
    <ul class="list causes">
      for bug in behind { <BugRow bug={bug} on.edit={@editor.open(bug.id)}/> }
    </ul>
  </section>
  <EditBugDialog editor={@editor}/>
}

view Description(details: Details) {
  if not details.notes.is_blank() {
    <section><h2>"Notes"</h2> <p class="notes">{details.notes}</p></section>
  }
  if not details.code.is_blank() {
    <section>
      <h2>"The code"</h2> <code_view.Code
        text={details.code}
        title={details.file()}
        line_numbers={false}
      />
    </section>
  }
}

view Particulars(workaround: Workaround) {
  <section>
    <h2>"Details"</h2>
    <dl class="particulars">
      <dt>"Recorded"</dt>
      <dd>"{locale.date_time(workaround.recorded_at)} by {workaround.author}"</dd>
      if workaround.removal is some(removal) {
        <dt>"Removed"</dt>
        <dd>"{locale.date_time(removal.removed_at)} by {removal.remover}"</dd>
        if not removal.reference.is_blank() {
          <dt>"Removed in"</dt> <dd class="path">{removal.reference}</dd>
        }
      }
    </dl>
    <button
      class="small"
      on.click={
        if await Clipboard.write("WORKAROUND {tag(workaround.id)}: {workaround.title}") {
          toasts.show("Copied. Paste it in a comment beside the code.")
        } else {
          toasts.show("The browser wouldn't copy it.", kind: :error)
        }
      }
    >
      <Icon name={icons.clipboard}/>
      "Copy a marker for the code"
    </button>
  </section>
}

view DeleteButton(workaround: Workaround) {
  live decision = calls.deciding_on(workaround.revision)
  detail = "This is for a record that was made by mistake. A deleted one can't be raised again."

  <button
    class="ghost"
    on.click={
      if await dialog.confirm(
        "Delete the record of {tag(workaround.id)}?",
        detail: detail,
        accept: "Delete",
        is_destructive: true,
      ) {
        await Server.workarounds.delete(@decision.seen)
        router.replace("/workarounds")
      }
    }
  >
    <Icon name={icons.trash}/>
    "Delete record"
  </button>
}
