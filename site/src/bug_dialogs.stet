// The dialogs that record a bug and edit one, which is also how a fix is noted.
import calls
import editing { Draft }
import text_search
import widgets/combobox
import widgets/dialog
import ../../share/register { Bug, BugDetails, BugId, LibraryName }
import ../../src/bugs
import ../../src/libraries
import ./layout { Field }

pub view NewBugDialog(library: LibraryName? = none, on.add: BugId, on.close) {
  var draft = Draft<BugDetails>.blank()
    .preset((edit new) => if library is some(name) { new.library.set(name) })

  <dialog.AlertDialog aria-label="Record a bug" on.close={on.close()}>
    <form
      edits={edit @draft}
      key={1}
      on.submit={
        id = await Server.bugs.add(form)
        await on.add(id)
        await on.close()
      }
    >
      <h2>"Record a bug"</h2>
      <BugFields draft={edit @draft} starts_at_fix={false}/>
      <footer>
        <button class="primary">"Record bug"</button>
        <button type="button" on.click={on.close()}>"Cancel"</button>
      </footer>
    </form>
  </dialog.AlertDialog>
}

pub view EditBugDialog(bug: Bug, may_delete: Bool, on.close) {
  var draft = Draft.of(bug.details())
  live decision = calls.deciding_on(bug)

  <dialog.AlertDialog aria-label="Edit a bug" on.close={on.close()}>
    <form
      edits={edit @draft}
      key={Int(bug.id)}
      on.submit={
        await Server.bugs.update(bug.id, form)
        await on.close()
      }
    >
      <h2>"Edit a bug"</h2>
      <BugFields draft={edit @draft} starts_at_fix={bug.status() is :open}/>
      <footer>
        <button class="primary">"Save"</button>
        <button type="button" on.click={on.close()}>"Cancel"</button>
        if may_delete {
          <button
            type="button"
            class="ghost danger end"
            on.click={
              if await dialog.confirm(
                "Delete “{bug.title}”?",
                accept: "Delete",
                is_destructive: true,
              ) {
                await Server.bugs.delete(@decision.seen)
              }
            }
          >
            "Delete bug"
          </button>
        }
      </footer>
    </form>
  </dialog.AlertDialog>
}

view BugFields(edit draft: Draft<BugDetails>, starts_at_fix: Bool) {
  <LibraryField name={edit @draft.library}/>
  <Field label="What goes wrong" value={edit @draft.title} required autocomplete="off"/>
  <Field
    label="Link to the issue"
    value={edit @draft.link}
    inputmode="url"
    placeholder="https://"
    hint="Optional."
  />
  <Field
    label="Fixed in version"
    value={edit @draft.fixed_in}
    autofocus={starts_at_fix}
    autocomplete="off"
    hint="The first version that has the fix. Leave it blank until there is one."
  />
}

view LibraryField(edit name: Draft<LibraryName>) {
  live listed = Server.libraries.list()
  live matches =
    (@listed else []).map(it => Text(it.name)).filter(it => text_search.contains(it, @name.text()))

  <div class="field">
    <label for="bug-library">"Library"</label>
    <combobox.Combobox
      id="bug-library"
      text={@name.text()}
      options={@matches}
      no_options="It isn't listed yet, so it will be added."
      form-part={edit @name}
      required
      on.input={editing.enter(edit @name, value)}
      on.pick={editing.enter(edit @name, value)}
    >
      view row(match_name) { {match_name} }
    </combobox.Combobox>
  </div>
}
