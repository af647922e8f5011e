// The dialogs that record a bug and edit one, which is also how a fix is noted.
import calls
import editing { Draft }
import icons { Icon }
import text_search
import widgets/combobox
import widgets/dialog
import ../../share/fix { TypedFix, in_words, max_fixes }
import ../../share/register { Bug, BugDetails, BugId, Library, LibraryName }
import ../../share/workaround { Workaround }
import ../../src/bugs
import ../../src/libraries
import ./layout { Field }
import ./merging { MergeButton }

pub view NewBugDialog(library: Library? = none, on.add: BugId, on.close) {
  // A preset follows what it reads. If it took up a rename, LibraryField would take the new name
  // for one that was typed, and send no number.
  var library_at_start = library
  var draft = Draft<BugDetails>.blank().preset((edit new) => {
    if @library_at_start is some(it) { new.library.set(it.name) }
    _ = new.fixes.add()
  })

  <dialog.AlertDialog aria-label="Record a bug" on.close={on.close()}>
    <form
      edits={edit @draft}
      key={1}
      on.submit={
        id = await Server.bugs.add(form)
        await on.add(id)
        await on.close()
      }
    >
      <h2>"Record a bug"</h2>
      <BugFields draft={edit @draft} library_at_start={@library_at_start} starts_at_fix={false}/>
      <footer>
        <button class="primary">"Record bug"</button>
        <button type="button" on.click={on.close()}>"Cancel"</button>
      </footer>
    </form>
  </dialog.AlertDialog>
}

// Which bug a screen is editing. `known_bugs` has them all, so that the dialog stays if a teammate
// moves its bug off the screen. Without the `register`, it doesn't offer to delete one.
pub helper bug_editor(known_bugs: [Bug], register: [Workaround]? = none) {
  var id: BugId? = none
  pub live bug: Bug? = known_bugs.first_where(it => it.id == @id)

  pub live may_delete =
    @id is some(id) and register is some(all) and not all.any(it => it.has_bug(id))

  pub fn open(bug_id: BugId) { @id = bug_id }
  pub fn close() { @id = none }
}

pub view EditBugDialog(editor: bug_editor) {
  bug = editor.bug else return

  <BugDialog key={Int(bug.id)} bug={bug} may_delete={editor.may_delete} on.close={editor.close()}/>
}

view BugDialog(bug: Bug, may_delete: Bool, on.close) {
  var draft = Draft.of(bug.details()).preset((edit new) => {
    if bug.status() is :open and bug.fixes.size < max_fixes { _ = new.fixes.add() }
  })

  var fixes_at_start = bug.fixes
  live decision = calls.deciding_on(bug)

  <dialog.AlertDialog aria-label="Edit a bug" on.close={on.close()}>
    <form
      edits={edit @draft}
      key={Int(bug.id)}
      on.submit={
        await Server.bugs.update(bug.id, form)
        await on.close()
      }
    >
      <h2>"Edit a bug"</h2>
      <BugFields draft={edit @draft} starts_at_fix={bug.status() is :open}/>

      // In a clash the form asks whose list to keep, but doesn't show the teammate's.
      if bug.fixes != @fixes_at_start {
        <p class="alert warning their-fixes" role="status">
          if bug.fixes.is_empty() {
            "The fixes were all taken back while you were editing."
          } else {
            "The fixes changed to “{in_words(bug.fixes)}” while you were editing."
          }
        </p>
      }
      <footer>
        <button class="primary">"Save"</button>
        <button type="button" on.click={on.close()}>"Cancel"</button>
        <MergeButton bug={bug}/>
        if may_delete {
          <button
            type="button"
            class="ghost danger"
            on.click={
              if await dialog.confirm(
                "Delete “{bug.title}”?",
                accept: "Delete",
                is_destructive: true,
              ) {
                await Server.bugs.delete(@decision.seen)
              }
            }
          >
            "Delete bug"
          </button>
        }
      </footer>
    </form>
  </dialog.AlertDialog>
}

view BugFields(
  edit draft: Draft<BugDetails>,
  library_at_start: Library? = none,
  starts_at_fix: Bool,
) {
  <LibraryField name={edit @draft.library} library_at_start={library_at_start}/>
  <Field label="What goes wrong" value={edit @draft.title} required autocomplete="off"/>
  <Field
    label="Link to the issue"
    value={edit @draft.link}
    inputmode="url"
    placeholder="https://"
    hint="Optional."
  />
  <FixFields rows={edit @draft.fixes} starts_here={starts_at_fix}/>
}

view FixFields(edit rows: Draft<List<TypedFix>>, starts_here: Bool) {
  <div class="field" role="group" aria-label="Fixes" tabindex="-1" form-part={edit @rows}>
    for i, _ in @rows key i {
      // A screen reader has to tell the rows apart.
      which = if i == 0 { "" } else { ", fix {i + 1}" }
      <div class="fix-row">
        <label>
          <span class.sr-only={i > 0}>"Fixed in version"</span>
          <input
            id="fix-{i}"
            aria-label="Fixed in version{which}"
            value={edit @rows[i].version}
            autofocus={starts_here and i == @rows.size - 1}
            autocomplete="off"
          />
        </label>
        <label>
          <span class.sr-only={i > 0}>"Missing again from"</span>
          <input
            aria-label="Missing again from{which}"
            value={edit @rows[i].end}
            placeholder="no end"
            autocomplete="off"
          />
        </label>
        <button
          type="button"
          class="ghost icon"
          aria-label="Take back fix {i + 1}"
          on.click={
            // The next row moves up, where a double click would take it too.
            if event.click_count <= 1 { _ = @rows.remove(i) }
          }
        >
          <Icon name={icons.x}/>
        </button>
      </div>
    }
    <div>
      <button
        type="button"
        class="small"
        disabled={@rows.size >= max_fixes}
        on.click={
          _ = @rows.add()
          Window.focus("fix-{@rows.size - 1}")
        }
      >
        <Icon name={icons.plus}/>"Add a fix"
      </button>
    </div>
    <small>
      "Optional, and up to {max_fixes}. A fix counts from its version on, so give a backport an end, such as 5.0 for 4.2.11."
    </small>
  </div>
}

// A library that's filled in or picked is sent by its number, since its name may change. One that
// an edit begins with needs none, since the form follows its name as it does any saved value.
view LibraryField(edit name: Draft<LibraryName>, library_at_start: Library?) {
  live listed = Server.libraries.list()
  var library = library_at_start

  // A teammate's move of the bug can put another library's name in the draft.
  live library_id = if @library?.name == @name.text() { @library?.id } else { none }
  live text =
    Text((@listed else []).first_where(it => it.id == @library_id)?.name else @name.text())
  live matches = (@listed else []).filter(it => text_search.contains(it.name, @text))

  fn enter(typed: Str, picked: Library?) {
    editing.enter(edit @name, typed)
    @library = picked
  }

  <div class="field">
    <label for="bug-library">"Library"</label>
    <input type="hidden" name="library_id" value={@library_id}/>
    <combobox.Combobox
      id="bug-library"
      text={@text}
      options={@matches}
      no_options={
        if @library_id is none { "It isn't listed yet, so it will be added." } else { "" }
      }
      form-part={edit @name}
      required
      on.input={enter(value, none)}
      on.pick={enter(value.name, value)}
    >
      view row(option) { {option.name} }
    </combobox.Combobox>
  </div>
}
