// The screens that record a workaround and edit one.
import drafts
import editing { Draft }
import icons { Icon }
import router
import text_search
import extra/code_view
import widgets/combobox { Option }
import ../../share/register { Bug, BugId }
import ../../share/workaround { Details, WorkaroundId, after_merges, tag }
import ../../src/bugs { BugChoices }
import ../../src/workarounds
import ./bug_dialogs { NewBugDialog }
import ./layout { Field, Shell }

// Each screen declares its own draft. If its first value, its key or its Autosave name changes, the
// drafts that people have on their devices can't be put back.

view NewWorkaround() at "/workarounds/new" in Shell {
  live choices = await Server.bugs.choices()
  var draft = Draft<Details>.blank()

  <title>"Record a workaround"</title>
  <h1>"Record a workaround"</h1>
  <WorkaroundForm
    draft={edit @draft}
    choices={@choices}
    save_label="Record workaround"
    cancel_to="/workarounds"
    edits={edit @draft}
    key={1}
    on.submit={
      id = await Server.workarounds.add(form)
      form.reset()
      router.push("/workarounds/{Int(id)}")
    }
  >
    <drafts.Autosave name="new workaround"/>
  </WorkaroundForm>
}

view EditWorkaround(id: WorkaroundId) at "/workarounds/{id}/edit" in Shell {
  live record = await Server.workarounds.get(id)
  live choices = await Server.bugs.choices()
  var draft = Draft.of(@record.details)

  <title>"Edit {tag(id)}"</title>
  <h1>"Edit {tag(id)}"</h1>
  <WorkaroundForm
    draft={edit @draft}
    choices={@choices}
    save_label="Save"
    cancel_to="/workarounds/{Int(id)}"
    edits={edit @draft}
    key={Int(id)}
    on.submit={
      await Server.workarounds.update(id, form)
      router.push("/workarounds/{Int(id)}")
    }
  >
    <drafts.Autosave name="workaround {Int(id)}"/>
  </WorkaroundForm>
}

// `children` go between the fields and the buttons.
view WorkaroundForm(
  edit draft: Draft<Details>,
  choices: BugChoices,
  save_label: Str,
  cancel_to: Href,
  children: view(),
  ...form,
) {
  var is_adding_bug = false
  var newest_bug: BugId? = none

  <form class="long-form" ...>
    <Fields draft={edit @draft}>
      // A new bug ends the search, and only a new key clears a MultiSelect's text.
      <BugPicker key={@newest_bug} chosen={edit @draft.bug_ids} choices={choices}/>
      <button type="button" on.click={@is_adding_bug = true}>
        <Icon name={icons.plus}/>"New bug"
      </button>
    </Fields>
    children()
    <footer>
      <button class="primary">{save_label}</button>
      <button
        type="button"
        on.click={
          form.reset()
          router.push(cancel_to)
        }
      >
        "Cancel"
      </button>
    </footer>
  </form>
  if @is_adding_bug {
    <NewBugDialog
      on.add={
        @draft.bug_ids.push(Draft.of(value))
        @newest_bug = value
      }
      on.close={@is_adding_bug = false}
    />
  }
}

// `children` are the controls for "Bugs behind it".
view Fields(edit draft: Draft<Details>, children: view()) {
  <Field
    label="What it does"
    value={edit @draft.title}
    placeholder="Retry the upload once after a reset"
    required
    autocomplete="off"
  />
  <Field
    label="Where it is"
    value={edit @draft.location}
    placeholder="src/upload/client.ts"
    class="path"
    required
  />
  <div class="field">
    <label for="bugs">"Bugs behind it"</label>
    <div class="picker">children()</div>
    <small>"It can be removed once all of these are fixed in the versions we use."</small>
  </div>
  <div>
    <label>
      "Notes"
      <textarea aria-label="Notes" rows="3" value={edit @draft.notes}></textarea>
      <small>"Optional. How to take it out, and what to test afterward."</small>
    </label>
  </div>
  <div class="field">
    <label for="code">"The code"</label>
    <code_view.DraftCodeField id="code" value={edit @draft.code} line_numbers={false}/>
    <small>"Optional. It's handy if the workaround ever has to be put back."</small>
  </div>
}

const max_suggestions = 50

// Words that are left in the search are a bug that the person meant to add, so they stop the form.
// The form drops a field's message when its `form-value` changes, so a pick has to change that too.
view BugPicker(edit chosen: Draft<List<BugId>>, choices: BugChoices) {
  var search = ""

  // The draft may still have a duplicate, which the server replaces in the same way.
  live current = after_merges(@chosen.filter_map(id => id.value()), choices.merges)
  live options = choices.bugs.map(bug => option_for(bug.id, choices.bugs))
  live matches =
    @options.filter(option => @search.words().all(word => text_search.contains(option.label, word)))

  // Enter picks a bug. When there's none to pick, the browser would send the form.
  <div on.keydown={if event.key == "Enter" and event.in_text_field { event.prevent_default() }}>
    <combobox.MultiSelect
      id="bugs"
      placeholder="Search the recorded bugs"
      chosen={@current.map(id => option_for(id, choices.bugs))}
      options={@matches[..min(@matches.size, max_suggestions)]}
      no_options="No recorded bug matches. Add it with New bug."
      form-part={edit @chosen}
      form-value="{@chosen.size} {@search}"
      form-problem={if not @search.is_blank() { "Pick a bug from the list, or clear the search." }}
      on.search={@search = value}
      on.change={@chosen.set(
        value.filter_map(option => option.value.to_int()).map(number => BugId(number))
      )}
    />
  </div>
}

fn option_for(id: BugId, known_bugs: [Bug]) -> Option {
  bug = known_bugs.first_where(it => it.id == id)
    else return Option { value: "{Int(id)}", label: "A deleted bug" }
  Option { value: "{Int(id)}", label: "{bug.library.name}: {bug.title}" }
}
