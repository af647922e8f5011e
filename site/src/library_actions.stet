// A maintainer's buttons for renaming and deleting a library.
import calls
import editing { Draft }
import icons { Icon }
import router
import widgets/dialog
import ../../share/register { Library }
import ../../src/libraries
import ./layout { Field }

pub view LibraryActions(library: Library, may_delete: Bool) {
  live decision = calls.deciding_on(library)
  var is_renaming = false

  if may_delete {
    <button
      class="ghost"
      on.click={
        if await dialog.confirm("Delete {library.name}?", accept: "Delete", is_destructive: true) {
          await Server.libraries.delete(@decision.seen)
          router.replace("/libraries")
        }
      }
    >
      <Icon name={icons.trash}/>
      "Delete library"
    </button>
  }
  <button class="ghost" on.click={@is_renaming = true}><Icon name={icons.pencil}/>"Rename"</button>
  if @is_renaming {
    <RenameDialog library={library} on.close={@is_renaming = false}/>
  }
}

view RenameDialog(library: Library, on.close) {
  var draft = Draft.of(library.name)

  <dialog.Dialog aria-label="Rename a library" on.close={on.close()}>
    <form
      edits={edit @draft}
      key={Int(library.id)}
      on.submit={
        await Server.libraries.rename(library.id, form)
        await on.close()
      }
    >
      <h2>"Rename {library.name}"</h2>
      <Field label="Name" value={edit @draft} required autocomplete="off"/>
      <footer>
        <button class="primary">"Save"</button>
        <button type="button" on.click={on.close()}>"Cancel"</button>
      </footer>
    </form>
  </dialog.Dialog>
}
