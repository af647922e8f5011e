// Every library that the team has listed.
import ../../src/libraries
import ./layout { Field, Shell }

view LibrariesScreen() at "/libraries" in Shell {
  live listed = await Server.libraries.list()

  <title>"Libraries"</title>
  <h1>"Libraries"</h1>
  <ul class="list">
    for library in @listed { <li>{library.name}</li> }
  </ul>
  <form
    on.submit={
      _ = await Server.libraries.add(form)
      form.reset()
    }
  >
    <Field label="Name" name="name" required/>
    <Field label="Version in use" name="in_use"/>
    <button class="primary">"Add library"</button>
  </form>
}
