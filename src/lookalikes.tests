// Wherever two rows mustn't share a name, it's what a reader sees that counts. Add any new place
// to `Place`.
import calls { Edit }
import server/scenarios { Reply }
import ../share/register { BugDetails, LibraryName, Title }
import ./account { UserName }
import ./bugs
import ./helpers/accounts { maintainer }
import ./helpers/records { add_bug }
import ./libraries
import ./main { play }
import ./people

type Place = invitation | own_name | new_library | renamed_library | new_bug | edited_bug

table Gap     | text: Str {
  space       | " "
  two_spaces  | "  "
  tab         | "\t"
  new_line    | "\n"
  no_break    | "\u{a0}"
  thin        | "\u{2009}"
  ideographic | "\u{3000}"
}

table Hidden       | text: Str {
  zero_width_space | "\u{200b}"
  joiner           | "\u{200d}"
  soft_hyphen      | "\u{ad}"
  direction_mark   | "\u{200e}"
  byte_order_mark  | "\u{feff}"
  variation        | "\u{fe0f}"
  tag              | "\u{e0041}"
}

// A way to write "Zoë Lee". `hidden` goes before the piece with its number.
data Spelling {
  start: Gap?,
  middle: Gap,
  end: Gap?,
  is_upper: Bool,
  has_loose_accent: Bool,
  hidden: List<(u8, Hidden)>,
} where hidden.size <= 3

fn Spelling.text(self) -> Text {
  letters: [Str] = if @is_upper { ["ZO", "E", "Ë", "LEE"] } else { ["Zo", "e", "ë", "Lee"] }
  accented: [Str] = if @has_loose_accent { [letters[1], "\u{308}"] } else { [letters[2], ""] }
  pieces: [Str] = [
    @start?.text else "", letters[0], accented[0], accented[1], @middle.text, letters[3],
    @end?.text else "", "",
  ]

  var text = ""
  for position, piece in pieces {
    for (at, hidden) in @hidden {
      if Int(at) % pieces.size == position { text.add(hidden.text) }
    }

    text.add(piece)
  }

  text
}

// Gives one row the first name, and returns whether another can then have the second.
fn takes_both(place: Place, first: Str, second: Str) -> Bool {
  max = maintainer()
  person: UserName = UserName.of(second) else never
  library: LibraryName = LibraryName.of(second) else never
  bug = BugDetails { library: "react", title: Title.of(second) else never }
  max.send(Server.people.invite(UserName.of(first) else never, "zoe@example.com", :developer))
  _ = max.send(Server.libraries.add(LibraryName.of(first) else never, none))
  _ = add_bug(max, "react", Title.of(first) else never, "")

  reply: Reply = match place {
    :invitation => max.post_call(Server.people.invite(person, "other@example.com", :developer))
    :own_name => max.post_call(Server.account.rename(Edit.of("Maintainer", person)))
    :new_library => max.post_call(Server.libraries.add(library, none))
    :renamed_library => {
      id = max.send(Server.libraries.add("vite", none))
      max.post_call(Server.libraries.rename(id, Edit.of("vite", library)))
    }
    :new_bug => max.post_call(Server.bugs.add(bug))
    :edited_bug => {
      id = add_bug(max, "react", "Flicker", "")
      max.post_call(Server.bugs.update(id, Edit.of(BugDetails { ..bug, title: "Flicker" }, bug)))
    }
  }

  expect reply.status() is 200 | 400
  reply.status() == 200
}

test "two spellings that read the same are one name" (
  place: Place,
  first: Spelling,
  second: Spelling,
) with scenarios {
  set_time_limit(2m)
  play(() => { expect not takes_both(place, first.text(), second.text()) })
}

test "names that read differently are both accepted" with scenarios {
  set_time_limit(2m)
  (place, other) = (Place.all[each(0..Place.all.size)], each("Zoe Lee", "ZoëLee", "Zoë-Lee", "李"))
  play(() => { expect takes_both(place, "Zoë Lee", other) })
}

test "a bug joins the library whose name reads the same" (first: Spelling, second: Spelling)
    with scenarios {
  set_time_limit(2m)
  play(() => {
    max = maintainer()
    id = max.send(Server.libraries.add(LibraryName.of(first.text()) else never, none))
    _ = add_bug(max, LibraryName.of(second.text()) else never, "Flicker", "")
    expect max.send(Server.bugs.list()).map(it => it.library.id) == [id]
  })
}
