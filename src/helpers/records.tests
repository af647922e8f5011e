// Libraries, bugs and workarounds for a scene, by calls to the server. A library is named as it's
// listed, and a bug by its summary.
import calls { Edit, Seen }
import server/scenarios { TestClient }
import ../../share/entry { Entry }
import ../../share/helpers { typed, version }
import ../../share/register { Bug, BugDetails, BugId, Library, LibraryName, Move, Title }
import ../../share/workaround { Details, Revision, Standing, WorkaroundId, tag }
import ../bugs
import ../history
import ../libraries
import ../workarounds
import ./accounts { maintainer }

// ## Libraries

pub fn library_named(client: TestClient, name: Str) -> Library {
  copy (client.send(Server.libraries.list()).first_where(it => it.name == name) else never)
}

pub fn move_to(client: TestClient, name: Str, to: Str) -> Move {
  Move { library: library_named(client, name), to: version(to) }
}

pub fn set_version(client: TestClient, name: Str, to: Str) {
  client.send(Server.libraries.set_versions([move_to(client, name, to)]))
}

// ## Bugs

// `fixes` is a list such as "4.2.11 until 5.0; 5.0.3", or blank for none.
pub fn add_bug(client: TestClient, library: LibraryName, title: Title, fixes: Str) -> BugId {
  client.send(Server.bugs.add(BugDetails { library, title, fixes: typed(fixes) }))
}

// We use react 18.2. A has the fix 18.3, B has none, and C has 18.1.
pub fn add_react_bugs(client: TestClient) -> (BugId, BugId, BugId) {
  a = add_bug(client, "react", "A", "18.3")
  (b, c) = (add_bug(client, "react", "B", ""), add_bug(client, "react", "C", "18.1"))
  set_version(maintainer(), "react", "18.2")
  (a, b, c)
}

pub fn bug_titled(client: TestClient, title: Str) -> Bug {
  copy (client.send(Server.bugs.list()).first_where(it => it.title == title) else never)
}

// What a screen that's opened now would send to delete or merge it.
pub fn seen_bug(client: TestClient, title: Str) -> Seen<Bug> { Seen.of(bug_titled(client, title)) }

pub fn note_fix(client: TestClient, title: Str, fixes: Str) {
  bug = bug_titled(client, title)
  noted = BugDetails { ..bug.details(), fixes: typed(fixes) }
  _ = client.send(Server.bugs.update(bug.id, Edit.of(bug.details(), noted)))
}

pub fn move_bug(client: TestClient, title: Str, library: LibraryName) {
  bug = bug_titled(client, title)
  moved = BugDetails { ..bug.details(), library }
  _ = client.send(Server.bugs.update(bug.id, Edit.of(bug.details(), moved)))
}

pub fn merge(client: TestClient, duplicate: Str, kept: Str) {
  client.send(Server.bugs.merge(seen_bug(client, duplicate), seen_bug(client, kept)))
}

// ## Workarounds

pub fn add_workaround(client: TestClient, title: Title, bug_ids: List<BugId>) -> WorkaroundId {
  client.send(Server.workarounds.add(Details { title, location: "src/app.ts", bug_ids }))
}

pub fn standing_of(client: TestClient, id: WorkaroundId) -> Standing {
  client.send(Server.workarounds.get(id)).workaround.standing()
}

// The titles of each workaround's bugs, from W-1 on.
pub fn causes(client: TestClient) -> List<Text> {
  client.send(Server.workarounds.list())
    .reversed()
    .map(it => { it.bugs.map(bug => Text(bug.title)).join(" ") })
}

// What a screen that's opened now would send with a decision.
pub fn as_seen(client: TestClient, id: WorkaroundId) -> Seen<Revision> {
  Seen.of(client.send(Server.workarounds.get(id)).workaround.revision)
}

pub fn set_bugs(client: TestClient, id: WorkaroundId, bug_ids: List<BugId>) {
  saved = client.send(Server.workarounds.get(id)).details
  _ = client.send(Server.workarounds.update(id, Edit.of(saved, Details { ..saved, bug_ids })))
}

pub fn remove(client: TestClient, id: WorkaroundId) {
  client.send(Server.workarounds.mark_removed(as_seen(client, id), ""))
}

// ## The history

// Its first page, with the newest first.
pub fn entries(client: TestClient) -> List<Entry> { client.send(Server.history.page(none)).entries }

// Oldest first, as in "ann noted that react 19 fixes “A” [frees W-1]".
pub fn lines(entries: [Entry]) -> List<Text> {
  entries.reversed().map(entry => {
    effects = entry.change.consequences.map(it => " [{it.effect.name} {tag(it.id)}]")
    "{entry.person} {entry.change.text}{effects.join("")}"
  })
}
