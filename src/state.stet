// What the server saves. The tables are private to this module, whose parts say who may read them
// (access.stet), how they're changed (saving.stet), what every change has to obey (rules.stet) and
// how claims speak of them (promises.stet).
part access, promises, rules, saving

import calls
import server/backend { Tx, User }
import server/members
import server/saved_state
import server/store
import ../share/entry { Change, Entry, HistoryPage }
import ../share/fix { Fix, are_sound }
import ../share/preview
import ../share/register { Bug, BugId, Library, LibraryId, LibraryName, Link, Merge, Move, Title }
import ../share/version { Version }
import ../share/workaround {
  Details, Reference, Removal, Revision, Workaround, WorkaroundId, are_heirs, merged, tag,
}
import ./roles { Role }
import ./spelling { name_key }

pub type UserName = Text
  where not it.is_blank() and it.char_count() <= 100, "Enter a name of up to 100 characters."

pub data NameIndexes { name: store.Index<Text> }

// The key isn't unique, since an earlier release let two people share a name, and a server that has
// such a pair still has to start. rules.stet lets no more be made.
pub NameIndexes is store.Indexes<Text, UserName> {
  fn add_keys(edit self, _user_id: Text, name: UserName) { @name.add(name_key(name)) }
}

// `sender_id` is whoever sent it last.
data SavedInvitation { sender_id: Text }

data InvitationIndexes { sender: store.Index<Text> }

InvitationIndexes is store.Indexes<Text, SavedInvitation> {
  fn add_keys(edit self, _invitee_id: Text, invitation: SavedInvitation) {
    @sender.add(invitation.sender_id)
  }
}

pub data SavedLibrary { name: LibraryName, in_use: Version? }

pub data LibraryIndexes { name: store.Index<Text> }

// This key isn't unique either, for the same reason.
pub LibraryIndexes is store.Indexes<LibraryId, SavedLibrary> {
  fn add_keys(edit self, _id: LibraryId, library: SavedLibrary) {
    @name.add(name_key(library.name))
  }
}

pub data SavedBug { library_id: LibraryId, title: Title, link: Link?, fixes: List<Fix> }

pub SavedBug is store.Row {
  version = 2

  fn upgrade(take old: SavedBugV1) -> SavedBug {
    fixes: List<Fix> = if old.fixed_in is some(version) { [Fix { version }] } else { [] }
    SavedBug { library_id: old.library_id, title: old.title, link: old.link, fixes }
  }
}

// A bug as it was saved when it could have only one fix.
data SavedBugV1 { library_id: LibraryId, title: Title, link: Link?, fixed_in: Version? }

pub SavedBugV1 is store.Row

pub data BugIndexes { library: store.Index<LibraryId> }

pub BugIndexes is store.Indexes<BugId, SavedBug> {
  fn add_keys(edit self, _id: BugId, bug: SavedBug) { @library.add(bug.library_id) }
}

// It's kept for good, since a draft may still have the duplicate.
data SavedMerge { duplicate: BugId, kept: BugId } where duplicate != kept

pub data SavedRemoval { remover_id: Text, removed_at: Moment, reference: Reference }

pub data SavedWorkaround {
  details: Details,
  author_id: Text,
  recorded_at: Moment,
  revision: Int = 1,
  removal: SavedRemoval? = none,
}

pub data WorkaroundIndexes { bug: store.Index<BugId> }

pub WorkaroundIndexes is store.Indexes<WorkaroundId, SavedWorkaround> {
  fn add_keys(edit self, _id: WorkaroundId, saved: SavedWorkaround) {
    claim every id: BugId {
      @bug.has(id) == ((old @bug).has(id) or saved.details.bug_ids.has(id))
    }

    for id in saved.details.bug_ids { @bug.add(id) }
  }
}

// `concerns` has each workaround whose own history shows this entry.
data SavedEntry { user_id: Text, at: Moment, change: Change, concerns: List<WorkaroundId> }

data EntryIndexes { workaround: store.Index<WorkaroundId> }

EntryIndexes is store.Indexes<Int, SavedEntry> {
  fn add_keys(edit self, _number: Int, entry: SavedEntry) {
    for id in entry.concerns { @workaround.add(id) }
  }
}

pub type State {
  // by user id
  names: store.Table<Text, UserName, store.InMemory, NameIndexes> = store.Table(),

  // The unaccepted ones, by the invitee's id. One from before senders were recorded has no row.
  invitations: store.Table<Text, SavedInvitation, store.InMemory, InvitationIndexes> =
    store.Table(),
  libraries: store.Table<LibraryId, SavedLibrary, store.InMemory, LibraryIndexes> = store.Table(),
  bugs: store.Table<BugId, SavedBug, store.InMemory, BugIndexes> = store.Table(),
  workarounds: store.Table<WorkaroundId, SavedWorkaround, store.InMemory, WorkaroundIndexes> =
    store.Table(),
  merges: store.Table<Int, SavedMerge> = store.Table(),                                 // from 1
  history: store.Table<Int, SavedEntry, store.InMemory, EntryIndexes> = store.Table(),  // from 1

  // An id is never given out twice, so an old link can't lead to something else.
  last_library_id: Int = 0,
  last_bug_id: Int = 0,
  last_workaround_id: Int = 0,
}

pub State is store.Tables

pub const database = saved_state.Database<State>.new()

// Users sign in with an email address that they've shown is theirs. Their session is in a cookie.
pub const store_options: saved_state.Options = saved_state.Options {
  members: members.Options {
    token_transport: :cookie,
    names: :confirmed_emails,
    top_role: Role.maintainer.rank(),  // so that a maintainer who leaves can be removed by another
  },
}
