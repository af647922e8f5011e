// One entry in the team's history.
import ./preview { Effect }
import ./workaround { WorkaroundId }

pub type Topic = workaround | removal | comeback | bug | fix | library | version | merge

// What a merge, or a change of a version or a fix, did to one workaround.
pub data Consequence { key id: WorkaroundId, title: Text, effect: Effect }

// `text` follows the person's name, as in "removed W-3". It's written when the change is made, so
// it keeps the names and the versions of that time.
pub data Change {
  topic: Topic,
  text: Text,
  subject: WorkaroundId? = none,
  consequences: List<Consequence> = [],
}

pub data Entry { key number: Int, person: Text, at: Moment, change: Change }

// `next` is what to pass as `before` for older entries, if there are any.
pub data HistoryPage { entries: List<Entry>, next: Text? }
