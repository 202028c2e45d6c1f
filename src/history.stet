// Who changed which loss, so that the chief modeler can trace a figure before publishing it.
import server/backend { Tx, User }
import ../share/worksheet { Loss }
import ./access
import ./account
import ./state { SavedChange, State, sealed }

// The names are copied, so the record still makes sense after a renaming or a removal.
pub fn record(
  edit db: State,
  edit tx: Tx,
  cover_id: Str,
  event: Str,
  branch: Str,
  before: Loss?,
  after: Loss?,
) {
  if before == after { return }
  change = SavedChange { author_id: tx.user_id, at: tx.now, event, branch, before, after }
  db.changes.insert((cover_id, tx.new_id()), sealed(change))
}

pub data Change {
  key id: Text,
  author: Text,
  at: Moment,
  event: Text,
  branch: Text,
  before: Loss?,
  after: Loss?,
}

// `latest` has the newest first, and may be fewer than the `total`.
pub data History { latest: List<Change>, total: Int }

const shown_changes = 1_000

export query of_cover(user: User, db: State, cover_id: Text) -> History {
  latest = access.latest_changes(db, user, cover_id, shown_changes).map(((id, saved)) => {
    SavedChange { author_id, at, event, branch, before, after } = saved
    Change { id, author: account.name_of(db, author_id), at, event, branch, before, after }
  })

  History { latest, total: db.changes.count_under(cover_id) }
}
