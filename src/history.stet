// Who changed which loss or return period, so that the chief modeler can trace a figure before
// publishing it.
import server/backend { Request, Tx, User }
import ../share/worksheet { Loss }
import ./access
import ./account
import ./state { SavedChange, State, database, sealed }

// The names are copied, so the record still makes sense after a renaming or a removal. A return
// period has no branch.
pub fn record(
  edit db: State,
  edit tx: Tx,
  cover_id: Str,
  event: Str,
  branch: Text?,
  before: Loss?,
  after: Loss?,
) {
  if before == after { return }
  change = SavedChange { author_id: tx.user_id, at: tx.now, event, branch, before, after }
  db.changes.insert((cover_id, tx.new_id()), sealed(change))
}

pub data Change {
  key id: Text,
  author: Text,
  author_email: Text,
  at: Moment,
  event: Text,
  branch: Text?,  // none for a return period
  before: Loss?,
  after: Loss?,
}

// `latest` has the newest first, and may be fewer than the `total`.
pub data History { latest: List<Change>, total: Int }

const shown_changes = 1_000

// People choose their own names, so only the address says for sure who an author is.
export query of_cover(user: User, request: Request, cover_id: Text) -> History {
  (named, total) = database.read(request, db => {
    saved = access.latest_changes(db, user, cover_id, shown_changes)
    (
      saved.map(((id, change)) => (id, account.name_of(db, change.author_id), change)),
      db.changes.count_under(cover_id),
    )
  })

  // These are read last, so that they have every author.
  accounts = database.members()
  latest = named.map(((id, author, saved)) => {
    SavedChange { author_id, at, event, branch, before, after } = saved
    member = accounts.get(author_id) else panic("only someone who has never signed in is removed")
    Change { id, author, author_email: member.name, at, event, branch, before, after }
  })

  History { latest, total }
}
