// Who changed which loss or return period, so that the chief modeler can trace a figure before
// publishing it.
import server/backend { Request, Tx, User }
import ../share/worksheet { Loss, Period }
import ./access
import ./account
import ./state { SavedChange, State, database, sealed }

// A blank is none.
pub type FigureChange =
  | loss(branch: Text, before: Loss?, after: Loss?)
  | period(before: Period?, after: Period?)

// The names are copied, so the record still makes sense after a renaming or a removal.
pub fn record(edit db: State, edit tx: Tx, cover_id: Str, event: Str, figure: FigureChange) {
  (branch, before, after) = figure.as_saved()
  if before == after { return }
  change = SavedChange { author_id: tx.user_id, at: tx.now, event, branch, before, after }
  db.changes.insert((cover_id, tx.new_id()), sealed(change))
}

// Earlier builds saved a return period in a loss's fields, with no branch. That layout is kept so
// that no store needs converting, and only these two functions know of it.
fn FigureChange.as_saved(self) -> (Text?, Loss?, Loss?) {
  match self {
    :loss(branch, before, after) => (branch, before, after)
    :period(before, after) => (none, before.map(it => Loss(it)), after.map(it => Loss(it)))
  }
}

fn FigureChange.from_saved(saved: SavedChange) -> FigureChange {
  match saved.branch {
    some(branch) => :loss(branch, saved.before, saved.after)
    none => :period(saved.before.map(it => Period(it)), saved.after.map(it => Period(it)))
  }
}

pub data Change {
  key id: Text,
  author: Text,
  author_email: Text,
  at: Moment,
  event: Text,
  figure: FigureChange,
}

// `latest` has the newest first, and may be fewer than the `total`.
pub data History { latest: List<Change>, total: Int }

const shown_changes = 1_000

// People choose their own names, so only the address says for sure who an author is.
export query of_cover(user: User, request: Request, cover_id: Text) -> History {
  (named, total) = database.read(request, db => {
    saved = access.latest_changes(db, user, cover_id, shown_changes)
    (
      saved.map(((id, change)) => (id, account.name_of(db, change.author_id), change)),
      db.changes.count_under(cover_id),
    )
  })

  // These are read last, so that they have every author.
  accounts = database.members()
  latest = named.map(((id, author, saved)) => {
    SavedChange { author_id, at, event, .. } = saved
    member = accounts.get(author_id) else panic("only someone who has never signed in is removed")
    Change {
      id,
      author,
      author_email: member.name,
      at,
      event,
      figure: FigureChange.from_saved(saved),
    }
  })

  History { latest, total }
}
