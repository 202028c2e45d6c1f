// Proves that what a branch head reads doesn't depend on what's edited later. Nothing calls this.
import server/backend { User }
import ./access { heads }
import ./charges
import ./state { State }

// A statement depends only on its own version, and on whether the user heads the branch. So it
// stays the same through any edit, any renaming of a branch or a person, and any later version.
pub proof fn statement_stays_fixed(
  before: State,
  after: State,
  user: User,
  cover_id: Str,
  version: Int,
  branch_id: Str,
) {
  require identical(
    before.publications.row((cover_id, version)),
    after.publications.row((cover_id, version)),
  )
  require heads(before, user, branch_id) == heads(after, user, branch_id)
  claim access.statement(before, user, cover_id, version, branch_id)
    == access.statement(after, user, cover_id, version, branch_id)
}

// Whatever is done to the covers, events, losses, history and people's names, the two queries that
// give a head figures send the same replies and refusals as before.
pub fn ignores_working_figures(
  edit db: State,
  take edited: State,
  user: User,
  cover_id: Text,
  version: Int,
  branch_id: Text,
) -> ProofOnly<Bool> fails nothing {
  claim result

  listed = outcome(() => charges.mine(user, db))
  opened = outcome(() => charges.open(user, db, cover_id, version, branch_id))

  // A new table won't compile until it's listed here.
  State { names, covers, events, changes, branches: _, publications: _ } = take edited
  db.names = names
  db.covers = covers
  db.events = events
  db.changes = changes

  listed_after = outcome(() => charges.mine(user, db))
  opened_after = outcome(() => charges.open(user, db, cover_id, version, branch_id))
  proof_only(identical(listed_after, listed) and identical(opened_after, opened))
}

type Outcome<T, E> = replied(T) | refused(E)

fn outcome<T, E>(query: fn() -> T fails E) -> Outcome<T, E> {
  :replied(query() catch refusal { return :refused(refusal) })
}
