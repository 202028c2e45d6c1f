// Who may see and do what. Queries and mutations ask these functions, and don't test the user
// themselves.
import calls
import server/backend { User }
import server/private_rows { Private, Reader }
import ../share/comparing { Comparison }
import ../share/worksheet { Worksheet }
import ./publishing { Stamp }
import ./roles { Role }
import ./state { Publication, SavedChange, SavedCover, SavedEvent, State, opened }
import ./statement { Statement, for_branch }

pub table Action | least_role: Role | refusal: Str {
  model          | :modeler         | "Only modelers can see or change the whole company's figures."
  set_up         | :chief           | "Only a chief modeler can set up branches and covers."
  publish        | :chief           | "Only a chief modeler can publish."
}

fn may(user: User, action: Action) -> Bool { user.role >= action.least_role.rank() }

// The page asks for this, so that it offers only what the server would allow.
pub fn allowed(user: User) -> List<Action> { Action.all.filter(action => may(user, action)) }

pub fn permit(user: User, action: Action) {
  if not may(user, action) { fail calls.forbidden(action.refusal) }
}

// ## For modelers

pub fn modelers_reader(user: User) -> Reader {
  claim succeeds == (user.role >= Role.modeler.rank())

  permit(user, :model)
  private_rows.read_as(state.modelers)
}

fn unsealed<T: Copy>(reader: Reader, stored: Private<T>) -> T {
  copy (stored.read(reader) else panic("every private row belongs to the modelers"))
}

const no_cover = "That cover has been deleted."

pub fn cover_ids(db: State, user: User) -> List<Text> {
  permit(user, :model)
  db.covers.all().keys()
}

pub fn cover(db: State, user: User, id: Str) -> SavedCover {
  reader = modelers_reader(user)
  unsealed(reader, db.covers.get(id) else fail calls.not_found(no_cover))
}

pub fn event(db: State, user: User, cover_id: Str, id: Str) -> SavedEvent {
  reader = modelers_reader(user)
  stored = db.events.get((cover_id, id)) else fail calls.not_found("That event has been removed.")
  unsealed(reader, stored)
}

pub fn worksheet(db: State, user: User, cover_id: Str) -> Worksheet {
  db.worksheet(modelers_reader(user), cover_id) else fail calls.not_found(no_cover)
}

// Returns each with its id, and the newest first.
pub fn latest_changes(
  db: State,
  user: User,
  cover_id: Str,
  limit: Int,
) -> List<(Text, SavedChange)> {
  reader = modelers_reader(user)
  newest_first = db.changes.all().under(cover_id).reversed().limit(limit)
  newest_first.map(row => (row.key().1, unsealed(reader, row.value())))
}

// A whole publication has every branch's figures, so it isn't for branch heads.
pub fn publication(db: State, user: User, cover_id: Str, version: Int) -> Publication {
  reader = modelers_reader(user)
  unsealed(reader, db.publications.get((cover_id, version)) else fail calls.not_found())
}

// ## For branch heads

// Modelers see unpublished figures, so none of them heads a branch. That goes for one whom an
// earlier build saved as a head too.
pub fn may_head(rank: Int) -> Bool { rank < Role.modeler.rank() }

pub fn headed_branches(db: State, user: User) -> List<Text> {
  claim every id: Text { result.has(id) == heads(db, user, id) }

  // Nobody who heads a branch can open an unpublished figure, whatever rows are saved.
  claim if modelers_reader(user) returns _ { result.is_empty() }

  db.branches.all().keys().filter(id => is_head(db, user, id))
}

fn is_head(db: State, user: User, branch_id: Str) -> Bool {
  may_head(user.role)
    and db.branches.get(branch_id) is some(branch)
    and branch.head_ids.has(user.id)
}

// This is a branch head's only way to any figure. It returns none for what they may not see, just
// as it does for what doesn't exist.
pub fn statement(
  db: State,
  user: User,
  cover_id: Str,
  version: Int,
  branch_id: Str,
) -> (Stamp, Statement, Comparison?)? {
  claim if result is some((_, shown, _)) and user.role < Role.modeler.rank() {
    heads(db, user, shown.branch.id)
  }

  // What it gives is that branch's part of that version, and a head is refused nothing else.
  spec version_row =
    opened(private_rows.read_as(state.modelers), db.publications.row((cover_id, version)))
  claim if result is some((stamp, shown, compared)) {
    version_row is some(saved)
      and stamp == Stamp(version, saved)
      and for_branch(saved.allocation, branch_id) == shown
      and compared
        == saved.earlier.map(it => it.compare(branch_id, shown.charge, shown.terms.currency))
  }

  claim if heads(db, user, branch_id)
      and version_row is some(saved)
      and saved.allocation.branches.any(branch => branch.id == branch_id) {
    result is not none
  }

  if not (may(user, :model) or is_head(db, user, branch_id)) { return none }
  stored = try db.publications.get((cover_id, version))
  published = unsealed(private_rows.read_as(state.modelers), stored)
  own = try for_branch(published.allocation, branch_id)
  comparison = published.earlier.map(it => it.compare(branch_id, own.charge, own.terms.currency))
  (Stamp(version, published), own, comparison)
}

// ## What the claims mean

pub spec fn heads(db: State, user: User, branch_id: Str) -> Bool {
  user.role < Role.modeler.rank()
    and db.branches.row(branch_id) is some(branch)
    and branch.head_ids.has(user.id)
}
