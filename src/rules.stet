// Each function here tests one of the rules that `State.rules` lists, given the State before and
// after a change. Only one that's passed a Reader can open a private row, as package.stet enforces.
import server/members { Members }
import server/private_rows { Reader }
import ./allocation { allocate }
import ./roles { Role }
import ./state { Publication, State }

// ## Who may change what

fn is_chief(rank: Int) -> Bool { rank >= Role.chief.rank() }

fn is_modeler(rank: Int) -> Bool { rank >= Role.modeler.rank() }

pub fn only_a_chief_names_others(before: State, after: State, user_id: Str, rank: Int) -> Bool {
  is_chief(rank) or after.names.all_changes(before.names, (id, _, _) => id == user_id)
}

pub fn only_a_chief_sets_up(before: State, after: State, rank: Int) -> Bool {
  after.branches.all_changes(before.branches, (_, _, _) => is_chief(rank))
    and after.covers.all_changes(before.covers, (_, _, _) => is_chief(rank))
}

// A head could be given a role, or a modeler a branch.
pub fn no_head_models(before: State, after: State, accounts: Members) -> Bool {
  accounts.new_roles().all(given => {
    not is_modeler(given.role)
      or after.branches.all().values().all(branch => not branch.head_ids.has(given.id))
  })
    and after.branches.all_changes(before.branches, (_, old_branch, new_branch) => {
      branch = new_branch else return true
      branch.head_ids.all(id => {
        old_branch?.head_ids.has(id) == true or not is_modeler(accounts.get(id)?.role else 0)
      })
    })
}

pub fn only_modelers_edit(before: State, after: State, rank: Int) -> Bool {
  after.events.all_changes(before.events, (_, _, _) => is_modeler(rank))
    and after.changes.all_changes(before.changes, (_, _, _) => is_modeler(rank))
}

pub fn only_a_chief_publishes(before: State, after: State, rank: Int) -> Bool {
  after.publications.all_changes(before.publications, (_, _, _) => is_chief(rank))
}

// ## Publishing

pub fn versions_stay_fixed(before: State, after: State) -> Bool {
  after.publications.all_old_rows(before.publications, _ => false)
}

pub fn versions_are_worked_out(before: State, after: State, reader: Reader) -> Bool {
  all_new_versions(before, after, reader, (cover_id, version) => {
    sheet = before.worksheet(reader, cover_id) else return false
    (allocate(sheet) catch _ { return false }) == version.allocation
  })
}

pub fn versions_have_true_comparisons(before: State, after: State, reader: Reader) -> Bool {
  all_new_versions(before, after, reader, (cover_id, version) => {
    version.earlier == before.earlier_cover(reader, cover_id)
  })
}

// A head can only tell their current charges apart by the covers' names.
pub fn versions_have_their_own_names(before: State, after: State, reader: Reader) -> Bool {
  all_new_versions(before, after, reader, (cover_id, version) => {
    not before.is_name_taken(reader, cover_id, version.allocation.terms.name)
  })
}

// The others pay the part of a branch that's left out, so they have to be told why.
pub fn versions_explain_who_is_left_out(before: State, after: State, reader: Reader) -> Bool {
  all_new_versions(before, after, reader, (_, version) => {
    charged = version.allocation.branches
    not version.note.is_blank()
      or before.branches.all().keys().all(id => charged.any(branch => branch.id == id))
  })
}

// Tests each version that the change saves, with its cover's id. One that can't be opened fails.
fn all_new_versions(
  before: State,
  after: State,
  reader: Reader,
  holds: fn(Str, Publication) -> Bool,
) -> Bool {
  after.publications.all_changes(before.publications, (key, _, added) => {
    stored = added else return true
    version = stored.read(reader) else return false
    holds(key.0, version)
  })
}

// ## Branches

// A worksheet has no column for a branch that's gone, so its blanks would stop blocking.
pub fn branches_in_use_exist(before: State, after: State, reader: Reader) -> Bool {
  after.covers.all_changes(before.covers, (_, _, saved) => {
    stored = saved else return true
    stored.read(reader) is some(cover) and cover.branch_ids.all(id => after.branches.has(id))
  })
    and after.branches.all_changes(
      before.branches,
      (id, _, saved) => saved is not none or not is_in_use(after, reader, id),
    )
}

fn is_in_use(db: State, reader: Reader, branch_id: Str) -> Bool {
  db.covers.all()
      .values()
      .any(stored => stored.read(reader) is some(cover) and cover.branch_ids.has(branch_id))
    or db.publications.all().values().any(stored => {
      stored.read(reader) is some(publication)
        and publication.allocation.branches.any(branch => branch.id == branch_id)
    })
}
