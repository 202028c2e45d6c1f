// The company's branches, and who heads each. They last from one year's cover to the next.
import calls { Edit, Seen }
import unicode
import server/backend { Tx, User }
import ../share/worksheet { Name }
import ./access
import ./account
import ./state { SavedBranch, State }

pub data BranchDetails { name: Name, head_ids: List<Text> = [] }
pub data BranchRecord { key id: Text, details: BranchDetails }
pub data ListedBranch { branch: BranchRecord, head_names: List<Text> }

fn BranchDetails.new(saved: SavedBranch) -> BranchDetails {
  BranchDetails { name: saved.name, head_ids: saved.head_ids }
}

export query list(user: User, db: State) -> List<ListedBranch> {
  access.permit(user, :set_up)
  db.branches.all().to_list().map(((id, saved)) => ListedBranch {
    branch: BranchRecord { id, details: BranchDetails(saved) },
    head_names: saved.head_ids.map(head_id => account.name_of(db, head_id)),
  })
}

export mutation add(user: User, edit db: State, edit tx: Tx, details: BranchDetails) -> Text {
  access.permit(user, :set_up)
  id = tx.new_id()
  save(edit db, id, details)
  id
}

export mutation update(
  user: User,
  edit db: State,
  id: Text,
  change: Edit<BranchDetails>,
) -> BranchDetails {
  access.permit(user, :set_up)
  details = change.over(BranchDetails(find(db, id)))
  save(edit db, id, details)
  details
}

export mutation delete(user: User, edit db: State, seen: Seen<BranchRecord>) {
  access.permit(user, :set_up)
  id = seen.value.id
  saved = find(db, id)
  seen.check_unchanged(BranchRecord { id, details: BranchDetails(saved) })
  check_unused(db, user, id, saved.name)
  db.branches.remove(id)
}

// A branch that was once charged has to stay, or its heads couldn't read that charge any more.
fn check_unused(db: State, user: User, id: Str, name: Str) {
  for cover_id in access.cover_ids(db, user) {
    cover = access.cover(db, user, cover_id)
    if cover.branch_ids.has(id) {
      fail calls.invalid("{name} shares {cover.terms.name}, so it can't be deleted.")
    }

    for version in db.versions(cover_id) {
      charged = access.publication(db, user, cover_id, version).allocation.branches
      if charged.any(branch => branch.id == id) {
        fail calls.invalid("{name} has a published charge, so it can't be deleted.")
      }
    }
  }
}

pub fn find(db: State, id: Str) -> SavedBranch {
  db.branches.get(id) else fail calls.not_found("That branch has been deleted.")
}

fn save(edit db: State, id: Str, details: BranchDetails) {
  name_key = unicode.name_key(details.name)
  for row in db.branches.all() {
    if row.key() != id and unicode.name_key(row.value().name) == name_key {
      fail calls.invalid("Another branch has that name.", field: "name")
    }
  }

  if not details.head_ids.all(head_id => db.names.has(head_id)) {
    fail calls.invalid("One of those people no longer has an account.")
  }

  db.branches.put(id, SavedBranch { name: details.name, head_ids: details.head_ids })
}
