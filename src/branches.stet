// The company's branches, and who heads each. They last from one year's cover to the next.
import calls { Edit, Seen }
import server/backend { Tx, User }
import server/members { Member, Members }
import server/private_rows
import ../share/worksheet { Name }
import ./access
import ./account
import ./history
import ./names { is_same_name, must_be_free }
import ./state { SavedBranch, State, database, sealed }

pub data BranchDetails { name: Name, head_ids: List<Text> = [] }
pub data BranchRecord { key id: Text, details: BranchDetails }
pub data ListedBranch { branch: BranchRecord, head_names: List<Text> }

fn BranchDetails.new(saved: SavedBranch, accounts: Members) -> BranchDetails {
  head_ids =
    saved.head_ids.filter(id => accounts.get(id) is some(head) and access.may_head(head.role))
  BranchDetails { name: saved.name, head_ids }
}

export query list(user: User) -> List<ListedBranch> {
  access.permit(user, :set_up)
  (accounts, db) = (database.members(), database.state())
  db.branches.all().to_list().map(((id, saved)) => {
    details = BranchDetails(saved, accounts)
    head_names = details.head_ids.map(head_id => account.name_of(db, head_id))
    ListedBranch { branch: BranchRecord { id, details }, head_names }
  })
}

export mutation add(user: User, edit db: State, edit tx: Tx, details: BranchDetails) -> Text {
  access.permit(user, :set_up)
  id = tx.new_id()
  save(edit db, tx.members, id, details)
  id
}

export mutation update(
  user: User,
  edit db: State,
  edit tx: Tx,
  id: Text,
  change: Edit<BranchDetails>,
) -> BranchDetails {
  access.permit(user, :set_up)
  details = change.over(BranchDetails(find(db, id), tx.members))
  save(edit db, tx.members, id, details)
  details
}

export mutation delete(user: User, edit db: State, edit tx: Tx, seen: Seen<BranchRecord>) {
  // Its losses go with it, so none is left where nobody can see it. No other branch's loss changes.
  spec reader = private_rows.read_as(state.modelers)
  claim if succeeds {
    every cover_id: Text, event_id: Text, branch_id: Text {
      db.loss(reader, cover_id, event_id, branch_id)
        == if branch_id == seen.value.id {
          none
        } else {
          (old db).loss(reader, cover_id, event_id, branch_id)
        }
    }
  }

  access.permit(user, :set_up)
  id = seen.value.id
  saved = find(db, id)
  seen.check_unchanged(BranchRecord { id, details: BranchDetails(saved, tx.members) })
  check_unused(db, user, id, saved.name)
  db.branches.remove(id)

  // A cover that it was taken out of still has its losses.
  keys = db.events.all().keys()
  for done, key in keys {
    invariant every cover_id: Text, event_id: Text, branch_id: Text {
      db.loss(reader, cover_id, event_id, branch_id)
        == if branch_id == id and keys[..done].has((cover_id, event_id)) {
          none
        } else {
          (old db).loss(reader, cover_id, event_id, branch_id)
        }
    }

    var event = access.event(db, user, key.0, key.1)
    loss = event.losses.swap_remove(id) else continue
    history.record(edit db, edit tx, key.0, event.details.name, :loss(saved.name, loss, none))
    db.events.put(key, sealed(event))
  }
}

// A branch that was once charged has to stay, or its heads couldn't read that charge any more.
fn check_unused(db: State, user: User, id: Str, name: Str) {
  for cover_id in access.cover_ids(db, user) {
    cover = access.cover(db, user, cover_id)
    if cover.branch_ids.has(id) {
      fail calls.invalid("{name} shares {cover.terms.name}, so it can't be deleted.")
    }

    for version in db.versions(cover_id) {
      charged = access.publication(db, user, cover_id, version).allocation.branches
      if charged.any(branch => branch.id == id) {
        fail calls.invalid("{name} has a published charge, so it can't be deleted.")
      }
    }
  }
}

pub fn find(db: State, id: Str) -> SavedBranch {
  db.branches.get(id) else fail calls.not_found("That branch has been deleted.")
}

fn save(edit db: State, accounts: Members, id: Str, details: BranchDetails) {
  if must_be_free(details.name, db.branches.get(id)?.name) {
    check_name_is_free(db, id, details.name)
  }

  for head_id in details.head_ids {
    head =
      accounts.get(head_id) else fail calls.invalid("One of those people no longer has an account.")
    if not access.may_head(head.role) {
      fail calls.invalid(
        "{account.label(db, head)} is a modeler, and so can't head {details.name}."
      )
    }
  }

  db.branches.put(id, SavedBranch { name: details.name, head_ids: details.head_ids })
}

fn check_name_is_free(db: State, id: Str, name: Str) {
  for row in db.branches.all() {
    if row.key() != id and is_same_name(row.value().name, name) {
      fail calls.invalid("Another branch has that name.", field: "name")
    }
  }
}

pub fn check_heads_none(db: State, member: Member) {
  headed = db.branches.all().values().filter(branch => branch.head_ids.has(member.id))
  if headed.is_empty() { return }
  names = headed.map(branch => branch.name).join(", ")
  fail calls.invalid("{account.label(db, member)} heads {names}, and so can't be a modeler too.")
}

pub fn remove_head(edit db: State, member_id: Str) {
  for id in db.branches.all().keys() {
    _ = db.branches.update(id, branch => branch.head_ids.retain(head_id => head_id != member_id))
  }
}
