// What branch heads read. All of it comes from published versions.
import calls
import server/backend { User }
import ../share/worksheet { Branch, Money, Terms }
import ./access
import ./publishing { Stamp }
import ./state { State }
import ./statement { Statement }

// A branch's charge in one version. `is_current` is false once a later version has been published.
pub data Charge {
  cover_id: Text,
  branch: Branch,
  terms: Terms,
  stamp: Stamp,
  amount: Money,
  is_current: Bool,
}

// Gives each of the user's branches' last charge under each cover, with the newest first.
export query mine(user: User, db: State) -> List<Charge> {
  cover_ids = db.publications.all().keys().filter(key => key.1 == 1).map(key => key.0)
  var charges = List<Charge>()
  for branch_id in access.headed_branches(db, user) {
    for cover_id in cover_ids {
      if charges_under(db, user, cover_id, branch_id).first() is some(last) { charges.push(last) }
    }
  }

  charges.sort_by(charge => -charge.stamp.at.ms())
  charges
}

// `history` has each version that charged this branch, with the newest first.
pub data PublishedStatement {
  stamp: Stamp,
  statement: Statement,
  latest_version: Int,
  history: List<Charge>,
}

export query open(
  user: User,
  db: State,
  cover_id: Text,
  version: Int,
  branch_id: Text,
) -> PublishedStatement {
  (stamp, statement) = access.statement(db, user, cover_id, version, branch_id)
    else fail calls.not_found("There's no such charge, or it isn't for a branch that you head.")

  history = charges_under(db, user, cover_id, branch_id)
  PublishedStatement { stamp, statement, latest_version: db.latest_version(cover_id), history }
}

fn charges_under(db: State, user: User, cover_id: Str, branch_id: Str) -> List<Charge> {
  db.versions(cover_id).reversed().filter_map(version => {
    (stamp, statement) = try access.statement(db, user, cover_id, version, branch_id)
    Charge {
      cover_id,
      branch: statement.branch,
      terms: statement.terms,
      stamp,
      amount: statement.charge,
      is_current: version == db.latest_version(cover_id),
    }
  })
}
