// What branch heads read. All of it comes from published versions.
import calls
import server/backend { User }
import ../share/comparing { Comparison }
import ../share/worksheet { Branch, Money, Terms }
import ./access
import ./publishing { Stamp }
import ./state { State }
import ./statement { Statement }

// A branch's charge in one version. `is_current` is false once a later version has been published.
pub data Charge {
  cover_id: Text,
  branch: Branch,
  terms: Terms,
  stamp: Stamp,
  amount: Money,
  is_current: Bool,
}

// Gives each of the user's branches' last charge under each cover, with the newest first.
export query mine(user: User, db: State) -> List<Charge> {
  claim if succeeds { result.all(charge => is_from_statement(db, user, charge)) }
  claim if succeeds { result.all(charge => is_last(db, user, charge)) }

  cover_ids = db.publications.all().keys().filter(key => key.1 == 1).map(key => key.0)
  var charges = List<Charge>()
  for branch_id in access.headed_branches(db, user) {
    invariant charges.all(charge => is_from_statement(db, user, charge))
    invariant charges.all(charge => is_last(db, user, charge))

    for cover_id in cover_ids {
      if charges_under(db, user, cover_id, branch_id).first() is some(last) { charges.push(last) }
    }
  }

  charges.sort_by(charge => -charge.stamp.at.ms())
  charges
}

// `history` has each version that charged this branch, with the newest first.
pub data PublishedStatement {
  stamp: Stamp,
  statement: Statement,
  comparison: Comparison?,
  latest_version: Int,
  history: List<Charge>,
}

export query open(
  user: User,
  db: State,
  cover_id: Text,
  version: Int,
  branch_id: Text,
) -> PublishedStatement {
  claim if succeeds {
    access.statement(db, user, cover_id, version, branch_id)
      == some((result.stamp, result.statement, result.comparison))
  }

  claim if access.statement(db, user, cover_id, version, branch_id) is not none { succeeds }
  claim if succeeds {
    result.history.all(charge => is_from_statement(db, user, charge))
  }

  (stamp, statement, comparison) = access.statement(db, user, cover_id, version, branch_id)
    else fail calls.not_found("There's no such charge, or it isn't for a branch that you head.")

  history = charges_under(db, user, cover_id, branch_id)
  PublishedStatement {
    stamp,
    statement,
    comparison,
    latest_version: db.latest_version(cover_id),
    history,
  }
}

fn charges_under(db: State, user: User, cover_id: Str, branch_id: Str) -> List<Charge> {
  claim result.all(charge => is_from_statement(db, user, charge))
  claim if result.first() is some(last) { is_last(db, user, last) }

  newest_first = db.versions(cover_id).reversed()
  prove every version: Int {
    access.statement(db, user, cover_id, version, branch_id) is none or newest_first.has(version)
  }

  var charges = List<Charge>()
  for done, version in newest_first {
    invariant if charges.first() is some(last) {
      is_last(db, user, last)
    } else {
      every later in newest_first[..done] {
        access.statement(db, user, cover_id, later, branch_id) is none
      }
    }

    (stamp, statement, _) = access.statement(db, user, cover_id, version, branch_id) else continue
    charges.push(Charge {
      cover_id,
      branch: statement.branch,
      terms: statement.terms,
      stamp,
      amount: statement.charge,
      is_current: version == db.latest_version(cover_id),
    })
  }

  charges
}

// ## What the claims mean

// The charge is the one in a statement that this user may read, and is current if that's the
// latest.
spec fn is_from_statement(db: State, user: User, charge: Charge) -> Bool {
  access.statement(db, user, charge.cover_id, charge.stamp.version, charge.branch.id)
      is some((stamp, shown, _))
    and stamp == charge.stamp
    and charge.is_current == (stamp.version == db.latest_version(charge.cover_id))
    and shown.charge == charge.amount
    and shown.terms == charge.terms
    and shown.branch == charge.branch
}

// No later version has a statement of this branch for the user.
spec fn is_last(db: State, user: User, charge: Charge) -> Bool {
  every later: Int {
    later <= charge.stamp.version
      or access.statement(db, user, charge.cover_id, later, charge.branch.id) is none
  }
}
