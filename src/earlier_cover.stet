// What a new version keeps of the cover that its own was started from, and a proof that a
// comparison made from that agrees with that cover's own statements.
import ../share/comparing { EarlierCover }
import ../share/worksheet { Currency, Money }
import ./allocation { Allocation }
import ./statement { for_branch }

pub fn as_earlier_cover(version: Int, allocation: Allocation) -> EarlierCover {
  Allocation { terms, branches, charges, .. } = allocation
  EarlierCover {
    name: terms.name,
    currency: terms.currency,
    charges: List.filled_by(branches.size, i => (branches[i].id, charges[i])),
    version,
  }
}

// A head who opens the two statements and subtracts finds just what the line says.
pub proof fn agrees_with_the_earlier_statement(
  version: Int,
  earlier: Allocation,
  branch_id: Str,
  charge: Money,
  currency: Currency,
) {
  claim if as_earlier_cover(version, earlier).compare(branch_id, charge, currency) returns line
      and for_branch(earlier, branch_id) returns found {
    line.cover_name == earlier.terms.name
      and line.version == found.map(_ => version)
      and match line.charge {
        :not_shared => found is none
        :same_currency(amount, difference) => found is some(then)
          and then.charge == amount
          and then.terms.currency == currency
          and difference.units == charge.units - then.charge.units
        :other_currency(amount, its_currency) => found is some(then)
          and then.charge == amount
          and then.terms.currency == its_currency
          and its_currency != currency
      }
  }
}
