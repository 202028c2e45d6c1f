// How a branch's charge compares with its charge under the cover that this one was started from.
import ../share/worksheet { Currency, Money, Name }
import ./allocation { Allocation }
import ./statement { for_branch }

// What a version keeps of the earlier cover. Each of `charges` is a branch's id and its charge.
// An earlier build kept no `version`.
pub data EarlierCover {
  name: Name,
  currency: Currency,
  charges: List<(Text, Money)>,
  version: Int? = none,
}

pub fn EarlierCover.new(version: Int, allocation: Allocation) -> EarlierCover {
  Allocation { terms, branches, charges, .. } = allocation
  EarlierCover {
    name: terms.name,
    currency: terms.currency,
    charges: List.filled_by(branches.size, i => (branches[i].id, charges[i])),
    version,
  }
}

// `difference` is this charge less the earlier one.
pub type EarlierCharge =
  | not_shared
  | same_currency(amount: Money, difference: Money)
  | other_currency(amount: Money, currency: Currency)

// It has no other branch's name or charge, and only names a version that charged this branch.
pub data Comparison { cover_name: Name, version: Int?, charge: EarlierCharge }

pub fn EarlierCover.compare(self, branch_id: Str, charge: Money, currency: Currency) -> Comparison {
  claim result.cover_name == @name
  claim result.version == if result.charge is :not_shared { none } else { @version }
  claim match result.charge {
    :not_shared => @charges.all(((id, _)) => id != branch_id)
    :same_currency(amount, difference) => @currency == currency
      and @charges.any(((id, charged)) => id == branch_id and charged == amount)
      and amount.units + difference.units == charge.units
    :other_currency(amount, its_currency) => @currency != currency
      and @charges.any(((id, charged)) => id == branch_id and charged == amount)
      and its_currency == @currency
  }

  earlier: EarlierCharge = match @charges.first_where(((id, _)) => id == branch_id) {
    none => :not_shared
    some((_, amount)) if @currency == currency => :same_currency(amount, charge - amount)
    some((_, amount)) => :other_currency(amount, @currency)
  }

  version = if earlier is :not_shared { none } else { @version }
  Comparison { cover_name: @name, version, charge: earlier }
}

// A head who opens the two statements and subtracts finds just what the line says.
pub proof fn agrees_with_the_earlier_statement(
  version: Int,
  earlier: Allocation,
  branch_id: Str,
  charge: Money,
  currency: Currency,
) {
  claim if EarlierCover(version, earlier).compare(branch_id, charge, currency) returns line
      and for_branch(earlier, branch_id) returns found {
    line.cover_name == earlier.terms.name
      and line.version == found.map(_ => version)
      and match line.charge {
        :not_shared => found is none
        :same_currency(amount, difference) => found is some(then)
          and then.charge == amount
          and then.terms.currency == currency
          and difference.units == charge.units - then.charge.units
        :other_currency(amount, its_currency) => found is some(then)
          and then.charge == amount
          and then.terms.currency == its_currency
          and its_currency != currency
      }
  }
}
