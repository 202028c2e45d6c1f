// How a branch's charge compares with its charge under the cover that this one was started from.
// The step before publishing and the statements both get their lines here.
import ./worksheet { Currency, Money, Name }

// What a version keeps of the earlier cover. Each of `charges` is a branch's id and its charge.
// An earlier build kept no `version`.
pub data EarlierCover {
  name: Name,
  currency: Currency,
  charges: List<(Text, Money)>,
  version: Int? = none,
}

// Whether a cover was started from another, and so what its next version would be compared with.
// One that has been deleted counts as unpublished.
pub type Origin = from_scratch | from_unpublished | from_published(EarlierCover)

pub fn Origin.earlier_cover(self) -> EarlierCover? {
  if self is :from_published(earlier) { some(earlier) } else { none }
}

// `difference` is this charge less the earlier one.
pub type EarlierCharge =
  | not_shared
  | same_currency(amount: Money, difference: Money)
  | other_currency(amount: Money, currency: Currency)

// It has no other branch's name or charge, and only names a version that charged this branch.
pub data Comparison { cover_name: Name, version: Int?, charge: EarlierCharge }

pub fn EarlierCover.compare(self, branch_id: Str, charge: Money, currency: Currency) -> Comparison {
  claim result.cover_name == @name
  claim result.version == if result.charge is :not_shared { none } else { @version }
  claim match result.charge {
    :not_shared => @charges.all(((id, _)) => id != branch_id)
    :same_currency(amount, difference) => @currency == currency
      and @charges.any(((id, charged)) => id == branch_id and charged == amount)
      and amount.units + difference.units == charge.units
    :other_currency(amount, its_currency) => @currency != currency
      and @charges.any(((id, charged)) => id == branch_id and charged == amount)
      and its_currency == @currency
  }

  earlier: EarlierCharge = match @charges.first_where(((id, _)) => id == branch_id) {
    none => :not_shared
    some((_, amount)) if @currency == currency => :same_currency(amount, charge - amount)
    some((_, amount)) => :other_currency(amount, @currency)
  }

  version = if earlier is :not_shared { none } else { @version }
  Comparison { cover_name: @name, version, charge: earlier }
}
