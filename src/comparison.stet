// How a branch's charge compares with its charge under the cover that this one was started from.
import ../share/worksheet { Currency, Money, Name }
import ./allocation { Allocation }

// What a version keeps of the earlier cover. Each of `charges` is a branch's id and its charge.
pub data EarlierCover { name: Name, currency: Currency, charges: List<(Text, Money)> }

pub fn EarlierCover.new(allocation: Allocation) -> EarlierCover {
  Allocation { terms, branches, charges, .. } = allocation
  EarlierCover {
    name: terms.name,
    currency: terms.currency,
    charges: List.filled_by(branches.size, i => (branches[i].id, charges[i])),
  }
}

// `difference` is this charge less the earlier one.
pub type EarlierCharge =
  | not_shared
  | same_currency(amount: Money, difference: Money)
  | other_currency(amount: Money, currency: Currency)

// It has no other branch's name or charge.
pub data Comparison { cover_name: Name, charge: EarlierCharge }

pub fn EarlierCover.compare(self, branch_id: Str, charge: Money, currency: Currency) -> Comparison {
  earlier: EarlierCharge = match @charges.first_where(((id, _)) => id == branch_id) {
    none => :not_shared
    some((_, amount)) if @currency == currency => :same_currency(amount, charge - amount)
    some((_, amount)) => :other_currency(amount, @currency)
  }

  Comparison { cover_name: @name, charge: earlier }
}
