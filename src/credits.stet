// What the policy would pay in each event, and each branch's part in that. Parts are fractions. To
// keep them exact, they're all multiplied by a common denominator, which is called the scale.
part proofs/credits

import big { Nat }
import ../share/worksheet { Terms }
import ./allocation { KnownEvent, company_loss }
import ./shares

pub fn payout(terms: Terms, total: Int) -> Int {
  claim result == payout_of(terms, total)

  // The policy never pays more than the company loses.
  claim 0 <= result <= max(total, 0)

  excess = max(total - terms.retention, 0)
  if terms.limit is some(limit) { min(excess, limit) } else { excess }
}

// How one cover's losses turn into parts. The worst events are those whose total is at least
// `threshold`.
pub data Crediting { terms: Terms, threshold: Int, scale: Nat }

pub fn Crediting.new(terms: Terms, events: [KnownEvent], threshold: Int) -> Crediting {
  claim result.basis() == basis_for(terms, events, threshold)

  var scale = Nat.from_u64(1)
  spec factors = events.map(event => denominator_of(terms, threshold, event))
  for done, event in events {
    invariant scale.value() == product(factors[..done])

    scale = times(scale, denominator(terms, threshold, event))
  }

  Crediting { terms, threshold, scale }
}

// If an event's whole loss is paid, its credits are whole too. So a cover that uses none of these
// terms has a scale of 1.
fn denominator(terms: Terms, threshold: Int, event: KnownEvent) -> Int {
  claim result == denominator_of(terms, threshold, event)

  total = event.total()
  if total < threshold { return 1 }
  if payout(terms, total) == total { years(terms, event) } else { total * years(terms, event) }
}

// What an event's credits are divided by.
fn years(terms: Terms, event: KnownEvent) -> Int {
  claim result == years_of(terms, event)

  if not terms.weighs_by_likelihood { return 1 }
  event.period else panic("a blank return period gives no charges")
}

// What each unit that a branch loses in this event adds to its part.
pub fn Crediting.rate(self, event: KnownEvent) -> Nat {
  claim result.value() == rate_of(@basis(), event)

  total = event.total()
  if total < @threshold or total == 0 { return Nat.zero() }
  divisor = Nat.from_u64(u64(total * years(@terms, event)))
  division = times(@scale, payout(@terms, total)).div_rem(divisor) else panic("the total isn't 0")
  division.quotient
}

pub fn Crediting.parts(self, events: [KnownEvent], branch_count: Size) -> List<Nat> {
  require events.all(event => event.losses.size == branch_count)
  claim result.map(part => part.value()) == parts_in(@basis(), events, branch_count)

  // Plain terms pay every loss in full, so the losses can be added as Ints, which is much faster.
  if @terms.is_plain() {
    prove every column in 0..branch_count {
      part_in(@basis(), events, column) == @scale.value() * loss_in(events, @threshold, column)
    } by {
      plain_part(@basis(), events, column)
    }

    worst = events.filter(event => event.total() >= @threshold)
    lost = List.filled_by(branch_count, column => worst.sum(event => event.losses[column]))
    prove every column in 0..branch_count { lost[column] == loss_in(events, @threshold, column) }
    return lost.map(loss => times(@scale, loss))
  }

  rates = events.map(event => @rate(event))
  List.filled_by(branch_count, column => {
    var part = Nat.zero()
    for row, event in events {
      invariant part.value() == part_in(@basis(), events[..row], column)

      part = part.add(times(rates[row], event.losses[column]))
    }

    part
  })
}

// What all the parts add up to. It's worked out from the company's totals alone.
pub fn Crediting.whole(self, events: [KnownEvent]) -> Nat {
  claim result.value() == whole_in(@basis(), events)

  shares.sum(events.map(event => times(@rate(event), event.total())))
}

pub fn times(number: Nat, factor: Int) -> Nat {
  claim result.value() == number.value() * factor

  number.mul(Nat.from_u64(u64(factor)))
}

// ## What the claims mean

// The company's total less the retention, but never below 0 or above the limit.
pub spec fn payout_of(terms: Terms, total: Int) -> Int {
  if total <= terms.retention { return 0 }
  if terms.limit is some(limit) and total - terms.retention > limit { return limit }
  total - terms.retention
}

spec fn years_of(terms: Terms, event: KnownEvent) -> Int {
  if terms.weighs_by_likelihood and event.period is some(period) { period } else { 1 }
}

pub spec data Basis { terms: Terms, threshold: Int, scale: Int }

pub spec fn Crediting.basis(self) -> Basis {
  Basis { terms: @terms, threshold: @threshold, scale: @scale.value() }
}

pub spec fn basis_for(terms: Terms, events: [KnownEvent], threshold: Int) -> Basis {
  claim result.scale > 0

  scale = product(events.map(event => denominator_of(terms, threshold, event)))
  Basis { terms, threshold, scale }
}

spec fn denominator_of(terms: Terms, threshold: Int, event: KnownEvent) -> Int {
  claim result > 0

  total = company_loss(event)
  if total < threshold { return 1 }
  years_of(terms, event) * (if payout_of(terms, total) == total { 1 } else { total })
}

spec fn product(factors: [Int]) -> Int {
  claim if factors.all(factor => factor > 0) { result > 0 }
  claim if factors.all(factor => factor == 1) { result == 1 }

  last = factors.last() else return 1
  product(factors[..factors.size - 1]) * last
}

pub spec fn rate_of(basis: Basis, event: KnownEvent) -> Int {
  total = company_loss(event)
  if total < basis.threshold or total == 0 { return 0 }
  basis.scale * payout_of(basis.terms, total) / (total * years_of(basis.terms, event))
}

// What one event adds to the part of the branch in this column.
pub spec fn added_by(basis: Basis, event: KnownEvent, column: Int) -> Int {
  rate_of(basis, event) * (event.losses.get(column) else 0)
}

pub spec fn part_in(basis: Basis, events: [KnownEvent], column: Int) -> Int {
  events.sum(event => added_by(basis, event, column))
}

pub spec fn parts_in(basis: Basis, events: [KnownEvent], branch_count: Int) -> [Int] {
  range_list(0, branch_count).map(column => part_in(basis, events, column))
}

spec fn loss_in(events: [KnownEvent], threshold: Int, column: Int) -> Int {
  events
    .filter(event => company_loss(event) >= threshold)
    .sum(event => event.losses.get(column) else 0)
}

// The branch loses something in a worst event for which the policy would pay.
pub spec fn has_credit(terms: Terms, events: [KnownEvent], threshold: Int, column: Int) -> Bool {
  any event in events {
    company_loss(event) >= threshold
      and company_loss(event) > terms.retention
      and (event.losses.get(column) else 0) > 0
  }
}

pub spec fn whole_in(basis: Basis, events: [KnownEvent]) -> Int {
  events.sum(event => rate_of(basis, event) * company_loss(event))
}

pub proof fn parts_add_up(basis: Basis, events: [KnownEvent], branch_count: Size) {
  require events.all(event => event.losses.size == branch_count)
  claim parts_in(basis, events, branch_count).sum() == whole_in(basis, events)

  first_parts_add_up(basis, events, branch_count)
}

// Nothing is rounded. What a worst event adds to a part, over the scale, is exactly
// payout × loss ÷ total ÷ years. Any other event adds nothing.
pub proof fn parts_are_exact(
  terms: Terms,
  events: [KnownEvent],
  threshold: Int,
  row: Size,
  column: Size,
) {
  require row < events.size and column < events[row].losses.size

  spec basis = basis_for(terms, events, threshold)
  spec event = events[row]
  spec total = company_loss(event)
  claim basis.scale > 0
  claim if total >= threshold and total > 0 {
    added_by(basis, event, column) * (total * years_of(terms, event))
      == basis.scale * payout_of(terms, total) * event.losses[column]
  } else {
    added_by(basis, event, column) == 0
  }

  rate_is_exact(terms, events, threshold, row)
}

// Under plain terms, a branch's part is just what it loses in the worst events.
pub proof fn plain_parts_are_losses(
  terms: Terms,
  events: [KnownEvent],
  threshold: Int,
  column: Size,
) {
  require terms.retention == 0, terms.limit is none, not terms.weighs_by_likelihood

  spec basis = basis_for(terms, events, threshold)
  claim basis.scale == 1
  claim part_in(basis, events, column) == loss_in(events, threshold, column)

  plain_part(basis, events, column)
}

pub proof fn a_credit_gives_a_part(
  terms: Terms,
  events: [KnownEvent],
  threshold: Int,
  column: Size,
) {
  spec part = part_in(basis_for(terms, events, threshold), events, column)
  claim part >= 0 and (part > 0) == has_credit(terms, events, threshold, column)

  paid_events_have_rates(terms, events, threshold)
}

pub proof fn a_payout_gives_a_whole(terms: Terms, events: [KnownEvent], threshold: Int) {
  claim (whole_in(basis_for(terms, events, threshold), events) > 0) == (any event in events {
    company_loss(event) >= threshold and company_loss(event) > terms.retention
  })

  paid_events_have_rates(terms, events, threshold)
}
