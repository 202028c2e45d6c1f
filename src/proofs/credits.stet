part of credits

proof fn first_parts_add_up(basis: Basis, events: [KnownEvent], count: Size) {
  require events.all(event => event.losses.size >= count)
  claim parts_in(basis, events, count).sum()
    == events.sum(event => rate_of(basis, event) * event.losses[..count].sum(loss => loss))

  if count > 0 { first_parts_add_up(basis, events, count - 1) }
}

proof fn plain_part(basis: Basis, events: [KnownEvent], column: Int) {
  require basis.terms.is_plain()
  claim part_in(basis, events, column) == basis.scale * loss_in(events, basis.threshold, column)

  sum_scaled(
    events,
    basis.scale,
    event => counted_loss(event, basis.threshold, column),
    event => added_by(basis, event, column),
  )
  prove events.sum(event => counted_loss(event, basis.threshold, column))
    == loss_in(events, basis.threshold, column)
}

spec fn counted_loss(event: KnownEvent, threshold: Int, column: Int) -> Int {
  if company_loss(event) >= threshold { event.losses.get(column) else 0 } else { 0 }
}

proof fn divides_evenly(dividend: Int, divisor: Int, quotient: Int) {
  require divisor > 0, dividend == quotient * divisor
  claim dividend / divisor == quotient
}

spec fn product_without(factors: [Int], at: Int) -> Int {
  last = factors.last() else return 1
  earlier = factors[..factors.size - 1]
  if at == earlier.size { product(earlier) } else { product_without(earlier, at) * last }
}

proof fn a_factor_divides(factors: [Int], at: Int) {
  require 0 <= at < factors.size
  claim product(factors) == product_without(factors, at) * factors[at]

  if at < factors.size - 1 { a_factor_divides(factors[..factors.size - 1], at) }
}

proof fn rate_is_exact(terms: Terms, events: [KnownEvent], threshold: Int, row: Int) {
  require 0 <= row < events.size
  claim has_exact_rate(basis_for(terms, events, threshold), events[row])

  factors = events.map(event => denominator_of(terms, threshold, event))
  a_factor_divides(factors, row)
  a_multiple_is_exact(
    basis_for(terms, events, threshold),
    events[row],
    product_without(factors, row),
  )
}

spec fn has_exact_rate(basis: Basis, event: KnownEvent) -> Bool {
  total = company_loss(event)
  total < basis.threshold
    or total == 0
    or rate_of(basis, event) * (total * years_of(basis.terms, event))
      == basis.scale * payout_of(basis.terms, total)
}

proof fn a_multiple_is_exact(basis: Basis, event: KnownEvent, multiple: Int) {
  require basis.scale == multiple * denominator_of(basis.terms, basis.threshold, event)
  claim has_exact_rate(basis, event)

  total = company_loss(event)
  paid = payout_of(basis.terms, total)
  if total >= basis.threshold and total > 0 {
    divisor = total * years_of(basis.terms, event)
    if paid != total { divides_evenly(basis.scale * paid, divisor, multiple * paid) }
  }
}

spec fn has_rate_if_paid(basis: Basis, event: KnownEvent) -> Bool {
  total = company_loss(event)
  rate_of(basis, event) >= 0
    and (rate_of(basis, event) > 0) == (total >= basis.threshold and total > basis.terms.retention)
}

proof fn paid_events_have_rates(terms: Terms, events: [KnownEvent], threshold: Int) {
  spec basis = basis_for(terms, events, threshold)
  claim every event in events { has_rate_if_paid(basis, event) }

  prove every row in 0..events.size { has_rate_if_paid(basis, events[row]) } by {
    rate_is_exact(terms, events, threshold, row)
  }
}
