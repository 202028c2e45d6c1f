// Finds the worst events, and divides the price by each branch's part in them.
import ../share/worksheet { Branch, Event, EventDetails, Loss, Money, Period, Terms, Worksheet }
import ./credits {
  Basis, Crediting, a_credit_gives_a_part, a_payout_gives_a_whole, basis_for, has_credit,
  parts_add_up, parts_in,
}
import ./shares { is_pro_rata }

// An event whose losses are all known. They're in the order of the branches. It only has a return
// period if its cover weighs by likelihood.
pub data KnownEvent { details: EventDetails, losses: List<Loss>, period: Period? = none }

pub fn KnownEvent.total(self) -> Int { @losses.sum(loss => loss) }

// All that goes into a cover's charges, and the charges themselves, in the order of the branches.
// The worst events are those whose total is at least `threshold`.
pub data Allocation {
  terms: Terms,
  branches: List<Branch>,
  events: List<KnownEvent>,
  threshold: Int,
  charges: List<Money>,
}
  where events.all(event => event.losses.size == branches.size)
    and charges.size == branches.size
    and charges.sum(charge => charge.units) == terms.price.units

// Why a worksheet has no charges yet.
pub type Obstacle = no_branches | blanks | blank_periods | too_few_events | no_losses | no_payout

pub fn allocate(sheet: Worksheet) -> Allocation fails Obstacle {
  // A blank is never given a value: it's refused, and every other figure is used as it was typed.
  claim if succeeds {
    is_complete(sheet) and are_as_typed(sheet.terms, result.events, sheet.events)
  }

  claim if succeeds {
    result.terms == sheet.terms and result.branches == sheet.branches
  }

  claim if succeeds { is_fair(result) }
  claim if succeeds { charges_only_the_credited(result) }

  // There are no charges for a policy that would pay nothing.
  claim if succeeds { has_payout(sheet) }

  // Nothing else is refused.
  claim if is_complete(sheet)
      and sheet.events.size >= sheet.terms.worst_count
      and has_payout(sheet) {
    succeeds
  }

  Worksheet { terms, branches, .. } = sheet
  if branches.is_empty() { fail Obstacle.no_branches }
  events = known_events(terms, sheet.events) else fail Obstacle.blanks
  if sheet.blank_period_count() > 0 { fail Obstacle.blank_periods }
  divide(terms, branches, events)
}

// Return periods that aren't in use change nothing that's published.
pub proof fn only_figures_matter(a: Worksheet, b: Worksheet) {
  require a.figures() == b.figures()
  claim if allocate(a) returns allocation { allocate(b) == allocation }

  prove a.terms == b.terms and a.branches == b.branches and a.events.size == b.events.size
  prove every row in 0..a.events.size {
    a.events[row].details == b.events[row].details
      and a.events[row].losses == b.events[row].losses
      and (a.events[row].period == b.events[row].period or not a.terms.weighs_by_likelihood)
  }

  prove identical(known_events(a.terms, a.events), known_events(b.terms, b.events))
  prove (a.blank_period_count() > 0) == (b.blank_period_count() > 0)
}

fn divide(terms: Terms, branches: [Branch], take events: List<KnownEvent>) -> Allocation
    fails Obstacle {
  require events.all(event => event.losses.size == branches.size)
  claim if succeeds {
    result.terms == terms and result.branches == branches and result.events == events
  }

  claim if succeeds { is_fair(result) and charges_only_the_credited(result) }
  claim succeeds
    == (events.size >= terms.worst_count
      and (any event in events { company_loss(event) > terms.retention }))

  if events.size < terms.worst_count { fail Obstacle.too_few_events }
  if events.all(event => event.total() == 0) { fail Obstacle.no_losses }

  threshold = threshold_for(events, terms.worst_count)
  parts = Crediting(terms, events, threshold).parts(events, branches.size)

  // The parts add up to more than 0 just when some event has a payout.
  proof parts_add_up(basis_for(terms, events, threshold), events, branches.size)
  proof a_payout_gives_a_whole(terms, events, threshold)
  prove every column in 0..branches.size {
    (parts[column].value() > 0) == has_credit(terms, events, threshold, column)
  } by {
    a_credit_gives_a_part(terms, events, threshold, column)
  }

  charges = shares.split(terms.price, parts) else fail Obstacle.no_payout
  Allocation { terms, branches, events, threshold, charges }
}

fn known_events(terms: Terms, events: [Event]) -> List<KnownEvent>? {
  claim (result is none) == events.any(event => event.losses.any(loss => loss is none))
  claim if result is some(known) { are_as_typed(terms, known, events) }

  var known = List<KnownEvent>()
  for event in events {
    period = if terms.weighs_by_likelihood { event.period } else { none }
    known.push(KnownEvent { details: event.details, losses: try event.known_losses(), period })
  }

  known
}

// Returns the total of the event that's at the cutoff.
fn threshold_for(events: [KnownEvent], worst_count: Int) -> Int {
  require 1 <= worst_count <= events.size
  claim picks_the_worst(result, events, worst_count)
  claim any event in events { company_loss(event) == result }

  nth_largest(events.map(event => event.total()), worst_count)
}

fn nth_largest(totals: [Int], n: Int) -> Int {
  require 1 <= n <= totals.size
  claim totals.count(total => total > result) < n <= totals.count(total => total >= result)
  claim totals.has(result)

  totals.sorted()[totals.size - n]
}

pub fn Allocation.is_worst(self, event: KnownEvent) -> Bool {
  claim result == (company_loss(event) >= @threshold)

  event.total() >= @threshold
}

pub fn Allocation.crediting(self) -> Crediting {
  claim result.basis() == @basis()

  Crediting(@terms, @events, @threshold)
}

// ## What the claims mean

// The worst events are the right ones, and the price is divided by each branch's part in them.
pub spec fn is_fair(allocation: Allocation) -> Bool {
  Allocation { terms, branches, events, threshold, charges } = allocation
  parts = parts_in(allocation.basis(), events, branches.size)
  picks_the_worst(threshold, events, terms.worst_count) and is_pro_rata(charges, terms.price, parts)
}

// Nobody is paid to take part, and a branch with no credit in the worst events pays nothing.
spec fn charges_only_the_credited(allocation: Allocation) -> Bool {
  Allocation { terms, events, threshold, charges, .. } = allocation
  every column, charge in charges {
    charge >= 0 and (charge == 0 or has_credit(terms, events, threshold, column))
  }
}

pub spec fn Allocation.basis(self) -> Basis { basis_for(@terms, @events, @threshold) }

spec fn is_complete(sheet: Worksheet) -> Bool {
  every event in sheet.events {
    (every loss in event.losses { loss is not none })
      and (event.period is not none or not sheet.terms.weighs_by_likelihood)
  }
}

spec fn typed_total(event: Event) -> Int { event.losses.sum(loss => loss else 0) }

spec fn has_payout(sheet: Worksheet) -> Bool {
  any event in sheet.events { typed_total(event) > sheet.terms.retention }
}

spec fn are_as_typed(terms: Terms, known: [KnownEvent], typed: [Event]) -> Bool {
  known.size == typed.size
    and (every row in 0..typed.size { is_as_typed(terms, known[row], typed[row]) })
}

// A return period that isn't in use is left out.
spec fn is_as_typed(terms: Terms, known: KnownEvent, typed: Event) -> Bool {
  known.details == typed.details
    and known.period == (if terms.weighs_by_likelihood { typed.period } else { none })
    and known.losses.size == typed.losses.size
    and (every column in 0..typed.losses.size { typed.losses[column] == known.losses[column] })
}

pub spec fn company_loss(event: KnownEvent) -> Int { event.losses.sum(loss => loss) }

// An event counts just when fewer than `worst_count` others are worse for the company. So events
// that are tied all count, or else none of them does.
spec fn picks_the_worst(threshold: Int, events: [KnownEvent], worst_count: Int) -> Bool {
  every event in events {
    (company_loss(event) >= threshold)
      == (events.count(other => company_loss(other) > company_loss(event)) < worst_count)
  }
}
