// Finds the worst events, and divides the price by each branch's part in them.
import ../share/worksheet { Branch, Event, EventDetails, Loss, Money, Period, Terms, Worksheet }
import ./credits { Basis, Crediting, basis_for, parts_in }
import ./shares { is_pro_rata }

// An event whose losses are all known. They're in the order of the branches. It only has a return
// period if its cover weighs by likelihood.
pub data KnownEvent { details: EventDetails, losses: List<Loss>, period: Period? = none }

pub fn KnownEvent.total(self) -> Int { @losses.sum(loss => loss) }

// All that goes into a cover's charges, and the charges themselves, in the order of the branches.
// The worst events are those whose total is at least `threshold`.
pub data Allocation {
  terms: Terms,
  branches: List<Branch>,
  events: List<KnownEvent>,
  threshold: Int,
  charges: List<Money>,
}
  where events.all(event => event.losses.size == branches.size)
    and charges.size == branches.size
    and charges.sum(charge => charge.units) == terms.price.units

// Why a worksheet has no charges yet.
pub type Obstacle = no_branches | blanks | blank_periods | too_few_events | no_losses | no_payout

pub fn allocate(sheet: Worksheet) -> Allocation fails Obstacle {
  // A blank is never given a value: it's refused, and every other figure is used as it was typed.
  claim if succeeds {
    is_complete(sheet) and are_as_typed(sheet.terms, result.events, sheet.events)
  }

  claim if succeeds {
    result.terms == sheet.terms and result.branches == sheet.branches
  }

  claim if succeeds { is_fair(result) }

  // Nothing else is refused.
  claim if is_complete(sheet)
      and sheet.events.size >= sheet.terms.worst_count
      and has_payout(sheet) {
    succeeds
  }

  Worksheet { terms, branches, .. } = sheet
  if branches.is_empty() { fail Obstacle.no_branches }
  events = known_events(terms, sheet.events) else fail Obstacle.blanks
  if sheet.blank_period_count() > 0 { fail Obstacle.blank_periods }
  if events.size < terms.worst_count { fail Obstacle.too_few_events }
  if events.all(event => event.total() == 0) { fail Obstacle.no_losses }

  threshold = threshold_for(events, terms.worst_count)
  parts = Crediting(terms, events, threshold).parts(events, branches.size)
  charges = shares.split(terms.price, parts) else fail Obstacle.no_payout
  Allocation { terms, branches, events, threshold, charges }
}

fn known_events(terms: Terms, events: [Event]) -> List<KnownEvent>? {
  claim (result is none) == events.any(event => event.losses.any(loss => loss is none))
  claim if result is some(known) { are_as_typed(terms, known, events) }

  var known = List<KnownEvent>()
  for event in events {
    period = if terms.weighs_by_likelihood { event.period } else { none }
    known.push(KnownEvent { details: event.details, losses: try event.known_losses(), period })
  }

  known
}

// Returns the total of the event that's at the cutoff.
fn threshold_for(events: [KnownEvent], worst_count: Int) -> Int {
  require 1 <= worst_count <= events.size
  claim picks_the_worst(result, events, worst_count)
  claim any event in events { company_loss(event) == result }

  nth_largest(events.map(event => event.total()), worst_count)
}

fn nth_largest(totals: [Int], n: Int) -> Int {
  require 1 <= n <= totals.size
  claim totals.count(total => total > result) < n <= totals.count(total => total >= result)
  claim totals.has(result)

  totals.sorted()[totals.size - n]
}

pub fn Allocation.is_worst(self, event: KnownEvent) -> Bool {
  claim result == (company_loss(event) >= @threshold)

  event.total() >= @threshold
}

pub fn Allocation.crediting(self) -> Crediting {
  claim result.basis() == @basis()

  Crediting(@terms, @events, @threshold)
}

// ## What the claims mean

// The worst events are the right ones, and the price is divided by each branch's part in them.
pub spec fn is_fair(allocation: Allocation) -> Bool {
  Allocation { terms, branches, events, threshold, charges } = allocation
  parts = parts_in(allocation.basis(), events, branches.size)
  picks_the_worst(threshold, events, terms.worst_count) and is_pro_rata(charges, terms.price, parts)
}

pub spec fn Allocation.basis(self) -> Basis { basis_for(@terms, @events, @threshold) }

spec fn is_complete(sheet: Worksheet) -> Bool {
  every event in sheet.events {
    (every loss in event.losses { loss is not none })
      and (event.period is not none or not sheet.terms.weighs_by_likelihood)
  }
}

spec fn has_payout(sheet: Worksheet) -> Bool {
  any event in sheet.events {
    event.losses.sum(loss => loss else 0) > sheet.terms.retention
  }
}

spec fn are_as_typed(terms: Terms, known: [KnownEvent], typed: [Event]) -> Bool {
  known.size == typed.size
    and (every row in 0..typed.size { is_as_typed(terms, known[row], typed[row]) })
}

// A return period that isn't in use is left out.
spec fn is_as_typed(terms: Terms, known: KnownEvent, typed: Event) -> Bool {
  known.details == typed.details
    and known.period == (if terms.weighs_by_likelihood { typed.period } else { none })
    and known.losses.size == typed.losses.size
    and (every column in 0..typed.losses.size { typed.losses[column] == known.losses[column] })
}

pub spec fn company_loss(event: KnownEvent) -> Int { event.losses.sum(loss => loss) }

// An event counts just when fewer than `worst_count` others are worse for the company. So events
// that are tied all count, or else none of them does.
spec fn picks_the_worst(threshold: Int, events: [KnownEvent], worst_count: Int) -> Bool {
  every event in events {
    (company_loss(event) >= threshold)
      == (events.count(other => company_loss(other) > company_loss(event)) < worst_count)
  }
}
