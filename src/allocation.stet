// Finds the worst events, and divides the price by each branch's part in them.
import ../share/worksheet { Branch, Event, EventDetails, Loss, Money, Price, Terms, Worksheet }
import ./shares { is_pro_rata }

// An event whose losses are all known. They're in the order of the branches.
pub data KnownEvent { details: EventDetails, losses: List<Loss> }

pub fn KnownEvent.total(self) -> Int { @losses.sum(loss => loss) }

// All that goes into a cover's charges, and the charges themselves, in the order of the branches.
// The worst events are those whose total is at least `threshold`.
pub data Allocation {
  terms: Terms,
  branches: List<Branch>,
  events: List<KnownEvent>,
  threshold: Int,
  charges: List<Money>,
}
  where events.all(event => event.losses.size == branches.size)
    and charges.size == branches.size
    and charges.sum(charge => charge.units) == terms.price.units

// Why a worksheet has no charges yet.
pub type Obstacle = no_branches | blanks | too_few_events | no_losses

pub fn allocate(sheet: Worksheet) -> Allocation fails Obstacle {
  // A blank is never treated as zero: it's refused, and every other loss is used as it was typed.
  claim if succeeds {
    is_complete(sheet) and are_as_typed(result.events, sheet.events)
  }

  claim if succeeds {
    result.terms == sheet.terms and result.branches == sheet.branches
  }

  claim if succeeds { is_fair(result) }

  // Nothing else is refused.
  claim if is_complete(sheet) and sheet.events.size >= sheet.terms.worst_count and has_loss(sheet) {
    succeeds
  }

  Worksheet { terms, branches, .. } = sheet
  if branches.is_empty() { fail Obstacle.no_branches }
  events = known_events(sheet.events) else fail Obstacle.blanks
  if events.size < terms.worst_count { fail Obstacle.too_few_events }

  threshold = threshold_for(events, terms.worst_count)
  parts = parts_of(events, threshold, branches.size)

  // Any loss at all gives some branch a part, so only a worksheet of zeros is refused below.
  proof a_loss_has_a_part(events, threshold, branches.size)

  charges = divide(terms.price, parts) else fail Obstacle.no_losses
  Allocation { terms, branches, events, threshold, charges }
}

fn known_events(events: [Event]) -> List<KnownEvent>? {
  claim (result is none) == events.any(event => event.losses.any(loss => loss is none))
  claim if result is some(known) { are_as_typed(known, events) }

  var known = List<KnownEvent>()
  for event in events {
    known.push(KnownEvent { details: event.details, losses: try event.known_losses() })
  }

  known
}

// Returns the total of the event that's at the cutoff.
fn threshold_for(events: [KnownEvent], worst_count: Int) -> Int {
  require 1 <= worst_count <= events.size
  claim picks_the_worst(result, events, worst_count)
  claim any event in events { company_loss(event) == result }

  nth_largest(events.map(event => event.total()), worst_count)
}

fn nth_largest(totals: [Int], n: Int) -> Int {
  require 1 <= n <= totals.size
  claim totals.count(total => total > result) < n <= totals.count(total => total >= result)
  claim totals.has(result)

  totals.sorted()[totals.size - n]
}

// Returns what each branch loses in the worst events.
fn parts_of(events: [KnownEvent], threshold: Int, branch_count: Size) -> List<Int> {
  require events.all(event => event.losses.size == branch_count)
  claim result == range_list(0, branch_count).map(column => part_in(events, threshold, column))

  worst = events.filter(event => event.total() >= threshold)
  List.filled_by(branch_count, column => worst.sum(event => event.losses[column]))
}

fn divide(price: Price, parts: [Int]) -> List<Money>? {
  claim if result is some(charges) { is_pro_rata(charges, price, parts) }
  claim (result is not none) == (parts.all(part => part >= 0) and parts.sum() > 0)

  // Nobody is paid to take part, and a branch that loses nothing pays nothing.
  claim if result is some(charges) {
    every i in 0..parts.size { charges[i] >= 0 and (parts[i] > 0 or charges[i] == 0) }
  }

  price.split_by_weights(parts)
}

pub fn Allocation.is_worst(self, event: KnownEvent) -> Bool {
  claim result == (company_loss(event) >= @threshold)

  event.total() >= @threshold
}

// What each branch loses in the worst events.
pub fn Allocation.parts(self) -> List<Int> {
  claim result == range_list(0, @branches.size).map(column => part_in(@events, @threshold, column))

  parts_of(@events, @threshold, @branches.size)
}

// What the company loses in the worst events.
pub fn Allocation.whole(self) -> Int {
  claim result == whole_in(@events, @threshold)

  @events.filter(event => event.total() >= @threshold).sum(event => event.total())
}

// ## What the claims mean

// The worst events are the right ones, and the price is divided by each branch's part in them.
pub spec fn is_fair(allocation: Allocation) -> Bool {
  Allocation { terms, branches, events, threshold, charges } = allocation
  parts = range_list(0, branches.size).map(column => part_in(events, threshold, column))
  picks_the_worst(threshold, events, terms.worst_count) and is_pro_rata(charges, terms.price, parts)
}

spec fn is_complete(sheet: Worksheet) -> Bool {
  every event in sheet.events {
    every loss in event.losses { loss is not none }
  }
}

spec fn has_loss(sheet: Worksheet) -> Bool {
  any event in sheet.events {
    any loss in event.losses { loss is some(amount) and amount > 0 }
  }
}

spec fn are_as_typed(known: [KnownEvent], typed: [Event]) -> Bool {
  known.size == typed.size and (every row in 0..typed.size { is_as_typed(known[row], typed[row]) })
}

spec fn is_as_typed(known: KnownEvent, typed: Event) -> Bool {
  known.details == typed.details
    and known.losses.size == typed.losses.size
    and (every column in 0..typed.losses.size { typed.losses[column] == known.losses[column] })
}

pub spec fn company_loss(event: KnownEvent) -> Int { event.losses.sum(loss => loss) }

// An event counts just when fewer than `worst_count` others are worse for the company. So events
// that are tied all count, or else none of them does.
spec fn picks_the_worst(threshold: Int, events: [KnownEvent], worst_count: Int) -> Bool {
  every event in events {
    (company_loss(event) >= threshold)
      == (events.count(other => company_loss(other) > company_loss(event)) < worst_count)
  }
}

pub spec fn part_in(events: [KnownEvent], threshold: Int, column: Int) -> Int {
  events
    .filter(event => company_loss(event) >= threshold)
    .sum(event => event.losses.get(column) else 0)
}

pub spec fn whole_in(events: [KnownEvent], threshold: Int) -> Int {
  events.filter(event => company_loss(event) >= threshold).sum(company_loss)
}

proof fn a_loss_has_a_part(events: [KnownEvent], threshold: Int, branch_count: Size) {
  require events.all(event => event.losses.size == branch_count)
  require any event in events { company_loss(event) == threshold }

  spec parts = range_list(0, branch_count).map(column => part_in(events, threshold, column))
  claim parts.all(part => part >= 0)
  claim if any event in events { company_loss(event) > 0 } { parts.sum() > 0 }
}

pub proof fn parts_add_up(events: [KnownEvent], threshold: Int, branch_count: Size) {
  require events.all(event => event.losses.size == branch_count)
  claim range_list(0, branch_count).map(column => part_in(events, threshold, column)).sum()
    == whole_in(events, threshold)

  first_parts_add_up(events, threshold, branch_count)
}

proof fn first_parts_add_up(events: [KnownEvent], threshold: Int, count: Size) {
  require events.all(event => event.losses.size >= count)
  claim range_list(0, count).map(column => part_in(events, threshold, column)).sum()
    == events
      .filter(event => company_loss(event) >= threshold)
      .sum(event => event.losses[..count].sum(loss => loss))

  if count > 0 { first_parts_add_up(events, threshold, count - 1) }
}
