// An allocation as modelers read it: the events in order, and every branch's charge.
import ../share/worksheet { Branch, EventDetails, Loss, Money, Terms, Worksheet }
import ./allocation {
  Allocation, KnownEvent, Obstacle, allocate, company_loss, is_fair, part_in, parts_add_up,
  whole_in,
}
import ./shares { is_pro_rata }

// Events that are tied have the same rank. `losses` are in the order of the charges.
pub data RankedEvent {
  rank: Int,
  details: EventDetails,
  total: Int,
  is_worst: Bool,
  losses: List<Loss>,
}

// `part` is what the branch loses in the worst events.
pub data BranchCharge { branch: Branch, part: Int, charge: Money }

// The events come worst first. `whole` is what the company loses in the worst ones.
pub data Report { terms: Terms, events: List<RankedEvent>, charges: List<BranchCharge>, whole: Int }

pub fn Report.new(allocation: Allocation) -> Report {
  claim is_report_of(result, allocation)
  claim if is_fair(allocation) { adds_up(result) }

  proof parts_add_up(allocation.events, allocation.threshold, allocation.branches.size)
  parts = allocation.parts()
  charges = List.filled_by(allocation.branches.size, column => BranchCharge {
    branch: allocation.branches[column],
    part: parts[column],
    charge: allocation.charges[column],
  })

  events = ranked_events(allocation)
  prove every event in events { allocation.events.has(as_known(event)) }
  prove charges.map(line => line.part) == parts
  prove charges.map(line => line.charge) == allocation.charges
  Report { terms: allocation.terms, events, charges, whole: allocation.whole() }
}

fn ranked_events(allocation: Allocation) -> List<RankedEvent> {
  claim are_ranked(result, allocation)

  totals = allocation.events.map(event => event.total())
  ranked = allocation.events.map(event => {
    total = event.total()
    RankedEvent {
      rank: rank_among(totals, total),
      details: event.details,
      total,
      is_worst: allocation.is_worst(event),
      losses: event.losses,
    }
  })

  prove totals == allocation.events.map(company_loss)
  prove every event in ranked { is_ranked(event, allocation) }
  ranked.sorted_by(event => -event.total)
}

// The worst has rank 1, and events that are tied share a rank.
pub fn rank_among(totals: [Int], total: Int) -> Int { 1 + totals.count(other => other > total) }

// What publishing a worksheet would give, or why it can't be published.
pub type Preview = ready(Report) | blocked(Text)

pub fn preview(sheet: Worksheet) -> Preview {
  claim if result is :ready(report) {
    allocate(sheet) returns allocation and is_report_of(report, allocation)
  }

  claim if allocate(sheet) returns _ { result is :ready(_) }

  :ready(Report(allocate(sheet) catch obstacle { return :blocked(explain(obstacle, sheet)) }))
}

pub fn explain(obstacle: Obstacle, sheet: Worksheet) -> Text {
  match obstacle {
    :no_branches => "No branch shares this cover."
    :blanks => "{sheet.blank_count().with_noun("loss is", "losses are")} blank. Type 0 where a branch would lose nothing."
    :too_few_events => "The cutoff asks for {sheet.terms.worst_count.with_noun("event", "events")}, and this cover has {sheet.events.size}."
    :no_losses => "Every loss is 0, so there's nothing to divide the price by."
  }
}

// ## What the claims mean

pub spec fn is_report_of(report: Report, allocation: Allocation) -> Bool {
  Allocation { terms, branches, events, threshold, charges } = allocation
  report.terms == terms
    and are_ranked(report.events, allocation)
    and report.whole == whole_in(events, threshold)
    and report.charges.size == branches.size
    and (every column in 0..branches.size {
      line = report.charges[column]
      line.branch == branches[column]
        and line.charge == charges[column]
        and line.part == part_in(events, threshold, column)
    })
}

// Each event comes once, with its own losses, and the worst come first.
spec fn are_ranked(ranked: [RankedEvent], allocation: Allocation) -> Bool {
  is_permutation(ranked.map(as_known), allocation.events)
    and (every event in ranked { is_ranked(event, allocation) })
    and (every i in 1..ranked.size { ranked[i - 1].total >= ranked[i].total })
}

spec fn as_known(event: RankedEvent) -> KnownEvent {
  KnownEvent { details: event.details, losses: event.losses }
}

spec fn is_ranked(event: RankedEvent, allocation: Allocation) -> Bool {
  event.total == company_loss(as_known(event))
    and event.is_worst == (event.total >= allocation.threshold)
    and event.rank == 1 + allocation.events.count(other => company_loss(other) > event.total)
}

// Someone who checks the report by hand finds that its figures agree with one another.
spec fn adds_up(report: Report) -> Bool {
  Report { terms, events, charges, whole } = report
  charges.sum(line => line.part) == whole
    and is_pro_rata(charges.map(line => line.charge), terms.price, charges.map(line => line.part))
    and (every event in events { event.is_worst == (event.rank <= terms.worst_count) })
}
