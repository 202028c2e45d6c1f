// An allocation as modelers read it: the events in order, and every branch's charge.
import big { Nat }
import ../share/worksheet { Branch, EventDetails, Loss, Money, Period, Terms, Worksheet }
import ./allocation { Allocation, KnownEvent, Obstacle, allocate, company_loss, is_fair }
import ./credits { part_in, parts_add_up, payout_of, whole_in }
import ./shares { is_pro_rata }

// Events that are tied have the same rank. `losses` are in the order of the charges.
pub data RankedEvent {
  rank: Int,
  details: EventDetails,
  total: Int,
  is_worst: Bool,
  losses: List<Loss>,
  payout: Int,
  period: Period?,
}

pub data BranchCharge { branch: Branch, part: Nat, charge: Money }

// The events come worst first, and `whole` is the sum of the branches' parts. Those are exact, and
// have been multiplied by `scale`.
pub data Report {
  terms: Terms,
  events: List<RankedEvent>,
  charges: List<BranchCharge>,
  whole: Nat,
  scale: Nat,
}

pub fn Report.new(allocation: Allocation) -> Report {
  claim is_report_of(result, allocation)
  claim if is_fair(allocation) { adds_up(result) }

  proof parts_add_up(allocation.basis(), allocation.events, allocation.branches.size)
  crediting = allocation.crediting()
  parts = crediting.parts(allocation.events, allocation.branches.size)
  charges = List.filled_by(allocation.branches.size, column => BranchCharge {
    branch: allocation.branches[column],
    part: parts[column],
    charge: allocation.charges[column],
  })

  events = ranked_events(allocation)
  prove every event in events { allocation.events.has(as_known(event)) }
  prove charges.map(line => line.part.value()) == parts.map(part => part.value())
  prove charges.map(line => line.charge) == allocation.charges
  Report {
    terms: allocation.terms,
    events,
    charges,
    whole: shares.sum(parts),
    scale: crediting.scale,
  }
}

fn ranked_events(allocation: Allocation) -> List<RankedEvent> {
  claim are_ranked(result, allocation)

  totals = allocation.events.map(event => event.total())
  ranked = allocation.events.map(event => {
    total = event.total()
    RankedEvent {
      rank: rank_among(totals, total),
      details: event.details,
      total,
      is_worst: allocation.is_worst(event),
      losses: event.losses,
      payout: credits.payout(allocation.terms, total),
      period: event.period,
    }
  })

  prove totals == allocation.events.map(company_loss)
  prove every event in ranked { is_ranked(event, allocation) }
  ranked.sorted_by(event => -event.total)
}

// The worst has rank 1, and events that are tied share a rank.
pub fn rank_among(totals: [Int], total: Int) -> Int { 1 + totals.count(other => other > total) }

// What publishing a worksheet would give, or why it can't be published.
pub type Preview = ready(Report) | blocked(Text)

pub fn preview(sheet: Worksheet) -> Preview {
  claim if result is :ready(report) {
    allocate(sheet) returns allocation and is_report_of(report, allocation)
  }

  claim if allocate(sheet) returns _ { result is :ready(_) }

  :ready(Report(allocate(sheet) catch obstacle { return :blocked(explain(obstacle, sheet)) }))
}

pub fn explain(obstacle: Obstacle, sheet: Worksheet) -> Text {
  match obstacle {
    :no_branches => "No branch shares this cover."
    :blanks => "{sheet.blank_count().with_noun("loss is", "losses are")} blank. Type 0 where a branch would lose nothing."
    :blank_periods => "{sheet.blank_period_count().with_noun("return period is", "return periods are")} blank. This cover weighs by likelihood, so every event needs one."
    :too_few_events => "The cutoff asks for {sheet.terms.worst_count.with_noun("event", "events")}, and this cover has {sheet.events.size}."
    :no_losses => "Every loss is 0, so there's nothing to divide the price by."
    :no_payout =>
      "The policy would pay nothing, since no event's company total is above the retention."
  }
}

// ## What the claims mean

pub spec fn is_report_of(report: Report, allocation: Allocation) -> Bool {
  Allocation { terms, branches, events, charges, .. } = allocation
  report.terms == terms
    and are_ranked(report.events, allocation)
    and report.whole.value() == whole_in(allocation.basis(), events)
    and report.scale.value() == allocation.basis().scale
    and report.charges.size == branches.size
    and (every column in 0..branches.size {
      line = report.charges[column]
      line.branch == branches[column]
        and line.charge == charges[column]
        and line.part.value() == part_in(allocation.basis(), events, column)
    })
}

// Each event comes once, with its own losses, and the worst come first.
spec fn are_ranked(ranked: [RankedEvent], allocation: Allocation) -> Bool {
  is_permutation(ranked.map(as_known), allocation.events)
    and (every event in ranked { is_ranked(event, allocation) })
    and (every i in 1..ranked.size { ranked[i - 1].total >= ranked[i].total })
}

spec fn as_known(event: RankedEvent) -> KnownEvent {
  KnownEvent { details: event.details, losses: event.losses, period: event.period }
}

spec fn is_ranked(event: RankedEvent, allocation: Allocation) -> Bool {
  event.total == company_loss(as_known(event))
    and event.payout == payout_of(allocation.terms, event.total)
    and event.is_worst == (event.total >= allocation.threshold)
    and event.rank == 1 + allocation.events.count(other => company_loss(other) > event.total)
}

// Someone who checks the report by hand finds that its figures agree with one another.
spec fn adds_up(report: Report) -> Bool {
  Report { terms, events, charges, whole, .. } = report
  charges.sum(line => line.part.value()) == whole.value()
    and is_pro_rata(
      charges.map(line => line.charge),
      terms.price,
      charges.map(line => line.part.value()),
    )
    and (every event in events { event.is_worst == (event.rank <= terms.worst_count) })
}
