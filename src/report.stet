// An allocation as modelers read it: the events in order, and every branch's charge.
import ../share/worksheet { Branch, EventDetails, Loss, Money, Terms, Worksheet }
import ./allocation { Allocation, Obstacle, allocate }

// Events that are tied have the same rank. `losses` are in the order of the charges.
pub data RankedEvent {
  rank: Int,
  details: EventDetails,
  total: Int,
  is_worst: Bool,
  losses: List<Loss>,
}

// `part` is what the branch loses in the worst events.
pub data BranchCharge { branch: Branch, part: Int, charge: Money }

// The events come worst first. `whole` is what the company loses in the worst ones.
pub data Report { terms: Terms, events: List<RankedEvent>, charges: List<BranchCharge>, whole: Int }

pub fn Report.new(allocation: Allocation) -> Report {
  events = ranked_events(allocation)
  worst = events.filter(event => event.is_worst)
  charges = List.filled_by(allocation.branches.size, column => BranchCharge {
    branch: allocation.branches[column],
    part: worst.sum(event => event.losses[column]),
    charge: allocation.charges[column],
  })

  Report { terms: allocation.terms, events, charges, whole: worst.sum(event => event.total) }
}

fn ranked_events(allocation: Allocation) -> List<RankedEvent> {
  totals = allocation.events.map(event => event.total())
  ranked = allocation.events.map(event => {
    total = event.total()
    RankedEvent {
      rank: 1 + totals.count(other => other > total),
      details: event.details,
      total,
      is_worst: allocation.is_worst(event),
      losses: event.losses,
    }
  })

  ranked.sorted_by(event => event.rank)
}

// What publishing a worksheet would give, or why it can't be published.
pub type Preview = ready(Report) | blocked(Text)

pub fn preview(sheet: Worksheet) -> Preview {
  :ready(Report(allocate(sheet) catch obstacle { return :blocked(explain(obstacle, sheet)) }))
}

pub fn explain(obstacle: Obstacle, sheet: Worksheet) -> Text {
  match obstacle {
    :no_branches => "No branch shares this cover."
    :blanks => "{sheet.blank_count().with_noun("loss is", "losses are")} blank. Type 0 where a branch would lose nothing."
    :too_few_events => "The cutoff asks for {sheet.terms.worst_count.with_noun("event", "events")}, and this cover has {sheet.events.size}."
    :no_losses => "Every loss is 0, so there's nothing to divide the price by."
  }
}
