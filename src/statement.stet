// One branch's part of an allocation. It has no other branch's name, loss or charge.
import ../share/worksheet { Branch, EventDetails, Loss, Money, Terms }
import ./allocation { Allocation }
import ./report { Report }

// `amount` is how much of the branch's charge comes from this event.
pub data EventLine {
  rank: Int,
  details: EventDetails,
  is_worst: Bool,
  company_loss: Int,
  branch_loss: Loss,
  amount: Money,
}

// `part` and `whole` are what the branch and the company lose in the worst events.
pub data Statement {
  terms: Terms,
  branch: Branch,
  charge: Money,
  part: Int,
  whole: Int,
  events: List<EventLine>,
}

// Returns none if the branch didn't share this allocation.
pub fn for_branch(allocation: Allocation, branch_id: Str) -> Statement? {
  claim if result is some(made) {
    made.branch.id == branch_id
      and (any i in 0..allocation.branches.size {
        allocation.branches[i] == made.branch and allocation.charges[i] == made.charge
      })
  }

  column = try allocation.branches.find_where(branch => branch.id == branch_id)
  report = Report(allocation)
  charge = allocation.charges[column]
  Statement {
    terms: allocation.terms,
    branch: allocation.branches[column],
    charge,
    part: report.charges[column].part,
    whole: report.whole,
    events: event_lines(report, column, charge),
  }
}

fn event_lines(report: Report, column: Int, charge: Money) -> List<EventLine> {
  counted = report.events.map(event => if event.is_worst { Int(event.losses[column]) } else { 0 })

  // A branch that loses nothing in the worst events has no charge to split.
  amounts = charge.split_by_weights(counted) else List<Money>.filled(counted.size, 0)
  List.filled_by(report.events.size, i => {
    event = report.events[i]
    EventLine {
      rank: event.rank,
      details: event.details,
      is_worst: event.is_worst,
      company_loss: event.total,
      branch_loss: event.losses[column],
      amount: amounts[i],
    }
  })
}
