// One branch's part of an allocation. It has no other branch's name, loss or charge.
part proofs/statement

import ../share/worksheet { Branch, EventDetails, Loss, Money, Terms }
import ./allocation { Allocation, company_loss, is_fair, part_in, parts_add_up, whole_in }
import ./report { rank_among }
import ./shares { is_pro_rata }

// `amount` is how much of the branch's charge comes from this event.
pub data EventLine {
  rank: Int,
  details: EventDetails,
  is_worst: Bool,
  company_loss: Int,
  branch_loss: Loss,
  amount: Money,
}

// `part` and `whole` are what the branch and the company lose in the worst events.
pub data Statement {
  terms: Terms,
  branch: Branch,
  charge: Money,
  part: Int,
  whole: Int,
  events: List<EventLine>,
}

// Returns none if the branch didn't share this allocation.
pub fn for_branch(allocation: Allocation, branch_id: Str) -> Statement? {
  claim (result is none) == allocation.branches.all(branch => branch.id != branch_id)
  claim if result is some(made) {
    made.branch.id == branch_id
      and (any column in 0..allocation.branches.size { is_statement_of(made, allocation, column) })
  }

  claim if result is some(made) and is_fair(allocation) { adds_up(made) }

  column = try allocation.branches.find_where(branch => branch.id == branch_id)
  statement = in_column(allocation, column)
  prove if is_fair(allocation) { adds_up(statement) } by {
    a_fair_statement_adds_up(statement, allocation, column)
  }

  statement
}

fn in_column(allocation: Allocation, column: Size) -> Statement {
  require column < allocation.branches.size
  claim is_statement_of(result, allocation, column)

  charge = allocation.charges[column]
  Statement {
    terms: allocation.terms,
    branch: allocation.branches[column],
    charge,
    part: allocation.parts()[column],
    whole: allocation.whole(),
    events: with_amounts(worst_first(own_lines(allocation, column)), charge),
  }
}

// Their amounts are all 0.
fn own_lines(allocation: Allocation, column: Size) -> List<EventLine> {
  require column < allocation.branches.size
  claim result.map(facts_in) == true_facts(allocation, column)
  claim every line in result { line.amount == 0 }

  totals = allocation.events.map(event => event.total())
  prove totals == allocation.events.map(company_loss)
  allocation.events.map(event => {
    total = event.total()
    EventLine {
      rank: rank_among(totals, total),
      details: event.details,
      is_worst: allocation.is_worst(event),
      company_loss: total,
      branch_loss: event.losses[column],
      amount: 0,
    }
  })
}

fn worst_first(lines: [EventLine]) -> List<EventLine> {
  claim is_permutation(result.map(facts_in), lines.map(facts_in))
  claim every i in 1..result.size { result[i - 1].company_loss >= result[i].company_loss }

  lines.sorted_by(line => -line.company_loss)
}

fn with_amounts(lines: [EventLine], charge: Money) -> List<EventLine> {
  claim result.map(facts_in) == lines.map(facts_in)
  claim is_split(charge, result)

  counted = lines.map(line => if line.is_worst { Int(line.branch_loss) } else { 0 })

  // A branch that loses nothing in the worst events has no charge to split.
  amounts = charge.split_by_weights(counted) else List<Money>.filled(counted.size, 0)
  List.filled_by(lines.size, i => EventLine { ..lines[i], amount: amounts[i] })
}

// A statement tells nothing of the other branches: not their number, names, losses or charges. They
// can only decide which way this branch's charge is rounded.
pub proof fn hides_other_branches(
  a: Allocation,
  b: Allocation,
  branch_id: Str,
  in_a: Size,
  in_b: Size,
) {
  require is_fair(a), is_fair(b)
  require is_column_of(a, branch_id, in_a), is_column_of(b, branch_id, in_b)
  require differ_only_in_others(a, in_a, b, in_b)
  claim -1 <= a.charges[in_a].units - b.charges[in_b].units <= 1
  claim if a.charges[in_a] == b.charges[in_b] {
    for_branch(a, branch_id) == for_branch(b, branch_id)
  }

  same_facts(a, in_a, b, in_b)
  same_lines(a, in_a, b, in_b)
  parts_add_up(a.events, a.threshold, a.branches.size)
  parts_add_up(b.events, b.threshold, b.branches.size)
}

// ## What the claims mean

spec fn is_column_of(allocation: Allocation, branch_id: Str, column: Int) -> Bool {
  allocation.branches.find_where(branch => branch.id == branch_id) == some(column)
}

// They have the same terms and events, and in each event the same total and the same loss for this
// branch.
spec fn differ_only_in_others(a: Allocation, in_a: Int, b: Allocation, in_b: Int) -> Bool {
  a.terms == b.terms
    and a.branches.get(in_a) == b.branches.get(in_b)
    and a.events.size == b.events.size
    and (every row in 0..a.events.size {
      (ours, theirs) = (a.events[row], b.events[row])
      ours.details == theirs.details
        and company_loss(ours) == company_loss(theirs)
        and ours.losses.get(in_a) == theirs.losses.get(in_b)
    })
}

// Every figure is this column's own or the company's. Each event has one line, with the worst
// first.
spec fn is_statement_of(made: Statement, allocation: Allocation, column: Int) -> Bool {
  Allocation { terms, branches, events, threshold, charges } = allocation
  made.terms == terms
    and made.branch == branches[column]
    and made.charge == charges[column]
    and made.part == part_in(events, threshold, column)
    and made.whole == whole_in(events, threshold)
    and is_permutation(made.events.map(facts_in), true_facts(allocation, column))
    and (every i in 1..made.events.size {
      made.events[i - 1].company_loss >= made.events[i].company_loss
    })
    and is_split(made.charge, made.events)
}

// All of a line but its amount.
spec data Facts {
  rank: Int,
  details: EventDetails,
  is_worst: Bool,
  company_loss: Int,
  branch_loss: Int,
}

spec fn facts_in(line: EventLine) -> Facts {
  Facts {
    rank: line.rank,
    details: line.details,
    is_worst: line.is_worst,
    company_loss: line.company_loss,
    branch_loss: line.branch_loss,
  }
}

spec fn true_facts(allocation: Allocation, column: Int) -> [Facts] {
  allocation.events.map(event => Facts {
    rank: 1 + allocation.events.count(other => company_loss(other) > company_loss(event)),
    details: event.details,
    is_worst: company_loss(event) >= allocation.threshold,
    company_loss: company_loss(event),
    branch_loss: event.losses.get(column) else 0,
  })
}

spec fn counted_loss(line: EventLine) -> Int {
  if line.is_worst { Int(line.branch_loss) } else { 0 }
}

// Only a worst event gets an amount, and that's in proportion to the branch's loss in it.
spec fn is_split(charge: Money, lines: [EventLine]) -> Bool {
  (every line in lines { counted_loss(line) > 0 or line.amount == 0 })
    and (charge < 0 or lines.all(line => line.amount >= 0))
    and (lines.sum(counted_loss) == 0
      or is_pro_rata(lines.map(line => line.amount), charge, lines.map(counted_loss)))
}

// A head who checks their statement by hand finds that its figures agree with one another.
spec fn adds_up(made: Statement) -> Bool {
  made.events.sum(line => line.amount.units) == made.charge.units
    and made.events.sum(counted_loss) == made.part
    and (every line in made.events {
      line.amount >= 0 and line.is_worst == (line.rank <= made.terms.worst_count)
    })
}
