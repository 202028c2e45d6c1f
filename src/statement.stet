// One branch's part of an allocation. It has no other branch's name, loss or charge.
part proofs/statement

import big { Nat }
import ../share/worksheet { Branch, EventDetails, Loss, Money, Period, Terms }
import ./allocation { Allocation, company_loss, is_fair }
import ./credits { Crediting, added_by, part_in, parts_add_up, payout_of, whole_in }
import ./report { rank_among }
import ./shares { is_pro_rata }

// `part` is what this event adds to the branch's part, and `amount` is how much of its charge that
// comes to.
pub data EventLine {
  rank: Int,
  details: EventDetails,
  is_worst: Bool,
  company_loss: Int,
  branch_loss: Loss,
  payout: Int,
  period: Period?,
  part: Nat,
  amount: Money,
}

// `whole` is the sum of all the branches' parts. It and each `part` are exact, and have been
// multiplied by `scale`.
pub data Statement {
  terms: Terms,
  branch: Branch,
  charge: Money,
  part: Nat,
  whole: Nat,
  scale: Nat,
  events: List<EventLine>,
}

// Returns none if the branch didn't share this allocation.
pub fn for_branch(allocation: Allocation, branch_id: Str) -> Statement? {
  claim (result is none) == allocation.branches.all(branch => branch.id != branch_id)
  claim if result is some(made) {
    made.branch.id == branch_id
      and (any column in 0..allocation.branches.size { is_statement_of(made, allocation, column) })
  }

  claim if result is some(made) and is_fair(allocation) { adds_up(made) }

  column = try allocation.branches.find_where(branch => branch.id == branch_id)
  statement = in_column(allocation, column)
  prove if is_fair(allocation) { adds_up(statement) } by {
    a_fair_statement_adds_up(statement, allocation, column)
  }

  statement
}

fn in_column(allocation: Allocation, column: Size) -> Statement {
  require column < allocation.branches.size
  claim is_statement_of(result, allocation, column)

  charge = allocation.charges[column]
  crediting = allocation.crediting()
  lines = own_lines(allocation, crediting, column)
  proof lines_add_up(lines, allocation, column)
  Statement {
    terms: allocation.terms,
    branch: allocation.branches[column],
    charge,
    part: shares.sum(lines.map(line => line.part)),
    whole: crediting.whole(allocation.events),
    scale: crediting.scale,
    events: with_amounts(worst_first(lines), charge),
  }
}

// Their amounts are all 0.
fn own_lines(allocation: Allocation, crediting: Crediting, column: Size) -> List<EventLine> {
  require column < allocation.branches.size
  proved require crediting.basis() == allocation.basis()
  claim result.map(facts_in) == true_facts(allocation, column)
  claim every line in result { line.amount == 0 }

  totals = allocation.events.map(event => event.total())
  prove totals == allocation.events.map(company_loss)
  allocation.events.map(event => {
    total = event.total()
    EventLine {
      rank: rank_among(totals, total),
      details: event.details,
      is_worst: allocation.is_worst(event),
      company_loss: total,
      branch_loss: event.losses[column],
      payout: credits.payout(allocation.terms, total),
      period: event.period,
      part: credits.times(crediting.rate(event), event.losses[column]),
      amount: 0,
    }
  })
}

fn worst_first(lines: [EventLine]) -> List<EventLine> {
  claim is_permutation(result.map(facts_in), lines.map(facts_in))
  claim every i in 1..result.size { result[i - 1].company_loss >= result[i].company_loss }

  lines.sorted_by(line => -line.company_loss)
}

fn with_amounts(lines: [EventLine], charge: Money) -> List<EventLine> {
  claim result.map(facts_in) == lines.map(facts_in)
  claim is_split(charge, result)

  // A branch with no credit in the worst events has no charge to split.
  amounts =
    shares.split(charge, lines.map(line => line.part)) else List<Money>.filled(lines.size, 0)
  List.filled_by(lines.size, i => EventLine { ..lines[i], amount: amounts[i] })
}

// A statement tells nothing of the other branches: not their number, names, losses or charges. They
// can only decide which way this branch's charge is rounded.
pub proof fn hides_other_branches(
  a: Allocation,
  b: Allocation,
  branch_id: Str,
  in_a: Size,
  in_b: Size,
) {
  require is_fair(a), is_fair(b)
  require is_column_of(a, branch_id, in_a), is_column_of(b, branch_id, in_b)
  require differ_only_in_others(a, in_a, b, in_b)
  claim -1 <= a.charges[in_a].units - b.charges[in_b].units <= 1
  claim if a.charges[in_a] == b.charges[in_b]
      and for_branch(a, branch_id) returns ours
      and for_branch(b, branch_id) returns theirs {
    ours == theirs
  }

  same_facts(a, in_a, b, in_b)
  if a.charges[in_a] == b.charges[in_b] { same_statement(a, in_a, b, in_b) }
  parts_add_up(a.basis(), a.events, a.branches.size)
  parts_add_up(b.basis(), b.events, b.branches.size)
}

// ## What the claims mean

spec fn is_column_of(allocation: Allocation, branch_id: Str, column: Int) -> Bool {
  allocation.branches.find_where(branch => branch.id == branch_id) == some(column)
}

// They have the same terms and events, and in each event the same total and the same loss for this
// branch.
spec fn differ_only_in_others(a: Allocation, in_a: Int, b: Allocation, in_b: Int) -> Bool {
  a.terms == b.terms
    and a.branches.get(in_a) == b.branches.get(in_b)
    and a.events.size == b.events.size
    and (every row in 0..a.events.size {
      (ours, theirs) = (a.events[row], b.events[row])
      ours.details == theirs.details
        and ours.period == theirs.period
        and company_loss(ours) == company_loss(theirs)
        and ours.losses.get(in_a) == theirs.losses.get(in_b)
    })
}

// Every figure is this column's own or the company's. Each event has one line, with the worst
// first.
spec fn is_statement_of(made: Statement, allocation: Allocation, column: Int) -> Bool {
  Allocation { terms, branches, events, charges, .. } = allocation
  made.terms == terms
    and made.branch == branches[column]
    and made.charge == charges[column]
    and made.part.value() == part_in(allocation.basis(), events, column)
    and made.whole.value() == whole_in(allocation.basis(), events)
    and made.scale.value() == allocation.basis().scale
    and is_permutation(made.events.map(facts_in), true_facts(allocation, column))
    and (every i in 1..made.events.size {
      made.events[i - 1].company_loss >= made.events[i].company_loss
    })
    and is_split(made.charge, made.events)
}

// All of a line but its amount.
spec data Facts {
  rank: Int,
  details: EventDetails,
  is_worst: Bool,
  company_loss: Int,
  branch_loss: Int,
  payout: Int,
  period: Period?,
  part: Int,
}

spec fn facts_in(line: EventLine) -> Facts {
  Facts {
    rank: line.rank,
    details: line.details,
    is_worst: line.is_worst,
    company_loss: line.company_loss,
    branch_loss: line.branch_loss,
    payout: line.payout,
    period: line.period,
    part: line.part.value(),
  }
}

spec fn true_facts(allocation: Allocation, column: Int) -> [Facts] {
  allocation.events.map(event => Facts {
    rank: 1 + allocation.events.count(other => company_loss(other) > company_loss(event)),
    details: event.details,
    is_worst: company_loss(event) >= allocation.threshold,
    company_loss: company_loss(event),
    branch_loss: event.losses.get(column) else 0,
    payout: payout_of(allocation.terms, company_loss(event)),
    period: event.period,
    part: added_by(allocation.basis(), event, column),
  })
}

spec fn added(line: EventLine) -> Int { line.part.value() }

// An event's amount is in proportion to what it adds to the branch's part. `allocate` never gives a
// charge below 0.
spec fn is_split(charge: Money, lines: [EventLine]) -> Bool {
  (every line in lines { line.amount >= 0 and (added(line) > 0 or line.amount == 0) })
    and (charge < 0
      or lines.sum(added) == 0
      or is_pro_rata(lines.map(line => line.amount), charge, lines.map(added)))
}

// A head who checks their statement by hand finds that its figures agree with one another.
spec fn adds_up(made: Statement) -> Bool {
  made.events.sum(line => line.amount.units) == made.charge.units
    and made.events.sum(added) == made.part.value()
    and (every line in made.events {
      line.amount >= 0
        and (line.is_worst or line.amount == 0)
        and line.is_worst == (line.rank <= made.terms.worst_count)
    })
}
