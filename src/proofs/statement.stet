part of statement

proof fn a_fair_statement_adds_up(made: Statement, allocation: Allocation, column: Size) {
  require column < allocation.branches.size
  require is_fair(allocation), is_statement_of(made, allocation, column)
  claim adds_up(made)

  bare = made.events.map(facts_in)
  unsorted = true_facts(allocation, column)
  prove bare.sum(it => it.part) == made.part.value()
  prove made.events.sum(added) == made.part.value()
  prove every line in unsorted { line.is_worst == (line.rank <= made.terms.worst_count) }
  prove every line in bare { line.is_worst == (line.rank <= made.terms.worst_count) }
  prove made.charge >= 0
  prove made.part.value() > 0 or made.charge == 0
  prove made.events.sum(line => line.amount.units) == made.charge.units
}

proof fn same_facts(a: Allocation, in_a: Size, b: Allocation, in_b: Size) {
  require is_fair(a), is_fair(b), differ_only_in_others(a, in_a, b, in_b)
  claim true_facts(a, in_a) == true_facts(b, in_b)
  claim a.basis().scale == b.basis().scale
  claim part_in(a.basis(), a.events, in_a) == part_in(b.basis(), b.events, in_b)
  claim whole_in(a.basis(), a.events) == whole_in(b.basis(), b.events)

  totals = a.events.map(company_loss)
  prove totals == b.events.map(company_loss)

  prove every row in 0..totals.size { (totals[row] >= a.threshold) == (totals[row] >= b.threshold) }
  prove every row in 0..totals.size { true_facts(a, in_a)[row] == true_facts(b, in_b)[row] }
  prove part_in(a.basis(), a.events, in_a) == true_facts(a, in_a).sum(it => it.part)
  prove part_in(b.basis(), b.events, in_b) == true_facts(b, in_b).sum(it => it.part)
}

proof fn lines_add_up(lines: [EventLine], allocation: Allocation, column: Size) {
  require lines.map(facts_in) == true_facts(allocation, column)
  claim lines.map(line => line.part).sum(part => part.value())
    == part_in(allocation.basis(), allocation.events, column)
}

proof fn same_lines(ours: [EventLine], theirs: [EventLine]) {
  require ours.map(facts_in) == theirs.map(facts_in)
  require ours.all(line => line.amount == 0), theirs.all(line => line.amount == 0)
  claim identical(ours, theirs)

  prove every i in 0..ours.size { identical(ours[i], theirs[i]) } by {
    ours[i].part.equals_by_value(theirs[i].part)
  }
}

proof fn same_statement(a: Allocation, in_a: Size, b: Allocation, in_b: Size) {
  require in_a < a.branches.size, in_b < b.branches.size
  require a.terms == b.terms,
    a.branches[in_a] == b.branches[in_b],
    a.charges[in_a] == b.charges[in_b]
  require true_facts(a, in_a) == true_facts(b, in_b)
  require a.basis().scale == b.basis().scale
  require part_in(a.basis(), a.events, in_a) == part_in(b.basis(), b.events, in_b)
  require whole_in(a.basis(), a.events) == whole_in(b.basis(), b.events)
  claim if in_column(a, in_a) returns ours and in_column(b, in_b) returns theirs { ours == theirs }

  if a.crediting() returns by_a and b.crediting() returns by_b {
    if own_lines(a, by_a, in_a) returns ours and own_lines(b, by_b, in_b) returns theirs {
      same_lines(ours, theirs)
    }
  }

  if in_column(a, in_a) returns ours and in_column(b, in_b) returns theirs {
    ours.scale.equals_by_value(theirs.scale)
    ours.whole.equals_by_value(theirs.whole)
    ours.part.equals_by_value(theirs.part)
  }
}
