part of statement

proof fn a_fair_statement_adds_up(made: Statement, allocation: Allocation, column: Size) {
  require column < allocation.branches.size
  require is_fair(allocation), is_statement_of(made, allocation, column)
  claim adds_up(made)

  bare = made.events.map(facts_in)
  unsorted = true_facts(allocation, column)
  prove unsorted.sum(it => it.part) == made.part.value()
  prove bare.sum(it => it.part) == made.part.value()
  prove made.events.sum(added) == made.part.value()
  prove every line in unsorted { line.is_worst == (line.rank <= made.terms.worst_count) }
  prove every line in bare { line.is_worst == (line.rank <= made.terms.worst_count) }
  prove made.charge >= 0
  prove made.part.value() > 0 or made.charge == 0
  prove made.events.sum(line => line.amount.units) == made.charge.units
}

proof fn same_facts(a: Allocation, in_a: Size, b: Allocation, in_b: Size) {
  require is_fair(a), is_fair(b), differ_only_in_others(a, in_a, b, in_b)
  claim true_facts(a, in_a) == true_facts(b, in_b)
  claim part_in(a.basis(), a.events, in_a) == part_in(b.basis(), b.events, in_b)
  claim whole_in(a.basis(), a.events) == whole_in(b.basis(), b.events)

  totals = a.events.map(company_loss)
  prove totals == b.events.map(company_loss)

  prove every row in 0..totals.size { (totals[row] >= a.threshold) == (totals[row] >= b.threshold) }
  prove every row in 0..totals.size { true_facts(a, in_a)[row] == true_facts(b, in_b)[row] }
  prove part_in(a.basis(), a.events, in_a) == true_facts(a, in_a).sum(it => it.part)
  prove part_in(b.basis(), b.events, in_b) == true_facts(b, in_b).sum(it => it.part)
}

proof fn same_lines(a: Allocation, in_a: Size, b: Allocation, in_b: Size) {
  require in_a < a.branches.size, in_b < b.branches.size
  require true_facts(a, in_a) == true_facts(b, in_b)
  claim identical(own_lines(a, a.crediting(), in_a), own_lines(b, b.crediting(), in_b))
}
