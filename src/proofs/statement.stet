part of statement

proof fn a_fair_statement_adds_up(made: Statement, allocation: Allocation, column: Size) {
  require column < allocation.branches.size
  require is_fair(allocation), is_statement_of(made, allocation, column)
  claim adds_up(made)

  bare = made.events.map(facts_in)
  unsorted = true_facts(allocation, column)
  prove unsorted.sum(it => if it.is_worst { it.branch_loss } else { 0 }) == made.part
  prove bare.sum(it => if it.is_worst { it.branch_loss } else { 0 }) == made.part
  prove made.events.sum(counted_loss) == made.part
  prove every line in unsorted { line.is_worst == (line.rank <= made.terms.worst_count) }
  prove every line in bare { line.is_worst == (line.rank <= made.terms.worst_count) }
  prove every line in made.events { line.is_worst == (line.rank <= made.terms.worst_count) }
  prove made.charge >= 0
  prove made.part > 0 or made.charge == 0
  prove made.events.sum(line => line.amount.units) == made.charge.units
}
