// The covers that scenes start from. Each is shared by North, South and West.
import ../../share/worksheet { Currency, Loss, Name, Price }
import ../covers { Plan }
import ./test_cover { TestCover, change_plan, cover_with, plan_for, publish_now, set_policy }

// Cedar is the worst, and Alder and Dogwood are tied at the cutoff of 2. Birch is North's own worst
// event, and doesn't count. In those that do, the branches lose 100, 450 and 250 of 800.
pub fn tied_cover() -> TestCover {
  cover_with([
    ("Alder", [60, 140, 0]),
    ("Birch", [190, 0, 0]),
    ("Cedar", [40, 260, 100]),
    ("Dogwood", [0, 50, 150]),
  ])
}

// Quake 2027 costs $1,000, and its worst three events count. Their company totals are 1,000, 600
// and 400, and Dogwood's is 300.
pub fn cover_with_periods() -> TestCover {
  cover = cover_with([
    ("Alder", [600, 300, 100]),
    ("Birch", [0, 400, 200]),
    ("Cedar", [100, 0, 300]),
    ("Dogwood", [0, 0, 300]),
  ])

  change_plan(cover.chief, cover.id, plan_for(cover.branch_ids, worst_count: 3, name: "Quake 2027"))
  for row, years in [500, 100, 50, 10] { cover.set_period(row, years) }
  cover
}

// It has all three terms. The payouts are 500, 200, 0 and 0.
pub fn layered_cover() -> TestCover {
  cover = cover_with_periods()
  set_policy(cover, retention: 400, limit: 500, weighs: true)
  cover
}

// ## With one event

// It costs $1,000, and its one event counts.
pub fn quake_cover() -> TestCover {
  cover = cover_with([("Alder", [60, 40, none])])
  change_plan(cover.chief, cover.id, quake_plan(cover.branch_ids))
  cover
}

pub fn quake_plan(branch_ids: [Text], name: Name = "Quake 2027") -> Plan {
  plan_for(branch_ids, worst_count: 1, name: name)
}

// It isn't published yet. Its charges would be $600, $400 and $0.
pub fn working_2027() -> TestCover {
  cover = quake_cover()
  set_losses(cover, [60, 40, 0])
  cover
}

pub fn published_2027() -> TestCover {
  cover = working_2027()
  publish_now(cover)
  cover
}

// Starts a cover from the earlier one and types its losses. Its charges would be $540, $360 and
// $300.
pub fn next_cover(
  earlier: TestCover,
  name: Name = "Quake 2028",
  price: Price = 1200,
  currency: Currency = :usd,
  losses: [Loss] = [45, 30, 25],
) -> TestCover {
  var plan = quake_plan(earlier.branch_ids, name: name)
  plan.terms.price = price
  plan.terms.currency = currency
  next = earlier.follow(plan)
  set_losses(next, losses)
  next
}

// Gives the cover's one event these losses, in the order of its columns.
pub fn set_losses(cover: TestCover, losses: [Loss]) {
  for column, loss in losses { cover.set_loss(0, column, loss) }
}
