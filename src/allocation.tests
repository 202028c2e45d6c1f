import ../share/worksheet { Price, WorstCount }
import ./helpers/example_sheets { quake_sheet, sheet_of }

fn charges(price: Price, worst_count: WorstCount, rows: [List<Loss?>]) -> List<Money> {
  allocate(sheet_of(price, worst_count, rows)).charges
}

test "the worst events are chosen by the company's total, and not by any branch's own" {
  expect charges(100, 1, [[90, 0], [25, 75], [0, 80]]) == [25, 75]
}

test "a bigger event counts for more" {
  expect charges(100, 2, [[0, 100], [300, 0], [1, 1]]) == [75, 25]
}

test "every event that's tied at the cutoff counts in full" {
  expect charges(100, 2, [[0, 50], [100, 0], [49, 0], [10, 40]]) == [55, 45]
  expect charges(100, 1, [[5, 0], [0, 5], [0, 5], [0, 5]]) == [25, 75]
}

test "a tie above the cutoff doesn't let another event in" {
  expect charges(100, 2, [[50, 0], [0, 49], [0, 50]]) == [50, 50]
}

test "a cent that's left over goes to whoever lost most by rounding, or else to the first" {
  expect charges(100, 1, [[1, 2]]) == [33.33, 66.67]
  expect charges(100, 1, [[0, 7, 7, 7]]) == [0, 33.34, 33.33, 33.33]
}

test "a blank stops the charges, even in the smallest event, but a zero doesn't" {
  expect charges(100, 1, [[500, 500], [1, none]]) fails Obstacle.blanks
  expect charges(100, 1, [[500, 500], [1, 0]]) == [50, 50]
}

test "there are no charges without branches, enough events and some loss" {
  expect charges(100, 1, [[]]) fails Obstacle.no_branches
  expect charges(100, 3, [[1], [2]]) fails Obstacle.too_few_events
  expect charges(100, 1, [[0, 0], [0, 0]]) fails Obstacle.no_losses
}

test "the largest cover is divided exactly" {
  rows = List.filled(100, List<Loss?>.filled(30, 999_999_999_999))
  divided = charges(100_000_000_000, 1, rows)
  expect divided[9] == 3_333_333_333.34 and divided[10] == 3_333_333_333.33
}

// Losses this small give many ties.
type SmallLoss = Int where 0 <= it <= 3

test "the charges match those of taking the worst events one at a time" (
  drawn: List<(SmallLoss, SmallLoss)>,
  worst_count: WorstCount,
) {
  if drawn.is_empty() { return }
  wanted = 1 + (worst_count - 1) % drawn.size
  var rest = drawn.sorted_by(((north, south)) => north + south), taken = List<(Int, Int)>()
  while rest.pop() is some((north, south)) {
    is_tied = taken.last() is some(last) and last.0 + last.1 == north + south
    if taken.size >= wanted and not is_tied { break }
    taken.push((north, south))
  }

  sheet = sheet_of(1000, wanted, drawn.map(((north, south)) => [north, south]))
  (north_part, whole) = (taken.sum(row => row.0), taken.sum(row => row.0 + row.1))
  if whole == 0 {
    expect allocate(sheet) fails Obstacle.no_losses
  } else {
    north_cents = (200_000 * north_part + whole) / (2 * whole)
    expect allocate(sheet).charges.map(charge => charge.units)
      == [north_cents, 100_000 - north_cents]
  }
}

// ## Retentions, limits and likelihood

test "periods that aren't in use change nothing, and aren't kept with the charges" {
  var sheet = quake_sheet()
  sheet.events[0].period = none
  expect allocate(sheet).charges == [350, 350, 300] and allocate(sheet) == allocate(quake_sheet())
  expect allocate(sheet).events.all(event => event.period is none)
}

test "the price is divided by what the policy would pay" {
  expect allocate(quake_sheet(retention: 400, limit: 500)).charges == [428.57, 404.76, 166.67]
  expect allocate(quake_sheet(limit: 400)).charges == [283.33, 322.22, 394.45]
  expect allocate(quake_sheet(retention: 250)).charges == [390, 366.67, 243.33]
  expect allocate(quake_sheet(retention: 300)).charges == [404.54, 372.73, 222.73]
  expect allocate(quake_sheet(retention: 999)).charges == [600, 300, 100]
  expect allocate(quake_sheet(retention: 1_000)) fails Obstacle.no_payout
}

test "a likely event weighs more, but the worst are still chosen by their totals" {
  var sheet = quake_sheet(weighs: true)
  expect allocate(sheet).charges == [200, 287.50, 512.50]
  sheet.events[3].losses[2] = 400
  expect allocate(sheet).charges == [57.14, 82.14, 860.72]
}

test "nothing is rounded before the charges" {
  var sheet = quake_sheet(retention: 400, limit: 500, weighs: true)
  expect allocate(sheet).charges == [200, 544.44, 255.56]
  sheet.terms.price = 100_000_000_000
  expect allocate(sheet).charges == [20_000_000_000, 54_444_444_444.44, 25_555_555_555.56]
}

test "a blank period that's in use stops the charges, even in an event that doesn't count" {
  var sheet = quake_sheet(retention: 400, weighs: true)
  sheet.events[each(0..4)].period = none
  expect allocate(sheet) fails Obstacle.blank_periods
}

test "a branch that only loses in worst events that have no payout pays nothing" {
  var sheet = sheet_of(100, 3, [[0, 7, 7, 7], [20, 0, 0, 0], [0, 0, 0, 0]])
  sheet.terms.retention = 20
  expect allocate(sheet).charges == [0, 33.34, 33.33, 33.33]
}

// 1/10 + 2/10 is just 3/10, though not in floating point.
test "parts that are exactly equal are tied for a leftover cent" {
  var sheet = sheet_of(0.01, 3, [[3, 0], [0, 1], [0, 2]])
  sheet.terms.weighs_by_likelihood = true
  for row in 0..3 { sheet.events[row].period = 10 }
  expect allocate(sheet).charges == [0.01, 0]
}
