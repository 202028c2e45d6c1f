import ./allocation { allocate }
import ./helpers/example_sheets { quake_sheet, sheet_of }

// Event 2 is the worst, 0 and 3 are tied at the cutoff, and 1 is the first branch's own worst.
fn tied_statement(branch_id: Str) -> Statement? {
  sheet = sheet_of(100, 2, [[10, 190, 0], [190, 0, 9], [10, 390, 0], [10, 190, 0]])
  for_branch(allocate(sheet), branch_id)
}

test "a charge is split among the worst events alone" {
  made = tied_statement("b0") else panic("it shares the cover")
  expect made.charge == 3.75
    and "{made.part} of {made.whole}, over {made.scale}" == "30 of 800, over 1"
  expect made.events.map(line => line.details.name) == ["Event 2", "Event 0", "Event 3", "Event 1"]
  expect made.events.map(line => line.rank) == [1, 2, 2, 4]
  expect made.events.map(line => line.branch_loss) == [10, 10, 10, 190]
  expect made.events.map(line => line.amount) == [1.25, 1.25, 1.25, 0]
}

test "a branch that loses only in other events has a line for each, and no amount" {
  made = tied_statement("b2") else panic("it shares the cover")
  expect made.charge == 0 and made.events.map(line => line.branch_loss) == [0, 0, 0, 9]
  expect made.events.all(line => line.amount == 0)
}

expect tied_statement("b3") is none

test "other branches can decide which way a charge is rounded" {
  (even, uneven) = (sheet_of(1, 1, [[1, 1, 1]]), sheet_of(1, 1, [[1, 2, 0]]))
  expect for_branch(allocate(even), "b0")?.charge == 0.34
  expect for_branch(allocate(uneven), "b0")?.charge == 0.33
}

test "a charge is split by what each event adds to the branch's part" {
  north = for_branch(allocate(quake_sheet(weighs: true)), "b0") else panic("it shares the cover")
  expect north.events.map(line => line.amount) == [75, 0, 125, 0]

  sheet = quake_sheet(retention: 400, limit: 500, weighs: true)
  west = for_branch(allocate(sheet), "b2") else panic("it shares the cover")
  expect west.events.map(line => line.payout) == [500, 200, 0, 0]
  expect west.events.map(line => line.amount) == [33.33, 222.23, 0, 0]
}
