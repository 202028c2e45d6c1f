// Worksheets for the tests of the arithmetic, which need no server.
import ../../share/worksheet {
  Branch, Event, EventDetails, Limit, Loss, Price, Retention, Terms, Worksheet, WorstCount,
}

// Each row is an event, with a loss for each branch.
pub fn sheet_of(price: Price, worst_count: WorstCount, rows: [List<Loss?>]) -> Worksheet {
  Worksheet {
    terms: Terms { name: "Cover", currency: :usd, price, worst_count },
    branches: List.filled_by(rows[0].size, i => Branch { id: "b{i}", name: "Branch {i}" }),
    events: List.filled_by(rows.size, i => Event {
      id: "e{i}",
      details: EventDetails { name: "Event {i}" },
      losses: copy rows[i],
    }),
  }
}

// The company's totals are 1,000, 600, 400 and 300, and the worst three count.
pub fn quake_sheet(
  retention: Retention = 0,
  limit: Limit? = none,
  weighs: Bool = false,
) -> Worksheet {
  var sheet = sheet_of(1000, 3, [[600, 300, 100], [0, 400, 200], [100, 0, 300], [0, 0, 300]])
  sheet.terms = Terms { ..sheet.terms, retention, limit, weighs_by_likelihood: weighs }
  for row, years in [500, 100, 50, 10] { sheet.events[row].period = years }
  sheet
}
