// What the policy would pay in each of a report's events.
import fields
import extra/data_table
import ../../share/worksheet { Terms, max_events }
import ../../src/report { RankedEvent, Report }
import ./figures { EventName, amount, period_text }

data PayoutRow { event: RankedEvent }
PayoutRow is fields.Fields

fn payout_columns(terms: Terms) -> List<data_table.Column> {
  var columns: List<data_table.Column> = [
    data_table.column("event.details.name", "Event"),
    data_table.column("event.is_worst", "Counts"),
    data_table.column("event.total", "Company's loss"),
    data_table.column("event.payout", "Payout", cell_class: "card-top"),
  ]

  if terms.weighs_by_likelihood {
    columns.push(data_table.column("event.period", "Return period"))
  }

  columns
}

pub view PayoutTable(report: Report) {
  var query = data_table.Query { page_size: max_events }
  live rows = report.events.map(event => PayoutRow { event })
  live columns = payout_columns(report.terms)
  live table = data_table.table(
    @rows,
    row => row.event.details.name,
    @columns,
    @query,
    default_sort: "-event.total",
    on.query: @query = value,
  )

  <data_table.Table table={@table} label="Payouts" class="payouts">
    view cell(row, field) {
      match field {
        "event.details.name" => <EventName details={row.event.details}/>
        "event.is_worst" => if row.event.is_worst { "Yes" } else { "No" }
        "event.total" => "{amount(row.event.total, report.terms.currency)}"
        "event.payout" => "{amount(row.event.payout, report.terms.currency)}"
        else => "{period_text(row.event.period)}"
      }
    }
  </data_table.Table>
}
