// A statement's tables of events.
import fields
import extra/data_table
import ../../share/worksheet { Terms, max_events }
import ../../src/statement { EventLine, Statement }
import ./figures { EventName, ShareBar, amount, money, part_text, period_text, quotient }

data LineRow { line: EventLine }
LineRow is fields.Fields

fn loss_columns() -> List<data_table.Column> {
  [
    data_table.column("line.details.name", "Event"),
    data_table.column("line.rank", "Rank"),
    data_table.column("line.company_loss", "Company's loss"),
    data_table.column("line.branch_loss", "Branch's loss"),
  ]
}

fn payout_columns(terms: Terms) -> List<data_table.Column> {
  var columns = List<data_table.Column>()
  if not terms.is_plain() { columns.push(data_table.column("line.payout", "Payout")) }
  if terms.weighs_by_likelihood {
    columns.push(data_table.column("line.period", "Return period"))
  }

  columns
}

pub view DriverTable(statement: Statement) {
  live columns = loss_columns() + [
    data_table.column("share", "Part of the charge", numeric: true, has_data: false),
    data_table.column("line.amount", "Amount", cell_class: "card-top"),
  ]

  <LineTable
    statement={statement}
    are_worst={true}
    columns={@columns}
    sort="-line.amount"
    label="Worst events"
    class="drivers"
  />
}

// The steps from the worst events' losses to the branch's part, and to the sum of all the parts.
pub view CreditTable(statement: Statement) {
  <LineTable
    statement={statement}
    are_worst={true}
    columns={credit_columns(statement.terms)}
    sort="-line.payout"
    label="Credits"
    class="credits"
  />
}

fn credit_columns(terms: Terms) -> List<data_table.Column> {
  var columns: List<data_table.Column> = [data_table.column("line.details.name", "Event")]
  columns.append(payout_columns(terms))
  columns.push(data_table.column("credit", "Branch's credit", numeric: true, has_data: false))
  if terms.weighs_by_likelihood {
    columns.push(data_table.column("part", "Credit ÷ period", numeric: true, has_data: false))
    columns.push(data_table.column("whole", "Payout ÷ period", numeric: true, has_data: false))
  }

  columns
}

fn credit(line: EventLine) -> F64 {
  if line.payout == 0 { return 0 }
  F64(line.payout) * F64(line.branch_loss) / F64(line.company_loss)
}

fn yearly_payout(line: EventLine) -> F64 {
  F64(line.payout) / F64(line.period else panic("a blank return period isn't published"))
}

pub view OtherEventTable(statement: Statement) {
  <LineTable
    statement={statement}
    are_worst={false}
    columns={loss_columns() + payout_columns(statement.terms)}
    sort="line.rank"
    label="Other events"
    class="other-events"
  />
}

view LineTable(
  statement: Statement,
  are_worst: Bool,
  columns: [data_table.Column],
  sort: Str,
  label: Str,
  ...div,
) {
  var query = data_table.Query { page_size: max_events }
  live currency = statement.terms.currency
  live rows =
    statement.events.filter(line => line.is_worst == are_worst).map(line => LineRow { line })
  live table = data_table.table(
    @rows,
    row => row.line.details.name,
    columns,
    @query,
    default_sort: sort,
    on.query: @query = value,
  )

  <div ...>
    <data_table.Table table={@table} label={label}>
      view cell(row, field) {
        match field {
          "line.details.name" => <EventName details={row.line.details}/>
          "line.rank" => "{row.line.rank}"
          "line.company_loss" => "{amount(row.line.company_loss, @currency)}"
          "line.branch_loss" => "{amount(row.line.branch_loss, @currency)}"
          "line.payout" => "{amount(row.line.payout, @currency)}"
          "line.period" => "{period_text(row.line.period)}"
          "credit" => "{part_text(credit(row.line), @currency)}"
          "part" => "{part_text(quotient(row.line.part, statement.scale), @currency)}"
          "whole" => "{part_text(yearly_payout(row.line), @currency)}"
          "share" => <ShareBar part={row.line.part} whole={statement.part}/>
          else => <strong>{money(row.line.amount, @currency)}</strong>
        }
      }
    </data_table.Table>
  </div>
}
