// A statement's two tables of events.
import fields
import extra/data_table
import ../../share/worksheet { max_events }
import ../../src/statement { EventLine, Statement }
import ./figures { EventName, ShareBar, amount, money }

data LineRow { line: EventLine }
LineRow is fields.Fields

fn loss_columns() -> List<data_table.Column> {
  [
    data_table.column("line.details.name", "Event"),
    data_table.column("line.rank", "Rank"),
    data_table.column("line.company_loss", "Company's loss"),
    data_table.column("line.branch_loss", "Branch's loss"),
  ]
}

pub view DriverTable(statement: Statement) {
  live columns = loss_columns() + [
    data_table.column("share", "Part of the charge", numeric: true, has_data: false),
    data_table.column("line.amount", "Amount", cell_class: "card-top"),
  ]

  <LineTable
    statement={statement}
    are_worst={true}
    columns={@columns}
    label="Worst events"
    class="drivers"
  />
}

pub view OtherEventTable(statement: Statement) {
  <LineTable
    statement={statement}
    are_worst={false}
    columns={loss_columns()}
    label="Other events"
    class="other-events"
  />
}

view LineTable(
  statement: Statement,
  are_worst: Bool,
  columns: [data_table.Column],
  label: Str,
  ...div,
) {
  var query = data_table.Query { page_size: max_events }
  live currency = statement.terms.currency
  live rows =
    statement.events.filter(line => line.is_worst == are_worst).map(line => LineRow { line })
  live table = data_table.table(
    @rows,
    row => row.line.details.name,
    columns,
    @query,
    default_sort: if are_worst { "-line.amount" } else { "line.rank" },
    on.query: @query = value,
  )

  <div ...>
    <data_table.Table table={@table} label={label}>
      view cell(row, field) {
        match field {
          "line.details.name" => <EventName details={row.line.details}/>
          "line.rank" => "{row.line.rank}"
          "line.company_loss" => "{amount(row.line.company_loss, @currency)}"
          "line.branch_loss" => "{amount(row.line.branch_loss, @currency)}"
          "share" => <ShareBar part={row.line.part} whole={statement.part}/>
          else => <strong>{money(row.line.amount, @currency)}</strong>
        }
      }
    </data_table.Table>
  </div>
}
