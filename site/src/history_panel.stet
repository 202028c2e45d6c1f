// Who changed which of a cover's losses and return periods, and when.
import fields
import locale
import extra/data_table { DataTable }
import ../../src/history { Change, FigureChange }

// The table sorts, searches and filters by these. `by` differs for two people of one name.
data ChangeRow { change: Change, branch: Text, before: Int?, after: Int?, by: Text }
ChangeRow is fields.Fields

fn ChangeRow.new(change: Change) -> ChangeRow {
  by = "{change.author} ({change.author_email})"
  match change.figure {
    :loss(branch, before, after) => ChangeRow { change, branch, before, after, by }
    :period(before, after) => ChangeRow { change, branch: "(return period)", before, after, by }
  }
}

pub view HistoryPanel(cover_id: Str) {
  live found = Server.history.of_cover(cover_id)
  live rows = @found.map(it => it.latest.map(change => ChangeRow(change)))

  live columns = [
    data_table.column("change.event", "Event"),
    data_table.column("branch", "Branch", filter: true),
    data_table.column("before", "From"),
    data_table.column("after", "To"),
    data_table.column("by", "By", filter: true),
    data_table.column("change.at", "When"),
  ]

  live table = data_table.table(@rows, row => row.change.id, @columns)

  if @found.failure is some(error) {
    <p class="alert danger">{error.message}</p>
    return
  }

  <DataTable
    table={@table}
    label="Changes to losses and return periods"
    empty="Nobody has changed a loss or a return period yet."
  >
    view cell(row, field) {
      match field {
        "before" => <FigureText number={row.before} of={row.change.figure}/>
        "after" => <FigureText number={row.after} of={row.change.figure}/>
        "by" => <div>{row.change.author}<small>{row.change.author_email}</small></div>
        "change.at" => "{locale.date_time(row.change.at)}"
        else => "{@table.cell_text(row, field)}"
      }
    }
  </DataTable>
  if @found is some(changes) and changes.total > changes.latest.size {
    <p class="muted">
      "These are the latest {changes.latest.size.with_commas()} of {changes.total.with_commas()} changes."
    </p>
  }
}

view FigureText(number: Int?, of: FigureChange) {
  match (number, of) {
    (none, _) => <em class="muted">"blank"</em>
    (some(loss), :loss(_, _, _)) => "{loss.with_commas()}"
    (some(years), :period(_, _)) => "{years.with_noun("year", "years")}"
  }
}
