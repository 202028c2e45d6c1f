// Who changed which of a cover's losses and return periods, and when.
import fields
import locale
import extra/data_table { DataTable }
import ../../share/worksheet { Loss }
import ../../src/history { Change }

// `by` is what the author's column is filtered by, so it differs for two people of one name.
data ChangeRow { change: Change, branch: Text, by: Text }
ChangeRow is fields.Fields

pub view HistoryPanel(cover_id: Str) {
  live found = Server.history.of_cover(cover_id)
  live rows = @found.map(it => it.latest.map(change => ChangeRow {
    change,
    branch: change.branch else "(return period)",
    by: "{change.author} ({change.author_email})",
  }))

  live columns = [
    data_table.column("change.event", "Event"),
    data_table.column("branch", "Branch", filter: true),
    data_table.column("change.before", "From"),
    data_table.column("change.after", "To"),
    data_table.column("by", "By", filter: true),
    data_table.column("change.at", "When"),
  ]

  live table = data_table.table(@rows, row => row.change.id, @columns)

  if @found.failure is some(error) {
    <p class="alert danger">{error.message}</p>
    return
  }

  <DataTable
    table={@table}
    label="Changes to losses and return periods"
    empty="Nobody has changed a loss or a return period yet."
  >
    view cell(row, field) {
      match field {
        "change.before" => <FigureText figure={row.change.before} change={row.change}/>
        "change.after" => <FigureText figure={row.change.after} change={row.change}/>
        "by" => <div>{row.change.author}<small>{row.change.author_email}</small></div>
        "change.at" => "{locale.date_time(row.change.at)}"
        else => "{@table.cell_text(row, field)}"
      }
    }
  </DataTable>
  if @found is some(changes) and changes.total > changes.latest.size {
    <p class="muted">
      "These are the latest {changes.latest.size.with_commas()} of {changes.total.with_commas()} changes."
    </p>
  }
}

view FigureText(figure: Loss?, change: Change) {
  match figure {
    none => <em class="muted">"blank"</em>
    some(years) if change.branch is none => "{years.with_noun("year", "years")}"
    some(loss) => "{loss.with_commas()}"
  }
}
