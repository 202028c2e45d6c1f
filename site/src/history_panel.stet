// Who changed which of a cover's losses, and when.
import fields
import locale
import extra/data_table { DataTable }
import ../../share/worksheet { Loss }
import ../../src/history { Change }

// `by` is what the author's column is filtered by, so it differs for two people of one name.
data ChangeRow { change: Change, by: Text }
ChangeRow is fields.Fields

pub view HistoryPanel(cover_id: Str) {
  live found = Server.history.of_cover(cover_id)
  live rows = @found.map(it => it.latest.map(change => ChangeRow {
    change,
    by: "{change.author} ({change.author_email})",
  }))

  live columns = [
    data_table.column("change.event", "Event"),
    data_table.column("change.branch", "Branch", filter: true),
    data_table.column("change.before", "From"),
    data_table.column("change.after", "To"),
    data_table.column("by", "By", filter: true),
    data_table.column("change.at", "When"),
  ]

  live table = data_table.table(@rows, row => row.change.id, @columns)

  if @found.failure is some(error) {
    <p class="alert danger">{error.message}</p>
    return
  }

  <DataTable table={@table} label="Changes to losses" empty="Nobody has changed a loss yet.">
    view cell(row, field) {
      match field {
        "change.before" => <LossText loss={row.change.before}/>
        "change.after" => <LossText loss={row.change.after}/>
        "by" => <div>{row.change.author}<small>{row.change.author_email}</small></div>
        "change.at" => "{locale.date_time(row.change.at)}"
        else => "{@table.cell_text(row, field)}"
      }
    }
  </DataTable>
  if @found is some(changes) and changes.total > changes.latest.size {
    <p class="muted">
      "These are the latest {changes.latest.size.with_commas()} of {changes.total.with_commas()} changes."
    </p>
  }
}

view LossText(loss: Loss?) {
  if loss is some(amount) { {amount.with_commas()} } else { <em class="muted">"blank"</em> }
}
