// Every branch's charge, and the events that it comes from.
import fields
import extra/data_table
import ../../share/worksheet { Money, Terms, max_branches }
import ../../src/publishing { Baseline }
import ../../src/report { BranchCharge, Report }
import ./event_chart { EventChart }
import ./figures {
  ShareBar, Swatch, amount, difference, method_text, money, part_text, quotient, rounding_note,
}
import ./payout_table { PayoutTable }
import ./versions { statement_address }

// In a published version, each branch links to its statement.
pub view ReportView(report: Report, baseline: Baseline?, published_as: (Text, Int)? = none) {
  live currency = report.terms.currency
  live counted = report.events.count(event => event.is_worst)
  live company_loss = report.events.filter(event => event.is_worst).sum(event => event.total)

  <dl class="stats">
    <div><dt>"Price to share"</dt><dd>{money(report.terms.price, @currency)}</dd></div>
    <div>
      <dt>"Events that count"</dt>
      <dd>"{@counted} of {report.events.size}"</dd>
      <dd>{cutoff_note(report.terms, @counted)}</dd>
    </div>
    <div><dt>"Company's loss in them"</dt><dd>{amount(@company_loss, @currency)}</dd></div>
  </dl>
  <section>
    <h2>"What each branch pays"</h2>
    <ChargesTable report={report} baseline={baseline} published_as={published_as}/>
    if not report.terms.is_plain() { <p class="muted footnote">{rounding_note}</p> }
  </section>
  if not report.terms.is_plain() {
    <section>
      <hgroup>
        <h2>"What the policy would pay"</h2>
        <p>{method_text(report.terms)}</p>
      </hgroup>
      <PayoutTable report={report}/>
    </section>
  }
  <section>
    <h2>"Events, by the company's total loss"</h2>
    <EventChart report={report}/>
  </section>
}

pub fn cutoff_note(terms: Terms, counted: Int) -> Text {
  tied = counted - terms.worst_count
  if tied == 0 {
    return "The worst {terms.worst_count}, with no tie at the cutoff"
  }

  "The worst {terms.worst_count}, and {tied} more tied at the cutoff"
}

// `change` is none if there's no baseline, or if the branch wasn't in it.
data ChargeRow { column: Int, id: Text, name: Text, part: F64, charge: Money, change: Money? }
ChargeRow is fields.Fields

fn charge_rows(report: Report, baseline: Baseline?) -> List<ChargeRow> {
  List.filled_by(report.charges.size, column => {
    BranchCharge { branch, part, charge } = report.charges[column]
    change = baseline?.charges.get(branch.id).map(previous => charge - previous)
    ChargeRow {
      column,
      id: branch.id,
      name: branch.name,
      part: quotient(part, report.scale),
      charge,
      change,
    }
  })
}

fn charge_columns(terms: Terms, baseline: Baseline?) -> List<data_table.Column> {
  var columns: List<data_table.Column> = [
    data_table.column("name", "Branch"),
    data_table.column("part", if terms.is_plain() { "Loss in the worst events" } else { "Part" }),
    data_table.column("share", "Share", numeric: true, has_data: false),
    data_table.column("charge", "Charge", cell_class: "card-top"),
  ]

  if baseline is some(previous) {
    columns.push(data_table.column("change", "Since version {previous.version}"))
  }

  columns
}

view ChargesTable(report: Report, baseline: Baseline?, published_as: (Text, Int)?) {
  var query = data_table.Query { page_size: max_branches }
  live currency = report.terms.currency
  live rows = charge_rows(report, baseline)
  live columns = charge_columns(report.terms, baseline)
  live table = data_table.table(
    @rows,
    row => row.id,
    @columns,
    @query,
    default_sort: "-charge",
    on.query: @query = value,
  )

  <data_table.Table table={@table} label="Charges" class="charges">
    view cell(row, field) {
      match field {
        "name" => {
          <Swatch column={row.column}/>
          if published_as is some((cover_id, version)) {
            <a href={statement_address(cover_id, version, row.id)}>{row.name}</a>
          } else {
            {row.name}
          }
        }
        "part" => "{part_text(row.part, @currency)}"
        "share" => <ShareBar part={report.charges[row.column].part} whole={report.whole}/>
        "charge" => <strong>{money(row.charge, @currency)}</strong>
        else => <span class="change">
          {row.change.map(it => difference(it, @currency)) else "New"}
        </span>
      }
    }
  </data_table.Table>
}
