// A published version as a file for the finance department.
import browser
import csv
import ../../share/worksheet { Terms }
import ../../src/report { RankedEvent, Report }
import ./figures { part_decimals, quotient }

pub fn download(report: Report, version: Int) {
  Files.download(File([to_csv(report)], "{report.terms.name}, version {version}.csv"))
}

// It has a row for each branch, with its charge and then its loss in each event.
fn to_csv(report: Report) -> Text {
  var sheet = csv.Writer.for_people(',', [:words])
  policy = policy_columns(report.terms)
  for title in ["Branch", "Currency", "Charge"] { sheet.write_cell(title) }
  sheet.write_cell(
    if report.terms.is_plain() { "Loss in the worst events" } else { "Part (rounded)" }
  )
  for (title, _) in policy { sheet.write_cell(title) }
  for event in report.events {
    sheet.write_cell(
      "{event.details.name} ({if event.is_worst { "counts" } else { "doesn't count" }})"
    )
  }

  sheet.end_row()
  for column, line in report.charges {
    sheet.write_cell(line.branch.name)
    sheet.write_cell(report.terms.currency.code())
    sheet.write_cell("{line.charge}")
    part = quotient(line.part, report.scale)
    sheet.write_cell(part.to_fixed(part_decimals(part)))
    for (_, term) in policy { sheet.write_cell(term) }
    for event in report.events { sheet.write_cell("{event.losses[column]}") }
    sheet.end_row()
  }

  if not report.terms.is_plain() {
    write_event_row(edit sheet, report, "(Company total)", event => event.total)
    write_event_row(edit sheet, report, "(Payout)", event => event.payout)
  }

  if report.terms.weighs_by_likelihood {
    write_event_row(edit sheet, report, "(Return period in years)", event => {
      event.period else panic("a blank return period isn't published")
    })
  }

  "\u{feff}{sheet.take_text()}"  // Excel needs this mark to read the file as UTF-8.
}

// Each is a title, and what every branch has under it.
fn policy_columns(terms: Terms) -> List<(Text, Text)> {
  if terms.is_plain() { return [] }
  [
    ("Retention", "{terms.retention}"),
    ("Limit", terms.limit.map(limit => "{limit}") else "None"),
    ("Weighed by likelihood", if terms.weighs_by_likelihood { "Yes" } else { "No" }),
  ]
}

// It only has figures under the events, so the column of charges still adds up to the price.
fn write_event_row(
  edit sheet: csv.Writer,
  report: Report,
  title: Str,
  figure: fn(RankedEvent) -> Int,
) {
  for cell in [title, "", "", ""] { sheet.write_cell(cell) }
  for _ in policy_columns(report.terms) { sheet.write_cell("") }
  for event in report.events { sheet.write_cell("{figure(event)}") }
  sheet.end_row()
}
