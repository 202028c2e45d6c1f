// A published version as a file for the finance department.
import browser
import csv
import ../../src/report { Report }

pub fn download(report: Report, version: Int) {
  Files.download(File([to_csv(report)], "{report.terms.name}, version {version}.csv"))
}

// It has a row for each branch, with its charge and then its loss in each event.
fn to_csv(report: Report) -> Text {
  var sheet = csv.Writer.for_people(',', [:words])
  for title in ["Branch", "Currency", "Charge", "Loss in the worst events"] {
    sheet.write_cell(title)
  }

  for event in report.events {
    sheet.write_cell(
      "{event.details.name} ({if event.is_worst { "counts" } else { "doesn't count" }})"
    )
  }

  sheet.end_row()
  for column, line in report.charges {
    sheet.write_cell(line.branch.name)
    sheet.write_cell(report.terms.currency.code())
    sheet.write_cell("{line.charge}")
    sheet.write_cell("{line.part}")
    for event in report.events { sheet.write_cell("{event.losses[column]}") }
    sheet.end_row()
  }

  "\u{feff}{sheet.take_text()}"  // Excel needs this mark to read the file as UTF-8.
}
