import csv
import test_tabs { css, role, wait }
import server/scenarios
import ./helpers/example_covers { cover_with_periods, layered_cover, tied_cover }
import ./helpers/test_cover { cover_with, publish_now, set_policy }
import ./main { play }

with scenarios, test_tabs

test "the charges and the chart come from the worst events, with the tie" {
  play(() => {
    cover = tied_cover()
    tab = cover.chief.open_tab("/covers/{cover.id}")
    expect tab.texts(css("tr:has(.counts) .event-name")) == ["Alder", "Cedar", "Dogwood"]

    tab.click("Charges")
    expect tab.texts(css(".stats dd"))
      == ["$1,000.00", "3 of 4", "The worst 2, and 1 more tied at the cutoff", "$800"]
    expect tab.texts(css(".charges tbody td")) == [
      "South", "$450", "56.25%", "$562.50",
      "West", "$250", "31.25%", "$312.50",
      "North", "$100", "12.50%", "$125.00",
    ]

    expect tab.count(css(".payouts, .footnote")) == 0
    first_bar = css(".charges tr:first-child .bar > span")
    expect tab.attribute(first_bar, "style")?.contains("56.25%") == true

    expect tab.texts(css(".worst li > :not(.bar)"))
      == ["1", "Cedar", "$400", "=2", "Alder", "$200", "=2", "Dogwood", "$200"]
    expect tab.texts(css(".others li > :not(.bar)")) == ["4", "Birch", "$190"]
    for (piece, color, width) in [("South: $260", 1, "65%"), ("North: $60", 0, "15%")] {
      expect tab.attribute(role(:img, piece), "class") == "series-{color}"
      expect tab.attribute(role(:img, piece), "style")?.contains(width) == true
    }
  })
}

test "the charges go when a loss is cleared, even in an event that didn't count" {
  play(() => {
    cover = tied_cover()
    tab = cover.chief.open_tab("/covers/{cover.id}?tab=charges")
    cover.set_loss(1, 2, none)
    wait(5s)
    expect tab.is_visible("1 loss is blank. Type 0 where a branch would lose nothing.")
    expect tab.texts(css(".blanks li")) == ["West Birch 1 blank"]
      and tab.count(css(".charges")) == 0

    cover.set_loss(1, 2, 410)
    wait(5s)
    expect tab.texts(css(".charges strong")) == ["$510.00", "$260.00", "$230.00"]
  })
}

test "a cover with too few events says so" {
  play(() => {
    cover = cover_with([("Alder", [1, 2, 3])])
    tab = cover.chief.open_tab("/covers/{cover.id}?tab=charges")
    expect tab.is_visible("The cutoff asks for 2 events, and this cover has 1.")
  })
}

test "a weighed cover's report has its parts, and each event's payout and period" {
  play(() => {
    cover = cover_with_periods()
    set_policy(cover, weighs: true)
    publish_now(cover)
    tab = cover.chief.open_tab("/covers/{cover.id}{each("?tab=charges", "/versions/1")}")
    expect tab.is_visible("Retention $0, no limit, weighed by likelihood")
    expect tab.texts(css(".stats dd")).last() == "$2,000"
    expect tab.texts(css(".charges tbody td")) == [
      "West", "$8.20", "51.25%", "$512.50",
      "South", "$4.60", "28.75%", "$287.50",
      "North", "$3.20", "20.00%", "$200.00",
    ]

    expect tab.texts(css(".payouts tbody td")) == [
      "Alder", "Yes", "$1,000", "$1,000", "500 years",
      "Birch", "Yes", "$600", "$600", "100 years",
      "Cedar", "Yes", "$400", "$400", "50 years",
      "Dogwood", "No", "$300", "$300", "10 years",
    ]
  })
}

test "a report and its file say that parts are rounded, and have no period that isn't in use" {
  play(() => {
    cover = cover_with_periods()
    set_policy(cover, retention: 250)
    publish_now(cover)
    tab = cover.chief.open_tab("/covers/{cover.id}/versions/1")
    expect tab.is_visible("Retention $250, no limit, not weighed by likelihood")
    expect tab.has_text(css(".footnote"), "parts are shown rounded")
    expect tab.texts(css(".payouts tbody td:last-child")) == ["$750", "$350", "$150", "$50"]

    tab.click("Download CSV")
    expect csv.rows(tab.downloads()[0].text(), ',').map(row => row.join("|"))[1..] == [
      "North|USD|390.00|487.50|250|None|No|600|0|100|0",
      "South|USD|366.67|458.3333|250|None|No|300|400|0|0",
      "West|USD|243.33|304.1667|250|None|No|100|200|300|300",
      "(Company total)|||||||1000|600|400|300",
      "(Payout)|||||||750|350|150|50",
    ]
  })
}

test "a version's file has the terms, payouts and periods that were published" {
  play(() => {
    cover = layered_cover()
    publish_now(cover)
    cover.set_period(1, 200)
    set_policy(cover, limit: 9)
    tab = cover.chief.open_tab("/covers/{cover.id}/versions/1")
    tab.click("Download CSV")
    expect csv.rows(tab.downloads()[0].text(), ',').map(row => row.join("|")) == [
      "Branch|Currency|Charge|Part (rounded)|Retention|Limit|Weighed by likelihood|Alder (counts)|Birch (counts)|Cedar (counts)|Dogwood (doesn't count)",
      "North|USD|200.00|0.60|400|500|Yes|600|0|100|0",
      "South|USD|544.44|1.63333|400|500|Yes|300|400|0|0",
      "West|USD|255.56|0.766667|400|500|Yes|100|200|300|300",
      "(Company total)|||||||1000|600|400|300",
      "(Payout)|||||||500|200|0|0",
      "(Return period in years)|||||||500|100|50|10",
    ]
  })
}
