import test_tabs { css, role, wait }
import server/scenarios
import ./events { TestCover, cover_with }
import ./main { play }

with scenarios, test_tabs

// Cedar is the worst, and Alder and Dogwood are tied at the cutoff of 2. Birch is North's own worst
// event, and doesn't count. In those that do, the branches lose 100, 450 and 250 of 800.
pub fn tied_cover() -> TestCover {
  cover_with([
    ("Alder", [60, 140, 0]),
    ("Birch", [190, 0, 0]),
    ("Cedar", [40, 260, 100]),
    ("Dogwood", [0, 50, 150]),
  ])
}

test "the charges and the chart come from the worst events, with the tie" {
  play(() => {
    cover = tied_cover()
    tab = cover.chief.open_tab("/covers/{cover.id}")
    expect tab.texts(css("tr:has(.counts) .event-name")) == ["Alder", "Cedar", "Dogwood"]

    tab.click("Charges")
    expect tab.texts(css(".stats dd"))
      == ["$1,000.00", "3 of 4", "The worst 2, and 1 more tied at the cutoff", "$800"]
    expect tab.texts(css(".charges tbody td")) == [
      "South", "$450", "56.25%", "$562.50",
      "West", "$250", "31.25%", "$312.50",
      "North", "$100", "12.50%", "$125.00",
    ]

    first_bar = css(".charges tr:first-child .bar > span")
    expect tab.attribute(first_bar, "style")?.contains("56.25%") == true

    expect tab.texts(css(".worst li > :not(.bar)"))
      == ["1", "Cedar", "$400", "=2", "Alder", "$200", "=2", "Dogwood", "$200"]
    expect tab.texts(css(".others li > :not(.bar)")) == ["4", "Birch", "$190"]
    for (piece, color, width) in [("South: $260", 1, "65%"), ("North: $60", 0, "15%")] {
      expect tab.attribute(role(:img, piece), "class") == "series-{color}"
      expect tab.attribute(role(:img, piece), "style")?.contains(width) == true
    }
  })
}

test "the charges go when a loss is cleared, even in an event that didn't count" {
  play(() => {
    cover = tied_cover()
    tab = cover.chief.open_tab("/covers/{cover.id}?tab=charges")
    cover.set_loss(1, 2, none)
    wait(5s)
    expect tab.is_visible("1 loss is blank. Type 0 where a branch would lose nothing.")
    expect tab.texts(css(".blanks li")) == ["West Birch 1 blank"]
      and tab.count(css(".charges")) == 0

    cover.set_loss(1, 2, 410)
    wait(5s)
    expect tab.texts(css(".charges strong")) == ["$510.00", "$260.00", "$230.00"]
  })
}

test "a cover with too few events says so" {
  play(() => {
    cover = cover_with([("Alder", [1, 2, 3])])
    tab = cover.chief.open_tab("/covers/{cover.id}?tab=charges")
    expect tab.is_visible("The cutoff asks for 2 events, and this cover has 1.")
  })
}
