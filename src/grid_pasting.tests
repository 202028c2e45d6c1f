// Pasting a block in the grid, and taking it back by its Undo button.
import test_tabs { css }
import server/scenarios
import ./helpers/example_covers { cover_with_periods }
import ./helpers/grid {
  alder, birch, but_for, cedar, columns, figures, full_cover, open_as, period_column,
}
import ./helpers/test_cover { cover_with }
import ./main { play }

with scenarios, test_tabs

test "a pasted block keeps its blanks, and can be undone" {
  play(() => {
    cover = cover_with([("Alder", [1, 2, 3]), ("Birch", [4, none, 6])])
    tab = open_as("mo", cover)
    tab.paste("South in Alder", "1,000\t\r\n0\t2k\r\n")
    expect cover.losses(0) == [1, 1_000, none] and cover.losses(1) == [4, 0, 2_000]
    tab.click("Undo")
    expect cover.losses(0) == [1, 2, 3] and cover.losses(1) == [4, none, 6]
  })
}

test "a pasted column of periods keeps its blanks, and can be undone" {
  play(() => {
    cover = cover_with_periods()
    tab = open_as("mo", cover)
    tab.paste("Return period of Birch", "1,000\r\n\r\n25\r\n")
    expect cover.periods() == [500, 1_000, none, 25]
    tab.click("Undo")
    expect cover.periods() == [500, 100, 50, 10]
  })
}

test "Undo takes back none of a paste once a colleague has changed part of it" {
  play(() => {
    cover = full_cover()
    tab = open_as("mo", cover)
    (column, named) =
      each((0, "the loss for North in Birch"), (period_column, "the return period of Birch"))
    tab.paste("{columns[column]} Alder", "11\r\n12\r\n")
    expect tab.has_text(css(".toast"), "Pasted 2 cells.")

    if column == period_column { cover.set_period(1, 77) } else { cover.set_loss(1, column, 77) }
    tab.click("Undo")
    expect tab.is_visible("Someone else has just changed {named}, so your change wasn't saved.")
    expect figures(cover) == [but_for(alder, column, 11), but_for(birch, column, 77), cedar]
    expect ["Alder", "Birch"].map(name => tab.value("{columns[column]} {name}")) == ["11", "77"]
  })
}

test "none of a block is pasted if it's too wide, too tall or has a mistake" {
  play(() => {
    cover = cover_with([("Alder", [1, 2, 3])])
    tab = open_as("mo", cover)
    tab.paste("South in Alder", each("7\t8\t9", "7\n8", "7\tn/a"))
    expect tab.count(css(".toast[data-kind=error]")) == 1 and cover.losses(0) == [1, 2, 3]
  })
}

test "no period is pasted from a block that has a mistake or doesn't fit" {
  play(() => {
    cover = cover_with_periods()
    (tab, before) = (open_as("mo", cover), cover.sheet())
    (cell, block) = each(
      ("Return period of Alder", "400\n90\nx"),
      ("Return period of Cedar", "400\n90\n80"),
      ("Return period of Alder", "400\t90"),
      ("West in Alder", "400\t90"),
    )

    tab.paste(cell, block)
    expect tab.count(css(".toast[data-kind=error]")) == 1 and cover.sheet() == before
  })
}

test "a paste that has no text, such as a picture, doesn't clear a figure" {
  play(() => {
    cover = full_cover()
    tab = open_as("mo", cover)
    cell: Text = "{columns[each(0, period_column)]} Alder"
    tab.click(cell)
    tab.set_clipboard("")
    tab.press("ctrl+v")
    tab.click("West in Cedar")
    expect figures(cover) == [alder, birch, cedar]
  })
}
