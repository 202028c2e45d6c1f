// A loss or a return period changes only to what a modeler typed or pasted for its cell. Most of
// these scenes need what a real browser does to a field, and so run in Chromium.
import test_tabs { BrowserTab }
import server/scenarios
import ../share/worksheet { Loss }
import ./helpers/grid { drag_text, look_away, notices, open_as, press_keys }
import ./helpers/test_cover { TestCover, cover_with }
import ./history
import ./main { play }

with scenarios, test_tabs

const columns: List<Text> = ["North in", "South in", "West in", "Return period of"]
const period_column = 3

// Each event's three losses, and then its return period.
const alder: List<Loss?> = [400, 4, 1, 500]
const birch: List<Loss?> = [7_000, 0, 2, 100]
const cedar: List<Loss?> = [5, 6, 3, 50]

fn full_cover() -> TestCover {
  cover = cover_with([("Alder", [400, 4, 1]), ("Birch", [7_000, 0, 2]), ("Cedar", [5, 6, 3])])
  for row, years in [500, 100, 50] { cover.set_period(row, years) }
  cover
}

fn figures(cover: TestCover) -> List<List<Loss?>> {
  cover.sheet().events.map(event => event.losses + [event.period.map(years => Loss(years))])
}

fn but_for(take row: List<Loss?>, column: Int, figure: Loss?) -> List<Loss?> {
  var changed = row
  changed[column] = figure
  changed
}

fn click_and_enter(tab: BrowserTab, cell: Str, text: Str) {
  tab.click(cell)
  press_keys(tab, text)
  tab.press("enter")
}

fn change_count(cover: TestCover) -> Int {
  cover.chief.send(Server.history.of_cover(cover.id)).total
}

test "typing or pasting replaces the figure in a cell that's clicked after Enter has reached it" {
  set_time_limit(2m)
  play(() => {
    cover = full_cover()
    tab = open_as("mo", cover)
    (column, figure, is_pasted) = each((0, 90, false), (1, 250, true), (period_column, 25, false))
    click_and_enter(tab, "{columns[column]} Alder", "9")
    below: Text = "{columns[column]} Birch"
    tab.click(below)
    if is_pasted { tab.paste(below, "{figure}") } else { press_keys(tab, "{figure}") }
    tab.press("enter")
    expect figures(cover) == [but_for(alder, column, 9), but_for(birch, column, figure), cedar]
  })
}

test "Backspace or Delete clears the whole figure, wherever the caret was put" {
  set_time_limit(2m)
  play(() => {
    cover = full_cover()
    tab = open_as("mo", cover)
    tab.click("North in Birch")
    for key in [each("home", "end"), each("backspace", "delete"), "enter"] { tab.press(key) }
    expect figures(cover) == [alder, but_for(birch, 0, none), cedar]
  })
}

test "looking at another tab in the middle of a number saves nothing, and typing carries on" {
  set_time_limit(2m)
  play(() => {
    cover = full_cover()
    (tab, changes_before) = (open_as("mo", cover), change_count(cover))
    (column, start, rest, figure) = each<(Int, Text, Text, Loss)>(
      (1, "1,250,", "000", 1_250_000),
      (1, "125", "400", 125_400),
      (period_column, "2", "500", 2_500),
    )
    cell: Text = "{columns[column]} Alder"
    tab.click(cell)
    press_keys(tab, start)
    look_away(tab, cell, () => {
      expect figures(cover) == [alder, birch, cedar] and notices(tab).is_empty()
    })

    press_keys(tab, rest)
    tab.press("enter")
    expect figures(cover) == [but_for(alder, column, figure), birch, cedar]
    expect notices(tab).is_empty() and change_count(cover) == changes_before + 1
  })
}

test "a modeler who comes back and goes to another cell has their typing saved" {
  play(() => {
    cover = full_cover()
    tab = open_as("mo", cover)
    tab.click("South in Alder")
    press_keys(tab, "125")
    look_away(tab, "South in Alder", () => {})
    tab.click("West in Cedar")
    expect figures(cover) == [but_for(alder, 1, 125), birch, cedar]
  })
}

test "dragging from a figure to the one below changes neither" {
  set_time_limit(2m)
  play(() => {
    cover = full_cover()
    (tab, changes_before) = (open_as("mo", cover), change_count(cover))
    column = copy columns[each(0, period_column)]
    tab.click("{column} Alder")
    drag_text(tab, "{column} Alder", "{column} Birch")
    tab.click("West in Cedar")
    expect figures(cover) == [alder, birch, cedar] and change_count(cover) == changes_before
  })
}

test "text that's dragged from a cell's typing or from another field changes no figure" {
  set_time_limit(2m)
  play(() => {
    cover = full_cover()
    tab = open_as("mo", cover)
    from = each("North in Alder", "New event")
    tab.click(from)
    press_keys(tab, "123")
    tab.press("ctrl+a")
    drag_text(tab, from, "North in Birch")
    tab.click("West in Cedar")
    typed_in_alder = if from == "New event" { copy alder } else { but_for(alder, 0, 123) }
    expect figures(cover) == [typed_in_alder, birch, cedar] and tab.value(from) == "123"
  })
}

test "a saved figure isn't said to be perhaps unsaved, after typing over it has come to nothing" {
  set_time_limit(2m)
  play(() => {
    cover = full_cover()
    tab = open_as("mo", cover)
    (column, noun) = each((0, "loss"), (period_column, "return period"))
    cell: Text = "{columns[column]} Alder"
    click_and_enter(tab, cell, "50")
    tab.click(cell)
    is_slip = each(false, true)
    for key in if is_slip { ["x", "enter"] } else { ["7", "escape"] } { tab.press(key) }
    tab.click("Charges")
    expect figures(cover) == [but_for(alder, column, 50), birch, cedar]
    expect notices(tab).size == if is_slip { 1 } else { 0 }
    expect notices(tab).all(notice => notice.starts_with("“x” isn't a {noun}."))
  })
}

test "Ctrl+Z takes back neither a paste nor a saved figure, and the paste's Undo button works" {
  set_time_limit(2m)
  play(() => {
    cover = full_cover()
    tab = open_as("mo", cover)
    column = each(2, period_column)
    click_and_enter(tab, "{columns[column]} Cedar", "55")
    with_55 = but_for(cedar, column, 55)
    tab.click("North in Alder")
    tab.paste("North in Alder", "11\t12\r\n13\t14\r\n")
    tab.press("ctrl+z")
    tab.click("South in Cedar")
    expect figures(cover) == [[11, 12, 1, 500], [13, 14, 2, 100], with_55]

    tab.click("Undo")
    expect figures(cover) == [alder, birch, with_55]

    tab.click("New event")
    for key in ["D", "ctrl+z", "ctrl+z"] { tab.press(key) }
    expect tab.is_focused("New event") and tab.value("New event") == ""
    tab.click("North in Alder")
    expect figures(cover) == [alder, birch, with_55]
  })
}

test "the undo keys leave typing alone in a field that hasn't got the cursor" {
  set_time_limit(2m)
  play(() => {
    tab = open_as("mo", full_cover())
    tab.click("New event")
    press_keys(tab, "Dogwood")
    elsewhere = each("Magnitude", "North in Alder", "Losses")
    tab.click(elsewhere)
    tab.press("ctrl+z")
    expect tab.is_focused(elsewhere) and tab.value("New event") == "Dogwood"
  })
}

test "the undo keys don't bring back an event that has been added" {
  play(() => {
    tab = open_as("mo", full_cover())
    for (field, text) in [("New event", "Dogwood"), ("Magnitude", "7")] {
      tab.click(field)
      press_keys(tab, text)
    }

    tab.press("enter")
    for field in ["Magnitude", "New event"] {
      tab.click(field)
      for key in ["ctrl+z", "ctrl+y"] { tab.press(key) }
      expect tab.is_focused(field) and tab.value(field) == ""
      tab.press("ctrl+z")
    }
  })
}

test "a paste that has no text, such as a picture, doesn't clear a figure" {
  play(() => {
    cover = full_cover()
    tab = open_as("mo", cover)
    cell: Text = "{columns[each(0, period_column)]} Alder"
    tab.click(cell)
    tab.set_clipboard("")
    tab.press("ctrl+v")
    tab.click("West in Cedar")
    expect figures(cover) == [alder, birch, cedar]
  })
}
