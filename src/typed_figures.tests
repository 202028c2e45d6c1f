// A loss or a return period changes only to what a modeler typed or pasted for its cell. Most of
// these scenes need what a real browser does to a field, and so run in Chromium.
import test_tabs { BrowserTab, css, wait }
import server/scenarios
import ../share/worksheet { Loss }
import ./events { TestCover, cover_with }
import ./loss_grid { open_as }
import ./main { play }

with scenarios, test_tabs

const columns: List<Text> = ["North in", "South in", "West in", "Return period of"]
const period_column = 3

// Each event's three losses, and then its return period.
const alder: List<Loss?> = [400, 4, 1, 500]
const birch: List<Loss?> = [7_000, 0, 2, 100]
const cedar: List<Loss?> = [5, 6, 3, 50]

fn full_cover() -> TestCover {
  cover = cover_with([("Alder", [400, 4, 1]), ("Birch", [7_000, 0, 2]), ("Cedar", [5, 6, 3])])
  for row, years in [500, 100, 50] { cover.set_period(row, years) }
  cover
}

fn figures(cover: TestCover) -> List<List<Loss?>> {
  cover.sheet().events.map(event => event.losses + [event.period.map(years => Loss(years))])
}

fn but_for(take row: List<Loss?>, column: Int, figure: Loss?) -> List<Loss?> {
  var changed = row
  changed[column] = figure
  changed
}

// Unlike `tab.type`, this doesn't empty the field first.
pub fn press_keys(tab: BrowserTab, text: Str) {
  for key in text.chars { tab.press("{key}") }
}

fn click_and_enter(tab: BrowserTab, cell: Str, text: Str) {
  tab.click(cell)
  press_keys(tab, text)
  tab.press("enter")
}

test "typing or pasting replaces the figure in a cell that's clicked after Enter has reached it" {
  set_time_limit(2m)
  play(() => {
    cover = full_cover()
    tab = open_as("mo", cover)
    (column, figure, is_pasted) = each((0, 90, false), (1, 250, true), (period_column, 25, false))
    click_and_enter(tab, "{columns[column]} Alder", "9")
    below: Text = "{columns[column]} Birch"
    tab.click(below)
    if is_pasted { tab.paste(below, "{figure}") } else { press_keys(tab, "{figure}") }
    tab.press("enter")
    expect figures(cover) == [but_for(alder, column, 9), but_for(birch, column, figure), cedar]
  })
}

test "Backspace or Delete clears the whole figure, wherever the caret was put" {
  set_time_limit(2m)
  play(() => {
    cover = full_cover()
    tab = open_as("mo", cover)
    tab.click("North in Birch")
    for key in [each("home", "end"), each("backspace", "delete"), "enter"] { tab.press(key) }
    expect figures(cover) == [alder, but_for(birch, 0, none), cedar]
  })
}
