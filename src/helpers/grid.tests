// What a modeler does in the grid, and a full grid to do it in.
import test_tabs { BrowserTab, css, wait }
import ../../share/worksheet { Loss }
import ../history
import ./test_cover { TestCover, cover_with }
import ./users { invited }

pub fn open_as(name: Str, cover: TestCover) -> BrowserTab {
  invited(name, :modeler).0.open_tab("/covers/{cover.id}")
}

pub fn enter(tab: BrowserTab, cell: Str, text: Str) {
  tab.type(cell, text)
  tab.press("enter")
}

// Unlike `tab.type`, this doesn't empty the field first.
pub fn press_keys(tab: BrowserTab, text: Str) {
  for key in text.chars { tab.press("{key}") }
}

pub fn click_and_enter(tab: BrowserTab, cell: Str, text: Str) {
  tab.click(cell)
  press_keys(tab, text)
  tab.press("enter")
}

// Going to another tab or window blurs the field, though it keeps the cursor, and coming back
// focuses it. `tab.hide` and `tab.show` send neither event.
pub fn look_away(tab: BrowserTab, cell: Str, meanwhile: fn()) {
  tab.fire_event(cell, "blur")
  tab.hide()
  wait(12s)
  meanwhile()
  tab.show()
  tab.fire_event(cell, "focus")
}

// Presses on the selected text of one field, and lets go in another. A cell's text is at its right.
pub fn drag_text(tab: BrowserTab, from: Str, to: Str) {
  (source, target) = (tab.bounding_box(from), tab.bounding_box(to))
  x = if from == "New event" { 16.0 } else { source.width - 16 }
  tab.point_at(from, x, source.height / 2)
  tab.pointer_down()
  tab.point_at(from, x, source.height / 2 + 8)
  for y in [target.height / 2 - 2, target.height / 2] { tab.point_at(to, target.width - 16, y) }
  tab.pointer_up()
}

// The text of each toast, and of each of the page's own notices.
pub fn notices(tab: BrowserTab) -> List<Text> { tab.texts(css(".toast, #notices > *")) }

// ## A full grid

pub const columns: List<Text> = ["North in", "South in", "West in", "Return period of"]
pub const period_column = 3

// Each event's three losses, and then its return period.
pub const alder: List<Loss?> = [400, 4, 1, 500]
pub const birch: List<Loss?> = [7_000, 0, 2, 100]
pub const cedar: List<Loss?> = [5, 6, 3, 50]

// It costs $1,000, and its worst event counts.
pub fn full_cover() -> TestCover {
  cover = cover_with([("Alder", [400, 4, 1]), ("Birch", [7_000, 0, 2]), ("Cedar", [5, 6, 3])])
  cover.change_terms(terms => { terms.worst_count = 1 })
  for row, years in [500, 100, 50] { cover.set_period(row, years) }
  cover
}

pub fn figures(cover: TestCover) -> List<List<Loss?>> {
  cover.sheet().events.map(event => event.losses + [event.period.map(years => Loss(years))])
}

pub fn but_for(take row: List<Loss?>, column: Int, figure: Loss?) -> List<Loss?> {
  var changed = row
  changed[column] = figure
  changed
}

pub fn change_count(cover: TestCover) -> Int {
  cover.chief.send(Server.history.of_cover(cover.id)).total
}
