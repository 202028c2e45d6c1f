// What a modeler does in the grid.
import test_tabs { BrowserTab, css, wait }
import ./test_cover { TestCover }
import ./users { invited }

pub fn open_as(name: Str, cover: TestCover) -> BrowserTab {
  invited(name, :modeler).0.open_tab("/covers/{cover.id}")
}

pub fn enter(tab: BrowserTab, cell: Str, text: Str) {
  tab.type(cell, text)
  tab.press("enter")
}

// Unlike `tab.type`, this doesn't empty the field first.
pub fn press_keys(tab: BrowserTab, text: Str) {
  for key in text.chars { tab.press("{key}") }
}

// Going to another tab or window blurs the field, though it keeps the cursor, and coming back
// focuses it. `tab.hide` and `tab.show` send neither event.
pub fn look_away(tab: BrowserTab, cell: Str, meanwhile: fn()) {
  tab.fire_event(cell, "blur")
  tab.hide()
  wait(12s)
  meanwhile()
  tab.show()
  tab.fire_event(cell, "focus")
}

// Presses on the selected text of one field, and lets go in another. A cell's text is at its right.
pub fn drag_text(tab: BrowserTab, from: Str, to: Str) {
  (source, target) = (tab.bounding_box(from), tab.bounding_box(to))
  x = if from == "New event" { 16.0 } else { source.width - 16 }
  tab.point_at(from, x, source.height / 2)
  tab.pointer_down()
  tab.point_at(from, x, source.height / 2 + 8)
  for y in [target.height / 2 - 2, target.height / 2] { tab.point_at(to, target.width - 16, y) }
  tab.pointer_up()
}

// The text of each toast, and of each of the page's own notices.
pub fn notices(tab: BrowserTab) -> List<Text> { tab.texts(css(".toast, #notices > *")) }
