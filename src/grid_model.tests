// Presses generated keys in the grid of losses, and compares it after each with a plain model of a
// spreadsheet: what's typed replaces the cell's loss, and is saved when the modeler moves on.
import test_tabs { BrowserTab }
import server/scenarios
import ../share/worksheet { Loss }
import ./events { TestCover, cover_with }
import ./main { play }

with scenarios, test_tabs

type Amount = Int where 0 <= it <= 99
type Typed = nothing | amount(Amount) | slip
type Key = enter | escape | up | down | left | right

// The modeler types in the cell that they're in, and then presses a key.
data Step { typed: Typed, key: Key }
type Steps = List<Step> where it.size <= 8

data Model { losses: List<List<Loss?>>, line: Int = 0, column: Int = 0 }

fn Model.cell(self) -> Text {
  "{["North", "South", "West"][@column]} in {["Alder", "Birch"][@line]}"
}

fn Model.type(self, tab: BrowserTab, typed: Typed) {
  text: Text = match typed {
    :nothing => return
    :amount(amount) => "{amount}"
    :slip => "3x"
  }

  for key in text.chars { tab.press("{key}") }
  expect tab.value(@cell()) == text
}

fn Model.take_step(edit self, tab: BrowserTab, step: Step) {
  Step { typed, key } = step

  // After typing, these keys would only move the caret.
  if key is :left | :right {
    tab.press(key.name)
    @column = (@column + (if key is :left { -1 } else { 1 })).clamp(0, 2)
    return
  }

  @type(tab, typed)
  tab.press(key.name)
  if key is :escape or typed is :slip { return }
  if typed is :amount(amount) { @losses[@line][@column] = amount }
  @line = if key is :up { 0 } else { 1 }
}

fn Model.check(self, tab: BrowserTab, cover: TestCover) {
  shown = @losses[@line][@column].map(loss => loss.with_commas()) else ""
  expect tab.is_focused(@cell()) and tab.value(@cell()) == shown
  expect cover.sheet().events.map(event => event.losses) == @losses
}

fn compare(steps: [Step]) {
  play(() => {
    var model = Model { losses: [[250, 0, 7], [1_000, none, 42]] }
    cover = cover_with([("Alder", copy model.losses[0]), ("Birch", copy model.losses[1])])
    tab = cover.chief.open_tab("/covers/{cover.id}")
    tab.focus(model.cell())
    for step in steps {
      model.take_step(tab, step)
      model.check(tab, cover)
    }
  })
}

test "the grid agrees with a plain model of a spreadsheet" (first: Steps, then: Steps) {
  set_time_limit(5m)
  compare(first + then)
}

test "it agrees however the modeler comes to stay in a cell, and then types there again" {
  staying = each(
    Step { typed: :slip, key: :enter },
    Step { typed: :amount(5), key: :escape },
    Step { typed: :amount(5), key: :up },
  )
  last_line = Step { typed: :amount(6), key: :enter }
  compare([staying, last_line, last_line, last_line])
}
