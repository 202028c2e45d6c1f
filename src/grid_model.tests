// Presses generated keys in the grid of losses, and compares it after each with a plain model of a
// spreadsheet: what's typed replaces the cell's loss, and is saved when the modeler moves on.
import test_tabs { BrowserTab, css, wait }
import server/scenarios
import ../share/worksheet { Loss }
import ./helpers/grid { drag_text, look_away, notices, press_keys }
import ./helpers/test_cover { TestCover, cover_with }
import ./helpers/users { invited }
import ./main { play }

with scenarios, test_tabs

type Amount = Int where 0 <= it <= 99
type Typed = nothing | amount(Amount) | pasted_amount(Amount) | same_again | slip
type Key = enter | escape | up | down | left | right | paste | paste_slip

// The modeler types in the cell that they're in, a colleague may then save a loss there, and the
// modeler presses a key.
data Step { typed: Typed, colleague: Amount? = none, key: Key }
type Steps = List<Step> where it.size <= 8

// What a modeler may do before they type. None of it changes a figure, or what their typing does.
type Gesture =
  | click
  | double_click
  | tap
  | home
  | end
  | look_away
  | drag
  | drop_text
  | paste_nothing
  | undo
  | redo
  | undo_in_new_event

// What may come after their first key or paste. The typing carries on as if it hadn't.
type Interruption = look_away | look_away_and_click_back | drag | undo_and_redo

// A step with these in it has to end just as the plain one does.
data Fidgeting { gesture: Gesture? = none, interruption: Interruption? = none, step: Step }
type Fidgetings = List<Fidgeting> where it.size <= 4

const pasted = 500
const period_column = 3

// Each line has its event's three losses, and then its return period. `lost` has the typing that
// went with a save that the server refused.
data Model { losses: List<List<Loss?>>, line: Int = 0, column: Int = 0, lost: List<Text> = [] }

fn Model.cell(self) -> Text {
  "{["North in", "South in", "West in", "Return period of"][@column]} {@event()}"
}

fn Model.other_cell(self) -> Text { Model { ..self, line: 1 - @line }.cell() }

fn Model.event(self) -> Text { ["Alder", "Birch"][@line] }

fn Model.accepts(self, amount: Int) -> Bool { amount > 0 or @column != period_column }

fn Model.loss(self) -> Loss? { @losses[@line][@column] }

fn Model.make_gesture(self, tab: BrowserTab, gesture: Gesture) {
  match gesture {
    :click => tab.click(@cell())
    :double_click => tab.double_click(@cell())
    :tap => tab.tap(@cell())
    :home | :end => tab.press(gesture.name)
    :look_away => look_away(tab, @cell(), () => {})
    :drag => drag_text(tab, @cell(), @other_cell())
    :drop_text => {
      tab.click("New event")
      press_keys(tab, "123")
      tab.press("ctrl+a")
      drag_text(tab, "New event", @cell())
      tab.type("New event", "")
      tab.click(@cell())
    }
    :paste_nothing => {
      tab.set_clipboard("")
      tab.press("ctrl+v")
    }
    :undo => for key in ["7", "ctrl+z", "ctrl+z", "ctrl+z"] { tab.press(key) }
    :redo => for key in ["ctrl+y", "ctrl+shift+z"] { tab.press(key) }
    :undo_in_new_event => {
      tab.click("New event")
      for key in ["D", "ctrl+z", "ctrl+z", "ctrl+z"] { tab.press(key) }
      expect tab.is_focused("New event") and tab.value("New event") == ""
      tab.click(@cell())
    }
  }
}

fn Model.interrupt(self, tab: BrowserTab, interruption: Interruption) {
  match interruption {
    :look_away => look_away(tab, @cell(), () => {})
    :look_away_and_click_back => {
      look_away(tab, @cell(), () => {})
      tab.click(@cell())
    }
    :drag => {
      tab.press("ctrl+a")
      drag_text(tab, @cell(), @other_cell())
      tab.press("end")
    }
    :undo_and_redo => for key in ["ctrl+z", "ctrl+y", "ctrl+z", "ctrl+shift+z"] { tab.press(key) }
  }
}

// Returns what's now in the cell, or none if nothing was typed.
fn Model.type(self, tab: BrowserTab, typed: Typed, interruption: Interruption?) -> Text? {
  text: Text = match typed {
    :nothing => return none
    :amount(amount) | :pasted_amount(amount) => "{amount}"
    :same_again => "{try @loss()}"
    :slip => "3x"
  }

  first = if typed is :pasted_amount(_) { text[..] } else { text[..1] }
  if typed is :pasted_amount(_) { tab.paste(@cell(), first) } else { tab.press(first) }
  if interruption is some(it) { @interrupt(tab, it) }
  press_keys(tab, text[first.size..])
  expect tab.value(@cell()) == text
  text
}

// Nobody overwrites a loss that they haven't seen, and they're told when theirs isn't saved.
fn Model.save(edit self, tab: BrowserTab, seen: Loss?, amount: Int) {
  if @loss() == seen or @loss() == amount {
    @losses[@line][@column] = amount
  } else {
    figure: Text = if @column == period_column {
      "return period of {@event()}"
    } else {
      "loss for {@cell()}"
    }

    expect tab.has_text(css("body"), "Someone else has just changed the {figure}")
    @lost.push("{amount}")
  }
}

fn Model.take_step(edit self, tab: BrowserTab, cover: TestCover, fidgeting: Fidgeting) {
  Step { typed, colleague, key } = fidgeting.step

  // After typing, these keys would only move the caret.
  if key is :left | :right {
    tab.press(key.name)
    @column = (@column + (if key is :left { -1 } else { 1 })).clamp(0, period_column)
    return
  }

  var seen = @loss()
  text = @type(tab, typed, fidgeting.interruption)
  if colleague is some(amount) and @accepts(amount) {
    if @column == period_column {
      cover.set_period(@line, amount)
    } else {
      cover.set_loss(@line, @column, amount)
    }

    @losses[@line][@column] = amount
    wait(5s)
    if text is none { seen = amount }
  }

  if key is :paste_slip {
    tab.paste(@cell(), "3x\r\n")
    return
  }

  if key is :paste {
    tab.paste(@cell(), "{pasted}\r\n")
    @save(tab, seen, pasted)

    // The typing that a refused paste was to replace is lost with it.
    if @loss() != pasted and text is some(replaced) { @lost.push(replaced) }
    return
  }

  tab.press(key.name)
  if key is :escape or typed is :slip { return }
  if text?.to_int() is some(amount) {
    if not @accepts(amount) { return }
    @save(tab, seen, amount)
  }

  @line = if key is :up { 0 } else { 1 }
}

fn Model.check(self, tab: BrowserTab, cover: TestCover) {
  shown = @loss().map(loss => loss.with_commas()) else ""
  expect tab.is_focused(@cell()) and tab.value(@cell()) == shown
  for line, event in cover.sheet().events {
    expect event.losses == @losses[line][..period_column]
    expect event.period == @losses[line][period_column]
  }
}

// The modeler is never told that something may be unsaved if it was saved, or if they took it back.
fn Model.leave(self, tab: BrowserTab) {
  tab.click("Charges")
  for notice in notices(tab) {
    if notice.contains("You had typed") { expect @lost.any(text => notice.contains("“{text}”")) }
  }
}

fn compare(steps: [Step]) { compare_fidgeting(steps.map(step => Fidgeting { step })) }

fn compare_fidgeting(steps: [Fidgeting]) {
  play(() => {
    var model = Model { losses: [[250, 0, 7, 100], [1_000, none, 42, none]] }
    cover = cover_with([("Alder", [250, 0, 7]), ("Birch", [1_000, none, 42])])
    cover.set_period(0, 100)
    tab = invited("mo", :modeler).0.open_tab("/covers/{cover.id}")
    tab.focus(model.cell())
    for fidgeting in steps {
      if fidgeting.gesture is some(gesture) {
        model.make_gesture(tab, gesture)
        model.check(tab, cover)
      }

      model.take_step(tab, cover, fidgeting)
      model.check(tab, cover)
    }

    model.leave(tab)
  })
}

test "the grid agrees with a plain model of a spreadsheet" (first: Steps, then: Steps) {
  set_time_limit(5m)
  compare(first + then)
}

test "it agrees however the modeler comes to stay in a cell, and then types there again" {
  staying = each(
    Step { typed: :slip, key: :enter },
    Step { typed: :amount(5), key: :escape },
    Step { typed: :amount(5), key: :up },
    Step { typed: :nothing, key: :paste },
    Step { typed: :amount(5), key: :paste_slip },
  )
  last_line = Step { typed: :amount(6), key: :enter }
  compare([staying, last_line, last_line, last_line])
}

test "it agrees whatever the modeler does in a cell while a colleague changes it" {
  set_time_limit(5m)
  typed: Typed = each(:nothing, :amount(5), :amount(9), :same_again, :slip)
  compare([Step { typed, colleague: 9, key: each(:enter, :escape, :paste) }])
}

test "it agrees whatever the modeler does in a return period while a colleague changes it" {
  set_time_limit(5m)
  typed: Typed = each(:nothing, :amount(0), :amount(5), :amount(9), :same_again)
  to_the_end = List.filled(4, Step { typed: :nothing, key: :right })
  compare(to_the_end + [Step { typed, colleague: 9, key: each(:enter, :escape, :paste) }])
}

test "it agrees when a block is pasted over typing, whether or not the block is refused" {
  set_time_limit(2m)
  saving = Step { typed: :amount(6), key: :up }
  pasting = Step { typed: :slip, key: each(:paste, :paste_slip) }
  typed: Typed = each(:nothing, :same_again)
  compare([saving, pasting] + List.filled(each(0, 1), Step { typed, key: :up }))
}

// ## In Chromium

test "it agrees whatever else the modeler does with the pointer and the keys" (steps: Fidgetings) {
  set_time_limit(5m)
  compare_fidgeting(steps)
}

// In the last line Enter stays in the cell, so the fidgeting also comes just after a save there.
fn compare_throughout(column: Int, gesture: Gesture?, interruption: Interruption?) {
  to_the_column = List.filled(column, Fidgeting { step: Step { typed: :nothing, key: :right } })
  typings: List<Typed> = [:amount(12), :pasted_amount(34), :amount(56), :nothing]
  compare_fidgeting(
    to_the_column
      + typings.map(typed => Fidgeting { gesture, interruption, step: Step { typed, key: :enter } })
  )
}

test "it agrees after each gesture, in a loss and in a return period" {
  set_time_limit(5m)
  compare_throughout(each(0, period_column), each(Gesture.all), none)
}

test "it agrees after each interruption, in a loss and in a return period" {
  set_time_limit(5m)
  compare_throughout(each(0, period_column), none, each(Interruption.all))
}

test "a drag from a cell doesn't take the cursor back to one that was dragged from before" {
  compare_fidgeting([
    Fidgeting { interruption: :drag, step: Step { typed: :same_again, key: :enter } },
    Fidgeting { gesture: :drag, step: Step { typed: :amount(5), key: :enter } },
  ])
}

test "it agrees when the modeler goes to another field after a block has been refused" {
  compare_fidgeting([
    Fidgeting { step: Step { typed: :same_again, key: :paste_slip } },
    Fidgeting {
      gesture: each(:drop_text, :undo_in_new_event),
      step: Step { typed: :nothing, key: :escape },
    },
  ])
}
