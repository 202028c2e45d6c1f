// One loss or return period in the grid, which is saved on leaving it or pressing Enter.
import browser
import router
import extra/data_table/cells { Cell, Move }
import widgets/toasts
import ../../share/worksheet { Currency }
import ./grid_edits { Edits, Entry, Figure, read_cell }
import ./undo_keys { is_undo_or_redo }

pub fn cell_id(cell: Cell) -> HtmlName { "loss-{cell.line}-{cell.column}" }

// `caret_while_away` is where the caret was when the modeler went to another tab or window. It's
// kept until they next type or click here.
data Typing { entry: Entry, caret_while_away: Int? = none }

// A cell shows its saved figure in every state but `typing`.
type CellState =
  | resting
  | typing(Typing)
  | undone(Typing)  // The undo key has taken it back, and the redo key would restore it.
  | pasted_over     // A block has replaced typing, but the field that was typed in is still there.

fn CellState.has_used_its_field(self) -> Bool { self is :typing(_) | :pasted_over }

pub view FigureCell(
  cell: Cell,
  label: Str,
  event_id: Str,
  currency: Currency,
  saved: Figure,
  is_needed: Bool = true,
  on.save: Edits,
  on.move: Move,
  on.paste_block: Entry,
) {
  var state = CellState.resting
  var field_number = 0  // Adding to it draws a new field.
  live saved_text = text_of(saved)

  // ## Keeping the figure selected, so that the first key or paste replaces it

  // The modeler may stay in the cell after their typing has ended, or while its figure changes.
  task keep_selected {
    run while @state is not :typing(_)
    restart on @saved_text

    await next_draw()
    select_figure()
  }

  // If the modeler has moved on, selecting it would pull them back.
  fn select_figure() {
    if @state is not :typing(_) { field_with_cursor(cell)?.select() }
  }

  // A click would move the caret as it ends. Instead it leaves the figure selected, or if it's a
  // click to come back, puts the caret where it was.
  fn end_click(event: PointerEvent) {
    field = field_with_cursor(cell) else return
    if edit @state is :typing(typing) {
      caret = typing.caret_while_away.take() else return
      field.set_selection_range(caret, caret)
    } else {
      field.select()
    }

    event.prevent_default()
  }

  // ## Going from one state to another

  // Typing hides the cell's figure, so the modeler hasn't seen one that has come since they began.
  fn entry(text: Str) -> Entry {
    Entry { text, seen: if @state is :typing(begun) { begun.entry.seen } else { saved } }
  }

  // The page takes a field that's been typed in, with no save since, to hold unsaved text, and says
  // so when it goes. So typing that won't be saved goes with its field, and a new one is drawn.
  fn drop_typing() {
    if @state.has_used_its_field() {
      @field_number += 1
      if field_with_cursor(cell) is not none { Window.focus(cell_id(cell)) }
    }

    @state = :resting
  }

  fn undo() {
    :typing(typing) = copy @state else return
    drop_typing()
    @state = :undone(typing)
  }

  fn redo() {
    :undone(typing) = copy @state else return
    @state = :typing(Typing { ..typing, entry: entry(typing.entry.text) })
    Window.place_caret(cell_id(cell), typing.entry.text)
  }

  // Saves any typing. Returns false if it can't be read.
  fn finish() -> Bool {
    :typing(typing) = copy @state else {
      drop_typing()
      return true
    }

    edits = read_cell(event_id, typing.entry, currency) catch unreadable {
      toasts.show(unreadable.message, kind: :error, duration: 8s)
      drop_typing()
      return false
    }

    if edits.are_as_seen() and typing.entry.seen == saved {
      drop_typing()
    } else {
      @state = :resting
      on.save(edits)
    }

    true
  }

  // Going to another tab or window blurs the field too, but isn't leaving the cell.
  fn blur() {
    field = field_with_cursor(cell) else {
      _ = finish()
      return
    }

    if edit @state is :typing(typing) | :undone(typing) {
      typing.caret_while_away = field.selection_end
    }
  }

  fn paste(event: TextEvent) {
    select_figure()
    if event.text.is_empty() {
      event.prevent_default()  // Pasting a picture would otherwise clear the figure.
    } else if event.text.has('\t') or event.text.has('\n') {
      event.prevent_default()
      on.paste_block(entry(event.text))

      // If the field went now, the next key would have the page quote its text. It goes later.
      @state = if @state.has_used_its_field() { :pasted_over } else { :resting }
    }
  }

  fn press(event: KeyEvent) {
    if (event.ctrl or event.meta) and event.key is "z" | "Z" | "y" | "Y" {
      event.prevent_default()
      if event.shift or event.key is "y" | "Y" { redo() } else { undo() }
      return
    }

    move: Move = match event.key {
      "Enter" => if event.shift { :up } else { :down }
      "ArrowUp" => :up
      "ArrowDown" => :down
      "ArrowLeft" if @state is not :typing(_) => :back
      "ArrowRight" if @state is not :typing(_) => :forward
      else => return
    }

    event.prevent_default()
    if finish() { on.move(move) }
  }

  // A reload or Back takes the cell away without its being left, so nothing would be saved.
  task warn_of_typing {
    run while @state is :typing(_)

    await router.ask_before_leaving(
      "The {noun(saved)} that you're typing hasn't been saved. Leave anyway?"
    )
  }

  <input
    key={@field_number}
    id={cell_id(cell)}
    class="loss"
    class.blank={@saved_text.is_empty() and is_needed}
    aria-label={label}
    placeholder="blank"
    autocomplete="off"
    data-never-store=""
    value={if @state is :typing(typing) { typing.entry.text } else { @saved_text }}
    on.focus={select_figure()}
    on.mouseup={end_click(event)}
    on.beforeinput={
      // The browser's own undo steps go back past what's been saved.
      if is_undo_or_redo(browser.event_of(event.handle)) {
        event.prevent_default()
      } else {
        select_figure()  // Home or End may have put a caret in it.
      }
    }
    on.input={@state = :typing(Typing { entry: entry(value) })}
    on.paste={paste(event)}
    on.keydown={press(event)}
    on.keydown.escape={drop_typing()}
    on.blur={blur()}
    // Dragging selected text would move it from one field to another.
    on.dragstart={event.prevent_default()}
    on.drop={event.prevent_default()}
  />
}

// Returns the cell's field if it has the cursor, as it still does while the modeler is in another
// tab or window.
fn field_with_cursor(cell: Cell) -> HTMLInputElement? {
  active = try document.active_element
  if active.id == cell_id(cell) { active.as<HTMLInputElement>() } else { none }
}

fn text_of(figure: Figure) -> Text {
  match figure {
    :loss(_, amount) => amount?.with_commas() else ""
    :period(years) => years?.with_commas() else ""
  }
}

table noun(figure: Figure) -> Str {
  :loss(_, _) => "loss"
  :period(_)  => "return period"
}
