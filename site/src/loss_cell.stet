// One loss or return period in the grid, which is saved on leaving it or pressing Enter.
import browser
import router
import extra/data_table/cells { Cell, Move }
import widgets/toasts
import ../../share/worksheet { Currency, Loss }
import ./typed_losses { Entry, read_loss, read_period }
import ./undo_keys { is_undo_or_redo }

pub type Figure = loss(Currency) | period

table noun(figure: Figure) -> Str {
  :loss(_) => "loss"
  :period  => "return period"
}

fn read_figure(figure: Figure, text: Str) -> Loss? {
  match figure {
    :loss(currency) => read_loss(text, currency)
    :period => read_period(text).map(years => Loss(years))
  }
}

// Every return period fits in a Loss.
pub data Retyped { seen: Loss?, typed: Loss? }

pub fn cell_id(cell: Cell) -> HtmlName { "loss-{cell.line}-{cell.column}" }

pub view LossCell(
  cell: Cell,
  label: Str,
  figure: Figure,
  saved: Loss?,
  is_needed: Bool = true,
  on.save: Retyped,
  on.move: Move,
  on.paste_block: Entry,
) {
  var input: HTMLInputElement? = none
  var typing: Entry? = none
  var undone: Text? = none
  var caret_while_away: Int? = none  // It's kept until the modeler next types or clicks here.
  var was_pasted_over = false        // A block has replaced typing, which may never be saved.
  var dropped_count = 0
  live saved_text = saved.map(amount => amount.with_commas()) else ""

  // The modeler may stay in the cell after their typing has ended, or while its figure changes.
  task keep_selected {
    run while @typing is none
    restart on @saved_text

    await next_draw()
    select_figure()
  }

  // A reload or Back takes the cell away without its being left, so nothing would be saved.
  task warn_of_typing {
    run while @typing is not none

    await router.ask_before_leaving(
      "The {noun(figure)} that you're typing hasn't been saved. Leave anyway?"
    )
  }

  // The cell keeps it while the modeler is in another tab or window, though it's blurred then.
  fn has_cursor() -> Bool { document.active_element?.id == cell_id(cell) }

  // The first key or paste then replaces it, as in a spreadsheet. If the modeler has moved on,
  // selecting it would pull them back.
  fn select_figure() {
    if @typing is none and has_cursor() and @input is some(field) { field.select() }
  }

  // Typing hides the cell's figure, so the modeler hasn't seen one that has come since they began.
  fn entry(text: Str) -> Entry {
    Entry { text, seen: if @typing is some(begun) { begun.seen } else { saved } }
  }

  // The page takes a field that's been typed in, with no save since, to hold unsaved text, and says
  // so when it goes. So typing that won't be saved goes with its field, and a new one is drawn.
  fn drop_typing() {
    @undone = none
    if @typing is none and not @was_pasted_over { return }
    @typing = none
    @was_pasted_over = false
    @dropped_count += 1
    if has_cursor() { Window.focus(cell_id(cell)) }
  }

  fn undo() {
    text = copy (@typing else return).text
    drop_typing()
    @undone = text
  }

  fn redo() {
    text = @undone.take() else return
    @typing = entry(text)
    Window.place_caret(cell_id(cell), text)
  }

  // Returns false if what was typed can't be read.
  fn finish() -> Bool {
    Entry { text, seen } = copy @typing else {
      drop_typing()
      return true
    }

    typed = read_figure(figure, text) catch unreadable {
      toasts.show(unreadable.message, kind: :error, duration: 8s)
      drop_typing()
      return false
    }

    if typed == seen and typed == saved {
      drop_typing()
    } else {
      @typing = none
      @was_pasted_over = false
      on.save(Retyped { seen, typed })
    }

    true
  }

  fn press(event: KeyEvent) {
    if (event.ctrl or event.meta) and event.key is "z" | "Z" | "y" | "Y" {
      event.prevent_default()
      if event.shift or event.key is "y" | "Y" { redo() } else { undo() }
      return
    }

    move: Move = match event.key {
      "Enter" => if event.shift { :up } else { :down }
      "ArrowUp" => :up
      "ArrowDown" => :down
      "ArrowLeft" if @typing is none => :back
      "ArrowRight" if @typing is none => :forward
      else => return
    }

    event.prevent_default()
    if finish() { on.move(move) }
  }

  <input
    key={@dropped_count}
    id={cell_id(cell)}
    class="loss"
    class.blank={saved is none and is_needed}
    aria-label={label}
    placeholder="blank"
    autocomplete="off"
    data-never-store=""
    value={@typing?.text else @saved_text}
    on.mount={@input = element}
    on.focus={select_figure()}
    on.mouseup={
      // A click leaves the figure selected, and one to come back puts the caret where it was.
      if not has_cursor() { return }
      if @typing is none {
        event.prevent_default()
        select_figure()
      } else if @caret_while_away.take() is some(caret) {
        event.prevent_default()
        @input?.set_selection_range(caret, caret)
      }
    }
    on.dragstart={event.prevent_default()}
    on.drop={event.prevent_default()}
    on.beforeinput={
      // The browser's own undo steps go back past what's been saved.
      if is_undo_or_redo(browser.event_of(event.handle)) {
        event.prevent_default()
      } else {
        select_figure()
      }
    }
    on.input={
      @typing = entry(value)
      @undone = none
      @caret_while_away = none
    }
    on.keydown={press(event)}
    on.keydown.escape={drop_typing()}
    on.blur={if has_cursor() { @caret_while_away = @input?.selection_end } else { _ = finish() }}
    on.paste={
      select_figure()
      if event.text.is_empty() {
        event.prevent_default()  // Pasting a picture would otherwise clear the figure.
      } else if event.text.has('\t') or event.text.has('\n') {
        event.prevent_default()
        on.paste_block(entry(event.text))

        // If the field went now, the next key would have the page quote its text. It goes later.
        if @typing.take() is not none { @was_pasted_over = true }
        @undone = none
      }
    }
  />
}
