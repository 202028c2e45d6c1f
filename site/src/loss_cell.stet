// One loss in the grid, which is saved when the modeler leaves it or presses Enter.
import browser
import router
import extra/data_table/cells { Cell, Move }
import widgets/toasts
import ../../share/worksheet { Currency, Loss }
import ./typed_losses { Entry, read_loss }

pub data Retyped { seen: Loss?, typed: Loss? }

pub fn cell_id(cell: Cell) -> HtmlName { "loss-{cell.line}-{cell.column}" }

// Typing then replaces the loss, as it does in a spreadsheet.
fn select_on_focus(input: HTMLInputElement) { input.on_focus(_ => input.select()) }

pub view LossCell(
  cell: Cell,
  label: Str,
  loss: Loss?,
  currency: Currency,
  on.save: Retyped,
  on.move: Move,
  on.paste_block: Entry,
) {
  var input: HTMLInputElement? = none
  var typing: Entry? = none
  live saved_text = loss.map(amount => amount.with_commas()) else ""

  // The modeler may stay in the cell after their typing has ended, or while its loss changes. If
  // they've moved on, selecting it would pull them back.
  task keep_selected {
    run while @typing is none
    restart on @saved_text

    await next_draw()
    if @input is some(field) and field.matches(":focus") { field.select() }
  }

  // A reload or Back takes the cell away without its being left, so nothing would be saved.
  task warn_of_typing {
    run while @typing is not none

    await router.ask_before_leaving("The loss that you're typing hasn't been saved. Leave anyway?")
  }

  // Typing hides the cell's loss, so the modeler hasn't seen one that has come since they began.
  fn entry(text: Str) -> Entry {
    Entry { text, seen: if @typing is some(begun) { begun.seen } else { loss } }
  }

  // Returns false if what was typed isn't a loss.
  fn finish() -> Bool {
    Entry { text, seen } = copy (@typing else return true)
    @typing = none
    typed = read_loss(text, currency) catch unreadable {
      toasts.show(unreadable.message, kind: :error, duration: 8s)
      return false
    }

    if typed != seen or typed != loss { on.save(Retyped { seen, typed }) }
    true
  }

  fn press(event: KeyEvent) {
    move: Move = match event.key {
      "Enter" => if event.shift { :up } else { :down }
      "ArrowUp" => :up
      "ArrowDown" => :down
      "ArrowLeft" if @typing is none => :back
      "ArrowRight" if @typing is none => :forward
      else => return
    }

    event.prevent_default()
    if finish() { on.move(move) }
  }

  <input
    id={cell_id(cell)}
    class="loss"
    class.blank={loss is none}
    aria-label={label}
    placeholder="blank"
    autocomplete="off"
    data-never-store=""
    value={@typing?.text else @saved_text}
    on.mount={
      @input = element
      select_on_focus(element)
    }
    on.input={@typing = entry(value)}
    on.keydown={press(event)}
    on.keydown.escape={@typing = none}
    on.blur={_ = finish()}
    on.paste={
      if event.text.has('\t') or event.text.has('\n') {
        event.prevent_default()
        on.paste_block(entry(event.text))
        @typing = none
      }
    }
  />
}
