// Turns what a modeler types or pastes in the grid into edits, and shows those in a worksheet.
import extra/data_table/cells { Cell }
import extra/data_table/clipboard_text
import ../../share/worksheet { Currency, Loss, Period, Worksheet }
import ../../src/events { LossEdit, PeriodEdit }
import ./typed_amounts { Unreadable, read_loss, read_period }

// What one of an event's cells holds. A blank is none.
pub type Figure = loss(branch_id: Text, amount: Loss?) | period(years: Period?)

// What a modeler typed or pasted in a cell, and the figure that they last saw there. If someone
// else has changed that, the server refuses to overwrite it.
pub data Entry { text: Text, seen: Figure }

// One cell's edit or a block's, which is saved whole or not at all.
pub type Edits = losses(List<LossEdit>) | periods(List<PeriodEdit>)

pub fn Edits.size(self) -> Size {
  match self {
    :losses(edits) => edits.size
    :periods(edits) => edits.size
  }
}

pub fn Edits.are_as_seen(self) -> Bool {
  match self {
    :losses(edits) => edits.all(cell => cell.typed == cell.seen)
    :periods(edits) => edits.all(cell => cell.typed == cell.seen)
  }
}

// The edits that take these back.
pub fn Edits.undoing(self) -> Edits {
  match self {
    :losses(edits) => :losses(edits.map(it => LossEdit { ..it, seen: it.typed, typed: it.seen }))
    :periods(edits) =>
      :periods(edits.map(it => PeriodEdit { ..it, seen: it.typed, typed: it.seen }))
  }
}

pub fn read_cell(event_id: Str, entry: Entry, currency: Currency) -> Edits fails Unreadable {
  match entry.seen {
    :loss(branch_id, seen) =>
      :losses([LossEdit { event_id, branch_id, seen, typed: read_loss(entry.text, currency) }])
    :period(seen) => :periods([PeriodEdit { event_id, seen, typed: read_period(entry.text) }])
  }
}

// Lays a block from a spreadsheet over the worksheet, with its corner in this cell. It has either
// losses or a column of return periods.
pub fn read_block(sheet: Worksheet, corner: Cell, pasted: Entry) -> Edits fails Unreadable {
  match pasted.seen {
    :loss(_, seen) => :losses(pasted_losses(sheet, corner, pasted.text, seen))
    :period(seen) => :periods(pasted_periods(sheet, corner.line, pasted.text, seen))
  }
}

fn pasted_losses(
  sheet: Worksheet,
  corner: Cell,
  block: Str,
  seen_in_corner: Loss?,
) -> List<LossEdit> fails Unreadable {
  (top, left) = (corner.line, corner.column)
  var edits = List<LossEdit>()
  for line in pasted_lines(sheet, top, sheet.branches.size - left, block) {
    event = sheet.events[line.row]
    for offset, text in line.texts {
      is_corner = line.row == top and offset == 0
      edits.push(LossEdit {
        event_id: event.id,
        branch_id: sheet.branches[left + offset].id,
        seen: if is_corner { seen_in_corner } else { event.losses[left + offset] },
        typed: read_loss(text, sheet.terms.currency),
      })
    }
  }

  edits
}

fn pasted_periods(sheet: Worksheet, top: Size, block: Str, seen_at_top: Period?) -> List<PeriodEdit>
    fails Unreadable {
  pasted_lines(sheet, top, 1, block).map(line => {
    event = sheet.events[line.row]
    PeriodEdit {
      event_id: event.id,
      seen: if line.row == top { seen_at_top } else { event.period },
      typed: read_period(line.texts[0]),
    }
  })
}

// `room` is how many columns there are to paste into.
fn pasted_lines(sheet: Worksheet, top: Size, room: Size, text: Str) -> List<cells.Pasted>
    fails Unreadable {
  rows_below = List.filled_by(sheet.events.size - top, offset => Size(top + offset))
  cells.paste(clipboard_text.read(text), rows_below, room, 1, 1)
    else fail Unreadable { message: "That block doesn't fit here, so none of it was pasted." }
}

// Returns the worksheet as it will be once these edits have been saved.
pub fn with_edits(take sheet: Worksheet, unsaved: [Edits]) -> Worksheet {
  Worksheet { terms, branches, events } = take sheet
  var edited = events
  for edits in unsaved {
    match edits {
      :losses(losses) => for cell in losses {
        row = edited.find_where(event => event.id == cell.event_id) else continue
        column = branches.find_where(branch => branch.id == cell.branch_id) else continue
        edited[row].losses[column] = cell.typed
      }
      :periods(periods) => for cell in periods {
        row = edited.find_where(event => event.id == cell.event_id) else continue
        edited[row].period = cell.typed
      }
    }
  }

  Worksheet { terms, branches, events: edited }
}
