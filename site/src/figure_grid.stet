// The grid in which modelers type each branch's loss in each event, and its return period.
import fields
import extra/data_table
import extra/data_table/cells { Cell, Move }
import widgets/toasts
import ../../share/worksheet { Branch, Event, Worksheet, max_events }
import ../../src/covers { Cover }
import ../../src/events
import ./event_forms { EventMenu, NewEventForm }
import ./figure_cell { FigureCell, cell_id }
import ./figures { EventName }
import ./grid_edits { Edits, Entry, read_block, with_edits }

data GridRow { line: Size, event: Event }
GridRow is fields.Fields

pub view FigureGrid(cover: Cover) {
  // What's typed shows at once, and goes back if the server refuses it.
  live unsaved = Server.events.set_losses.pending
      .filter(call => call.args.cover_id == cover.id)
      .map(call => Edits.losses(call.args.edits))
    + Server.events.set_periods.pending
      .filter(call => call.args.cover_id == cover.id)
      .map(call => Edits.periods(call.args.edits))
  live sheet = with_edits(cover.sheet, @unsaved)
  live rows =
    List.filled_by(@sheet.events.size, line => GridRow { line, event: @sheet.events[line] })
  live worst_names: List<Text> = match cover.preview {
    :ready(report) => report.events.filter(event => event.is_worst).map(event => event.details.name)
    :blocked(_) => []
  }

  live branches = cover.sheet.branches
  live columns = columns_for(@branches)
  live table = data_table.table(@rows, row => row.event.id, @columns, data_table.Query {
    page_size: max_events,
  })

  // Nothing waits for typing to be saved. The page itself tells of a failure.
  fn save(edits: Edits) {
    match edits {
      :losses(losses) => Server.events.set_losses(cover.id, losses)
      :periods(periods) => Server.events.set_periods(cover.id, periods)
    }
  }

  // The return periods' column comes after the branches'.
  fn go(from: Cell, move: Move) {
    last = Cell { line: @sheet.events.size - 1, column: @branches.size }
    Window.focus(cell_id(from.after(move, last, 1)))
  }

  <GridBar
    sheet={@sheet}
    is_saving={not @unsaved.is_empty()}
    has_worst={not @worst_names.is_empty()}
  />
  <data_table.Table
    table={@table}
    label="Losses"
    empty="There are no events yet. Add the first one below."
    cards={false}
    class="loss-grid pin-first"
  >
    view cell(row, field) {
      match field {
        "event.details.name" => <EventName details={row.event.details}/>
        "total" => <EventTotal
          event={row.event}
          is_worst={@worst_names.has(row.event.details.name)}
        />
        "actions" => <EventMenu cover_id={cover.id} event={row.event}/>
        "period" => {
          place = Cell { line: row.line, column: @branches.size }
          <FigureCell
            cell={place}
            label="Return period of {row.event.details.name}"
            event_id={row.event.id}
            currency={cover.sheet.terms.currency}
            saved={:period(row.event.period)}
            is_needed={cover.sheet.terms.weighs_by_likelihood}
            on.save={save(value)}
            on.move={go(place, value)}
            on.paste_block={paste(cover.id, @sheet, place, value)}
          />
        }
        else => {
          column = @branches.find_where(branch => branch.id == field) else return
          place = Cell { line: row.line, column }
          <FigureCell
            cell={place}
            label="{@branches[column].name} in {row.event.details.name}"
            event_id={row.event.id}
            currency={cover.sheet.terms.currency}
            saved={:loss(field, row.event.losses[column])}
            on.save={save(value)}
            on.move={go(place, value)}
            on.paste_block={paste(cover.id, @sheet, place, value)}
          />
        }
      }
    }
  </data_table.Table>
  <NewEventForm cover_id={cover.id}/>
}

view GridBar(sheet: Worksheet, is_saving: Bool, has_worst: Bool) {
  <div class="row grid-bar">
    <p class="muted">
      "Losses are in whole {sheet.terms.currency.code()}. Type 1.25m or 450k for short, or paste a block from a spreadsheet. A return period of 250 means once in 250 years."
    </p>
    <p class="end muted" role="status">
      if is_saving { "Saving…" }
    </p>
    if first_blank(sheet) is some(cell) {
      blanks = sheet.blank_count() + sheet.blank_period_count()
      <span class="badge warning">{blanks.with_noun("blank", "blanks")}</span>
      <button class="small" on.click={Window.focus(cell_id(cell))}>"Go to the first blank"</button>
    } else if has_worst {
      <p class="muted"><span class="counts"></span>"One of the worst events"</p>
    }
  </div>
}

fn first_blank(sheet: Worksheet) -> Cell? {
  for line, event in sheet.events {
    if event.losses.find_where(loss => loss is none) is some(column) {
      return Cell { line, column }
    }

    if sheet.lacks_period(event) { return Cell { line, column: sheet.branches.size } }
  }

  none
}

fn columns_for(branches: [Branch]) -> List<data_table.Column> {
  var columns: List<data_table.Column> = [
    data_table.column("event.details.name", "Event", sortable: false),
  ]
  for branch in branches {
    columns.push(
      data_table.column(
        branch.id,
        branch.name,
        numeric: true,
        cell_class: "loss-cell",
        has_data: false,
      )
    )
  }

  columns.push(
    data_table.column("total", "Company total", numeric: true, cell_class: "total", has_data: false)
  )
  columns.push(
    data_table.column(
      "period",
      "Return period (years)",
      numeric: true,
      cell_class: "loss-cell",
      has_data: false,
    )
  )
  columns.push(data_table.actions_column("Change the event"))
  columns
}

// An event with a blank has no total, since adding up the rest would treat the blank as zero.
view EventTotal(event: Event, is_worst: Bool) {
  if event.known_losses() is some(losses) {
    if is_worst {
      <span class="counts" role="img" aria-label="Counts" data-tip="One of the worst events"></span>
    }
    <strong>{losses.sum(loss => loss).with_commas()}</strong>
  } else {
    <span class="warning">
      {event.losses.count(loss => loss is none).with_noun("blank", "blanks")}
    </span>
  }
}

action paste(cover_id: Text, sheet: Worksheet, corner: Cell, pasted: Entry) {
  overlap if running

  edits = read_block(sheet, corner, pasted) catch unreadable {
    toasts.show(unreadable.message, kind: :error, duration: 8s)
    return
  }

  await save_and_wait(cover_id, edits)
  if await toasts.show_with_button("Pasted {edits.size().with_noun("cell", "cells")}.", "Undo") {
    await save_and_wait(cover_id, edits.undoing())
  }
}

fn save_and_wait(cover_id: Text, edits: Edits) {
  match edits {
    :losses(losses) => await Server.events.set_losses(cover_id, losses)
    :periods(periods) => await Server.events.set_periods(cover_id, periods)
  }
}
