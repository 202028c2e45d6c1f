// Takes the server through generated steps, and compares it after each with a plain model that's
// written from NOTES.md. This covers what joins the proved functions, such as that a head's list
// leaves nothing out.
import calls { Seen }
import server/scenarios { TestClient, kill, start }
import ../share/worksheet { EventDetails, Limit, Loss, Note, Period, Retention, WorstCount }
import ./charges
import ./covers
import ./events
import ./helpers/test_cover {
  TestCover, change_plan, cover_with, delete_branch, head_of, plan_for, publish_now,
}
import ./history
import ./main { play }
import ./publishing { Standing }

with scenarios

// Numbers this small give many ties, and steps that meet.
type Small = Int where 0 <= it <= 2

type Step =
  | type_loss(row: Small, column: Small, loss: Small)
  | clear_loss(row: Small, column: Small)
  | add_event(is_filled_in: Bool)
  | remove_event(row: Small)
  | set_cutoff(Small)
  | set_policy(retention: Small, limit: Small, weighs: Bool)
  | type_period(row: Small, period: Small)
  | clear_period(row: Small)
  | toggle_branch(column: Small)
  | delete_branch(column: Small)
  | publish
  | publish_with_no_note
  | crash

type Steps = List<Step> where it.size <= 12

// A row has a loss for all three branches, whether or not they share the cover.
data Row { name: Text, losses: List<Loss?>, period: Period? = none }
data Policy { retention: Retention = 0, limit: Limit? = none, weighs: Bool = false }
data Figures { cutoff: WorstCount, columns: List<Int>, rows: List<Row>, policy: Policy = Policy {} }

fn Figures.shown(self) -> Figures {
  rows = @rows.map(row => Row {
    name: row.name,
    losses: @columns.map(column => row.losses[column]),
    period: if @policy.weighs { row.period } else { none },
  })

  Figures { ..self, rows }
}

fn Row.loss(self, column: Int) -> Int { @losses[column] else panic("it has no blank") }

fn Row.total(self) -> Int { @losses.sum(loss => loss else panic("it has no blank")) }

fn Figures.payout(self, row: Row) -> Int {
  (row.total() - @policy.retention).clamp(0, @policy.limit.map(it => Int(it)) else Int.max_value())
}

// Totals go up to 6 and periods up to 3, so every part is a whole number of 360ths.
fn Figures.part_from(self, row: Row, column: Int) -> Int {
  if @payout(row) == 0 { return 0 }
  credit = 360 * @payout(row) * row.loss(column) / row.total()
  if @policy.weighs { credit / (row.period else panic("it has no blank")) } else { credit }
}

// Returns each column's share of $1,000 in cents, or none if there are no charges.
fn Figures.cents(self) -> List<Int>? {
  if @rows.size < @cutoff or @rows.any(row => row.losses.has(none)) { return none }
  if @policy.weighs and @rows.any(row => row.period is none) { return none }
  worst = @rows.filter(row => @rows.count(other => other.total() > row.total()) < @cutoff)
  parts = List.filled_by(@columns.size, i => worst.sum(row => @part_from(row, i)))
  whole = parts.sum()
  if whole == 0 { return none }

  scaled = parts.map(part => 100_000 * part)
  var cents = scaled.map(share => share / whole)
  most_lost_first = List.filled_by(scaled.size, i => i).sorted_by(i => -(scaled[i] % whole))
  for i in most_lost_first[..100_000 - cents.sum()] { cents[i] += 1 }
  cents
}

data Model {
  working: Figures,
  versions: List<Figures> = [],
  events_added: Int = 0,
  deleted: List<Int> = [],
}

fn take_step(edit model: Model, edit cover: TestCover, step: Step) {
  edit working = model.working
  match step {
    :type_loss(row, column, loss) => set_loss(edit working, cover, row, column, loss)
    :clear_loss(row, column) => set_loss(edit working, cover, row, column, none)
    :type_period(row, period) => set_period(edit working, cover, row, period + 1)
    :clear_period(row) => set_period(edit working, cover, row, none)
    :add_event(is_filled_in) => {
      model.events_added += 1
      name = "Event {model.events_added}"
      cover.event_ids.push(cover.chief.send(Server.events.add(cover.id, EventDetails { name })))
      working.rows.push(Row { name, losses: [none, none, none] })
      if is_filled_in {
        set_period(edit working, cover, working.rows.size - 1, 2)
        for column in 0..3 {
          set_loss(edit working, cover, working.rows.size - 1, column, 1)
        }
      }
    }
    :remove_event(row) => if row < working.rows.size {
      cover.chief.send(Server.events.remove(cover.id, Seen.of(copy cover.sheet().events[row])))
      cover.event_ids.remove(row)
      working.rows.remove(row)
    }
    :set_cutoff(cutoff) => {
      working.cutoff = cutoff + 1
      save_plan(working, cover)
    }
    :set_policy(retention, limit, weighs) => {
      working.policy = Policy { retention, limit: Limit.of(limit), weighs }
      save_plan(working, cover)
    }
    :toggle_branch(column) => if working.columns != [column] and not model.deleted.has(column) {
      working.columns = [0, 1, 2].filter(it => working.columns.has(it) != (it == column))
      save_plan(working, cover)
    }
    :delete_branch(column) => if not model.deleted.has(column) {
      if working.columns.has(column) or model.versions.any(version => version.columns.has(column)) {
        expect delete_branch(cover.chief, cover.branch_ids[column]) fails e and e.kind is :invalid
      } else {
        delete_branch(cover.chief, cover.branch_ids[column])
        model.deleted.push(column)
        for edit row in working.rows { row.losses[column] = none }
      }
    }
    :publish | :publish_with_no_note => {
      shown = working.shown()
      note: Note = if step is :publish { "A note" } else { "" }
      needs_note = not model.versions.is_empty() or shown.columns.size + model.deleted.size < 3
      if shown.cents() is none or model.versions.last() == shown or (needs_note and note == "") {
        expect publish_now(cover, note) fails e and e.kind is :invalid
      } else {
        publish_now(cover, note)
        model.versions.push(shown)
      }
    }
    :crash => {
      kill()
      start([])
    }
  }
}

fn set_loss(edit working: Figures, cover: TestCover, row: Int, column: Int, typed: Loss?) {
  if row >= working.rows.size { return }
  cell = cover.cell(row, column, working.rows[row].losses[column], typed)
  if working.columns.has(column) {
    cover.chief.send(Server.events.set_losses(cover.id, [cell]))
    working.rows[row].losses[column] = typed
  } else {
    expect cover.chief.send(Server.events.set_losses(cover.id, [cell])) fails e
      and e.kind is :invalid
  }
}

fn set_period(edit working: Figures, cover: TestCover, row: Int, typed: Period?) {
  if row >= working.rows.size { return }
  cell = cover.period_cell(row, working.rows[row].period, typed)
  cover.chief.send(Server.events.set_periods(cover.id, [cell]))
  working.rows[row].period = typed
}

// The branches are given backward, since their order in a plan shouldn't matter.
fn save_plan(working: Figures, cover: TestCover) {
  branch_ids = working.columns.reversed().map(column => cover.branch_ids[column])
  var plan = plan_for(branch_ids, worst_count: working.cutoff)
  plan.terms.retention = working.policy.retention
  plan.terms.limit = working.policy.limit
  plan.terms.weighs_by_likelihood = working.policy.weighs
  change_plan(cover.chief, cover.id, plan)
}

fn check_modelers_view(model: Model, cover: TestCover) {
  (opened, shown) = (cover.chief.send(Server.covers.open(cover.id)), model.working.shown())
  expect opened.sheet.branches.map(branch => branch.id)
    == shown.columns.map(column => cover.branch_ids[column])
  expect opened.sheet.events.map(event => Row { name: event.details.name, losses: event.losses })
    == shown.rows.map(row => Row { ..row, period: none })
  expect opened.sheet.events.map(event => event.period) == model.working.rows.map(row => row.period)
  cents: List<Int>? = match opened.preview {
    :ready(report) => report.charges.map(line => line.charge.units)
    :blocked(_) => none
  }

  expect cents == shown.cents()
  standing: Standing = match model.versions.last() {
    none => :unpublished
    some(last) if last == shown => :published(model.versions.size)
    some(_) => :edited_since(model.versions.size)
  }

  expect opened.standing == standing
}

// Replaying the history gives every saved loss and return period, whether or not it's in use.
fn check_history(model: Model, cover: TestCover) {
  var losses = Map<(Text, Text), Loss?>(), periods = Map<Text, Period?>()
  for change in reverse cover.chief.send(Server.history.of_cover(cover.id)).latest {
    match change.figure {
      :loss(branch, before, after) => {
        expect before == (losses.get((change.event, branch)) else none)
        losses[(change.event, branch)] = after
      }
      :period(before, after) => {
        expect before == (periods.get(change.event) else none)
        periods[change.event] = after
      }
    }
  }

  for row in model.working.rows {
    expect (periods.swap_remove(row.name) else none) == row.period
    for column, branch in ["North", "South", "West"] {
      expect (losses.swap_remove((row.name, branch)) else none) == row.losses[column]
    }
  }

  // What's left is of events that have been removed.
  expect losses.values().all(it => it is none) and periods.values().all(it => it is none)
}

// `head` heads the branch in column 1.
fn check_heads_view(model: Model, cover: TestCover, head: TestClient) {
  var last_charge = List<(Int, Int, Bool)>()
  for index, figures in model.versions {
    (version, call) = (index + 1, Server.charges.open(cover.id, index + 1, cover.branch_ids[1]))
    place = figures.columns.find(1) else {
      expect head.send(call) fails e and e.kind is :not_found
      continue
    }

    cents = (figures.cents() else panic("it was published"))[place]
    statement = copy head.send(call).statement
    expect statement.charge.units == cents
    expect statement.events.map(line => ("{line.details.name}", Int(line.branch_loss))).sorted()
      == figures.rows
        .map(row => (row.name, Int(row.losses[place] else panic("it has no blank"))))
        .sorted()
    for line in statement.events {
      expect figures.rows.any(row => {
        row.name == line.details.name
          and row.period == line.period
          and figures.payout(row) == line.payout
      })
    }

    last_charge = [(version, cents, version == model.versions.size)]
  }

  expect head.send(Server.charges.mine())
      .map(charge => (charge.stamp.version, charge.amount.units, charge.is_current))
    == last_charge
}

fn compare(steps: [Step]) {
  play(() => {
    var cover = cover_with([("Alder", [2, 1, 0]), ("Birch", [0, 2, 1]), ("Cedar", [1, 0, 1])])
    rows: List<Row> = [
      Row { name: "Alder", losses: [2, 1, 0], period: 3 },
      Row { name: "Birch", losses: [0, 2, 1], period: 2 },
      Row { name: "Cedar", losses: [1, 0, 1], period: 1 },
    ]

    for line, row in rows { cover.set_period(line, row.period) }
    var model = Model { working: Figures { cutoff: 2, columns: [0, 1, 2], rows } }
    head = head_of(cover, 1)
    for step in steps {
      take_step(edit model, edit cover, step)
      check_modelers_view(model, cover)
      check_history(model, cover)
      check_heads_view(model, cover, head)
    }
  })
}

test "the server agrees with a plain model" (first: Steps, then: Steps) {
  set_time_limit(5m)
  compare(first + [Step.publish] + then + [Step.publish])
}

test "it agrees under each combination of the terms, as periods are changed and cleared" {
  set_time_limit(2m)
  compare([
    :publish,
    :set_policy(each(0, 2), each(0, 2), each(false, true)),
    :type_loss(0, 2, 2),
    :set_cutoff(2),
    :publish,
    :type_period(0, 0),
    :publish,
    :clear_period(2),
    :publish,
    :crash,
    :remove_event(2),
    :add_event(true),
    :toggle_branch(0),
    :publish,
    :toggle_branch(2),
    :publish,
  ])
}

test "it agrees when a branch leaves a published cover, and comes back to a blank" {
  compare([
    :publish, :publish, :toggle_branch(1), :type_loss(0, 1, 2), :add_event(true), :publish, :crash,
    :toggle_branch(1), :publish, :remove_event(0), :type_loss(2, 1, 0), :set_cutoff(0), :publish,
  ])
}

test "it agrees on when a first version needs a note" {
  column = each(0, 1, 2)
  compare([
    :toggle_branch(column),
    :publish_with_no_note,
    :toggle_branch(column),
    :publish_with_no_note,
  ])
}

test "it agrees when any branch is taken out and deleted, whatever is done in between" {
  column = each(0, 1, 2)
  between: Step = each(:remove_event(0), :add_event(true), :toggle_branch(0), :publish, :crash)
  compare([
    :clear_loss(1, column),
    :toggle_branch(column),
    between,
    :delete_branch(column),
    :remove_event(0),
    :publish_with_no_note,
  ])
}
