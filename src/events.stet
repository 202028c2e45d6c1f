// A cover's imagined earthquakes, their return periods, and each branch's loss in them.
import calls { Edit, Seen }
import server/backend { Tx, User }
import server/private_rows { Reader }
import ../share/worksheet { Event, EventDetails, Loss, Period, Worksheet, max_events }
import ./access
import ./history { FigureChange }
import ./names { is_same_name, must_be_free }
import ./roles { Role }
import ./state { SavedEvent, State, opened, sealed }

// A new event's losses and return period are all blank.
export mutation add(
  user: User,
  edit db: State,
  edit tx: Tx,
  cover_id: Text,
  details: EventDetails,
) -> Text {
  claim has_same_losses(old db, db) and has_same_periods(old db, db)

  sheet = access.worksheet(db, user, cover_id)
  if sheet.events.size >= max_events { fail calls.invalid("A cover can have {max_events} events.") }
  id = tx.new_id()
  check_name_is_free(sheet, id, details.name)
  db.events.insert((cover_id, id), sealed(SavedEvent { details }))
  id
}

export mutation update(
  user: User,
  edit db: State,
  cover_id: Text,
  id: Text,
  change: Edit<EventDetails>,
) -> EventDetails {
  claim has_same_losses(old db, db) and has_same_periods(old db, db)

  saved = access.event(db, user, cover_id, id)
  details = change.over(saved.details)
  if must_be_free(details.name, saved.details.name) {
    check_name_is_free(access.worksheet(db, user, cover_id), id, details.name)
  }

  db.events.put((cover_id, id), sealed(SavedEvent { ..saved, details }))
  details
}

// `seen` has the event's losses and period, so nobody removes one that was typed since they looked.
export mutation remove(user: User, edit db: State, edit tx: Tx, cover_id: Text, seen: Seen<Event>) {
  spec reader = private_rows.read_as(state.modelers)
  claim db.events.differs_only_at(old db.events, (cover_id, seen.value.id))
  claim if succeeds { db.events.row((cover_id, seen.value.id)) is none }
  claim if not identical(db.events, old db.events) {
    (old db).worksheet(reader, cover_id) is some(shown) and shown.events.has(seen.value)
  }

  id = seen.value.id
  sheet = access.worksheet(db, user, cover_id)
  event = sheet.events.first_where(it => it.id == id) else return
  seen.check_unchanged(event)
  saved = access.event(db, user, cover_id, id)
  db.events.remove((cover_id, id))

  // A branch that's been taken out of the cover has no column, and loses its loss too.
  for (branch_id, branch) in db.branches.all().to_list() {
    loss = saved.losses.get(branch_id)
    history.record(edit db, edit tx, cover_id, saved.details.name, :loss(branch.name, loss, none))
  }

  history.record(edit db, edit tx, cover_id, saved.details.name, :period(saved.period, none))
}

// An event that's listed twice would be counted twice.
fn check_name_is_free(sheet: Worksheet, id: Str, name: Str) {
  if sheet.events.any(other => other.id != id and is_same_name(other.details.name, name)) {
    fail calls.invalid("This cover already has an event of that name.", field: "name")
  }
}

// One cell, with what the modeler saw there and what they typed. A blank is none.
pub data LossEdit { event_id: Text, branch_id: Text, seen: Loss?, typed: Loss? }

// A pasted block is saved whole or not at all.
export mutation set_losses(
  user: User,
  edit db: State,
  edit tx: Tx,
  cover_id: Text,
  edits: List<LossEdit>,
) {
  spec reader = private_rows.read_as(state.modelers)

  claim overwrites_only_the_seen(old db, db, reader, cover_id, edits)
  claim if succeeds { are_saved(db, reader, cover_id, edits) }
  claim has_same_periods(old db, db)

  // A modeler isn't refused if they've seen what's in each cell.
  claim if user.role >= Role.modeler.rank()
      and (old db).worksheet(reader, cover_id) is some(shown) {
    if are_current(old db, reader, cover_id, shown, edits) { succeeds }
  }

  sheet = access.worksheet(db, user, cover_id)
  for done, cell in edits {
    invariant overwrites_only_the_seen(old db, db, reader, cover_id, edits[..done])
    invariant are_saved(db, reader, cover_id, edits[..done])
    invariant every id: Text {
      (opened(reader, db.events.row((cover_id, id))) is none)
        == (opened(reader, (old db).events.row((cover_id, id))) is none)
    }

    branch = sheet.branches.first_where(it => it.id == cell.branch_id)
      else fail calls.invalid("That branch no longer shares this cover.")

    var event = access.event(db, user, cover_id, cell.event_id)
    before = event.losses.get(cell.branch_id)
    if not event.set_loss(cell.branch_id, cell.seen, cell.typed) {
      fail calls.invalid(
        "Someone else has just changed the loss for {branch.name} in {event.details.name}, so your change wasn't saved."
      )
    }

    change = FigureChange.loss(branch.name, before, cell.typed)
    history.record(edit db, edit tx, cover_id, event.details.name, change)
    db.events.put((cover_id, cell.event_id), sealed(event))
  }
}

// One event's return period, as the modeler saw it and as they typed it. A blank is none.
pub data PeriodEdit { event_id: Text, seen: Period?, typed: Period? }

// A pasted column is saved whole or not at all.
export mutation set_periods(
  user: User,
  edit db: State,
  edit tx: Tx,
  cover_id: Text,
  edits: List<PeriodEdit>,
) {
  spec reader = private_rows.read_as(state.modelers)

  claim overwrites_only_seen_periods(old db, db, reader, cover_id, edits)
  claim if succeeds { are_periods_saved(db, reader, cover_id, edits) }
  claim has_same_losses(old db, db)

  _ = access.cover(db, user, cover_id)
  for done, cell in edits {
    invariant overwrites_only_seen_periods(old db, db, reader, cover_id, edits[..done])
    invariant are_periods_saved(db, reader, cover_id, edits[..done])
    invariant has_same_losses(old db, db)

    event = access.event(db, user, cover_id, cell.event_id)
    if event.period != cell.seen and event.period != cell.typed {
      fail calls.invalid(
        "Someone else has just changed the return period of {event.details.name}, so your change wasn't saved."
      )
    }

    change = FigureChange.period(event.period, cell.typed)
    history.record(edit db, edit tx, cover_id, event.details.name, change)
    db.events.put((cover_id, cell.event_id), sealed(SavedEvent { ..event, period: cell.typed }))
  }
}

// ## What the claims mean

// No loss has changed in any cover, and each that was blank, or wasn't there, is blank.
pub spec fn has_same_losses(before: State, after: State) -> Bool {
  reader = private_rows.read_as(state.modelers)
  every cover_id: Text, event_id: Text, branch_id: Text {
    after.loss(reader, cover_id, event_id, branch_id)
      == before.loss(reader, cover_id, event_id, branch_id)
  }
}

// A loss only changes, in this cover or in any other, if an edit of that cell had seen it.
spec fn overwrites_only_the_seen(
  before: State,
  after: State,
  reader: Reader,
  edited_id: Str,
  edits: [LossEdit],
) -> Bool {
  every cover_id: Text, event_id: Text, branch_id: Text {
    was = before.loss(reader, cover_id, event_id, branch_id)
    if after.loss(reader, cover_id, event_id, branch_id) != was {
      cover_id == edited_id
        and (any cell in edits {
          cell.event_id == event_id and cell.branch_id == branch_id and cell.seen == was
        })
    }
  }
}

spec fn is_same_cell(a: LossEdit, b: LossEdit) -> Bool {
  a.event_id == b.event_id and a.branch_id == b.branch_id
}

// Each cell has what was last typed for it.
spec fn are_saved(db: State, reader: Reader, cover_id: Str, edits: [LossEdit]) -> Bool {
  every i, cell in edits {
    db.loss(reader, cover_id, cell.event_id, cell.branch_id) == cell.typed
      or (any later in i + 1..edits.size { is_same_cell(edits[later], cell) })
  }
}

// Each edit is of a different cell of the sheet, and has seen what's saved there.
spec fn are_current(
  db: State,
  reader: Reader,
  cover_id: Str,
  sheet: Worksheet,
  edits: [LossEdit],
) -> Bool {
  every i, cell in edits {
    sheet.branches.any(branch => branch.id == cell.branch_id)
      and sheet.events.any(event => event.id == cell.event_id)
      and cell.seen == db.loss(reader, cover_id, cell.event_id, cell.branch_id)
      and (every earlier in edits[..i] { not is_same_cell(earlier, cell) })
  }
}

// No return period has changed in any cover, and each that was blank, or wasn't there, is blank.
pub spec fn has_same_periods(before: State, after: State) -> Bool {
  reader = private_rows.read_as(state.modelers)
  every cover_id: Text, event_id: Text {
    after.period(reader, cover_id, event_id) == before.period(reader, cover_id, event_id)
  }
}

// A return period only changes, in this cover or in any other, if an edit of it had seen it.
spec fn overwrites_only_seen_periods(
  before: State,
  after: State,
  reader: Reader,
  edited_id: Str,
  edits: [PeriodEdit],
) -> Bool {
  every cover_id: Text, event_id: Text {
    was = before.period(reader, cover_id, event_id)
    if after.period(reader, cover_id, event_id) != was {
      cover_id == edited_id
        and (any cell in edits { cell.event_id == event_id and cell.seen == was })
    }
  }
}

// Each event has the return period that was last typed for it.
spec fn are_periods_saved(db: State, reader: Reader, cover_id: Str, edits: [PeriodEdit]) -> Bool {
  every i, cell in edits {
    db.period(reader, cover_id, cell.event_id) == cell.typed
      or (any later in i + 1..edits.size { edits[later].event_id == cell.event_id })
  }
}
