// A cover's imagined earthquakes, and each branch's loss in them.
import calls { Edit, Seen }
import unicode
import server/backend { Tx, User }
import ../share/worksheet { Event, EventDetails, Loss, Worksheet, max_events }
import ./access
import ./history
import ./state { SavedEvent, State, sealed }

// A new event's losses are all blank.
export mutation add(
  user: User,
  edit db: State,
  edit tx: Tx,
  cover_id: Text,
  details: EventDetails,
) -> Text {
  sheet = access.worksheet(db, user, cover_id)
  if sheet.events.size >= max_events { fail calls.invalid("A cover can have {max_events} events.") }
  id = tx.new_id()
  check_name_is_free(sheet, id, details.name)
  db.events.insert((cover_id, id), sealed(SavedEvent { details }))
  id
}

export mutation update(
  user: User,
  edit db: State,
  cover_id: Text,
  id: Text,
  change: Edit<EventDetails>,
) -> EventDetails {
  saved = access.event(db, user, cover_id, id)
  details = change.over(saved.details)
  check_name_is_free(access.worksheet(db, user, cover_id), id, details.name)
  db.events.put((cover_id, id), sealed(SavedEvent { ..saved, details }))
  details
}

// `seen` has the event's losses, so nobody removes one that was typed since they looked.
export mutation remove(user: User, edit db: State, edit tx: Tx, cover_id: Text, seen: Seen<Event>) {
  id = seen.value.id
  sheet = access.worksheet(db, user, cover_id)
  event = sheet.events.first_where(it => it.id == id) else return
  seen.check_unchanged(event)
  db.events.remove((cover_id, id))
  for column, branch in sheet.branches {
    history.record(
      edit db,
      edit tx,
      cover_id,
      event.details.name,
      branch.name,
      event.losses[column],
      none,
    )
  }
}

// An event that's listed twice would be counted twice.
fn check_name_is_free(sheet: Worksheet, id: Str, name: Str) {
  name_key = unicode.name_key(name)
  if sheet.events.any(
    other => other.id != id and unicode.name_key(other.details.name) == name_key
  ) {
    fail calls.invalid("This cover already has an event of that name.", field: "name")
  }
}

// One cell, with what the modeler saw there and what they typed. A blank is none.
pub data LossEdit { event_id: Text, branch_id: Text, seen: Loss?, typed: Loss? }

// A pasted block is saved whole or not at all.
export mutation set_losses(
  user: User,
  edit db: State,
  edit tx: Tx,
  cover_id: Text,
  edits: List<LossEdit>,
) {
  sheet = access.worksheet(db, user, cover_id)
  for cell in edits {
    branch = sheet.branches.first_where(it => it.id == cell.branch_id)
      else fail calls.invalid("That branch no longer shares this cover.")

    var event = access.event(db, user, cover_id, cell.event_id)
    before = event.losses.get(cell.branch_id)
    if not event.set_loss(cell.branch_id, cell.seen, cell.typed) {
      fail calls.invalid(
        "Someone else has just changed the loss for {branch.name} in {event.details.name}, so your change wasn't saved."
      )
    }

    history.record(edit db, edit tx, cover_id, event.details.name, branch.name, before, cell.typed)
    db.events.put((cover_id, cell.event_id), sealed(event))
  }
}
