// A cover is one policy whose price is shared. The chief modeler sets its terms and its branches.
import calls { Edit, Seen }
import server/backend { Tx, User }
import server/private_rows
import ../share/comparing { Origin }
import ../share/worksheet { Branch, Terms, Worksheet, max_branches }
import ./access
import ./branches
import ./events { has_same_losses, has_same_periods }
import ./names { must_be_free }
import ./publishing { Baseline, Stamp, Standing, are_left_out }
import ./report { Preview }
import ./state { SavedCover, SavedEvent, State, sealed }

pub data Plan { terms: Terms, branch_ids: List<Text> }

fn Plan.new(saved: SavedCover) -> Plan { Plan { terms: saved.terms, branch_ids: saved.branch_ids } }

pub data ListedCover {
  key id: Text,
  terms: Terms,
  branch_count: Int,
  event_count: Int,
  blank_count: Int,
  standing: Standing,
}

// Gives the newest first.
export query list(user: User, db: State) -> List<ListedCover> {
  access.cover_ids(db, user).reversed().map(id => {
    sheet = access.worksheet(db, user, id)
    ListedCover {
      id,
      terms: sheet.terms,
      branch_count: sheet.branches.size,
      event_count: sheet.events.size,
      blank_count: sheet.blank_count(),
      standing: publishing.standing(db, user, id, sheet),
    }
  })
}

pub data Cover {
  key id: Text,
  plan: Plan,
  sheet: Worksheet,
  left_out: List<Branch>,
  origin: Origin,
  preview: Preview,
  standing: Standing,
  versions: List<Stamp>,
  baseline: Baseline?,
}

export query open(user: User, db: State, id: Text) -> Cover {
  // The charges that the chief modeler is sent are those of the sheet that they'd publish.
  claim if succeeds {
    db.has_worksheet(private_rows.read_as(state.modelers), id, result.sheet)
  }

  claim if succeeds { result.preview == report.preview(result.sheet) }
  claim if succeeds { are_left_out(db, result.sheet, result.left_out) }
  claim if succeeds {
    result.origin.earlier_cover() == db.earlier_cover(private_rows.read_as(state.modelers), id)
  }

  claim if succeeds {
    (result.origin is :from_scratch)
      == (db.earlier_id(private_rows.read_as(state.modelers), id) is none)
  }

  (sheet, saved) = (access.worksheet(db, user, id), access.cover(db, user, id))
  Cover {
    id,
    plan: Plan(saved),
    sheet,
    left_out: publishing.left_out_of(db, sheet),
    origin: match db.earlier_cover(access.modelers_reader(user), id) {
      some(earlier) => :from_published(earlier)
      none if saved.earlier_id is not none => :from_unpublished
      none => :from_scratch
    },
    preview: report.preview(sheet),
    standing: publishing.standing(db, user, id, sheet),
    versions: publishing.stamps(db, user, id),
    baseline: publishing.baseline(db, user, id, db.latest_version(id), sheet.terms.currency),
  }
}

export mutation add(user: User, edit db: State, edit tx: Tx, plan: Plan) -> Text {
  claim if succeeds {
    db.earlier_id(private_rows.read_as(state.modelers), result) is none
  }

  access.permit(user, :set_up)
  id = tx.new_id()
  save(edit db, user, id, plan, none)
  id
}

// Starts a cover that has another's events and return periods, as for the next year. Its losses are
// all blank, so that an old estimate can't be published by mistake.
export mutation follow(
  user: User,
  edit db: State,
  edit tx: Tx,
  earlier_id: Text,
  plan: Plan,
) -> Text {
  spec reader = private_rows.read_as(state.modelers)
  claim has_same_losses(old db, db)
  claim if succeeds { db.earlier_id(reader, result) == earlier_id }

  access.permit(user, :set_up)
  earlier = access.worksheet(db, user, earlier_id)
  id = tx.new_id()
  save(edit db, user, id, plan, earlier_id)
  for event in earlier.events {
    invariant has_same_losses(old db, db)

    copied = SavedEvent { details: event.details, period: event.period }
    db.events.insert((id, tx.new_id()), sealed(copied))
  }

  id
}

export mutation update(user: User, edit db: State, id: Text, change: Edit<Plan>) -> Plan {
  spec reader = private_rows.read_as(state.modelers)
  claim has_same_losses(old db, db) and has_same_periods(old db, db)
  claim every cover_id: Text {
    db.earlier_id(reader, cover_id) == (old db).earlier_id(reader, cover_id)
  }

  access.permit(user, :set_up)
  saved = access.cover(db, user, id)
  plan = change.over(Plan(saved))
  save(edit db, user, id, plan, saved.earlier_id)
  plan
}

export mutation delete(user: User, edit db: State, id: Text, seen: Seen<Worksheet>) {
  access.permit(user, :set_up)
  if db.latest_version(id) > 0 {
    fail calls.invalid("This cover has been published, so it can't be deleted.")
  }

  seen.check_unchanged(access.worksheet(db, user, id))
  for key in db.events.all().under(id).keys() { db.events.remove(key) }
  for key in db.changes.all().under(id).keys() { db.changes.remove(key) }
  db.covers.remove(id)
}

fn save(edit db: State, user: User, id: Str, plan: Plan, earlier_id: Text?) {
  Plan { terms, branch_ids } = plan
  saved = if db.covers.has(id) { some(access.cover(db, user, id)) } else { none }
  if must_be_free(terms.name, saved?.terms.name)
      and db.is_name_taken(access.modelers_reader(user), id, terms.name) {
    fail calls.invalid(
      "Another cover has that name, now or in its latest published version.",
      field: "terms.name",
    )
  }

  if not (1 <= branch_ids.size <= max_branches) {
    fail calls.invalid("Choose from 1 to {max_branches} branches to share the price.")
  }

  for branch_id in branch_ids { _ = branches.find(db, branch_id) }
  db.covers.put(id, sealed(SavedCover { terms, branch_ids, earlier_id }))
}
