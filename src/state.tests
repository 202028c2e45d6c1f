// These tests break each rule in `State.rules` on purpose. The mutations never do, so nothing else
// would notice if a rule were weakened or removed.

import ../share/worksheet { Money, Price }
import ./allocation { KnownEvent, allocate }

const terms = Terms { name: "Cover", currency: :usd, price: 100, worst_count: 1 }

fn sample_state() -> State {
  var sample = State {}
  sample.branches.insert("north", SavedBranch { name: "North" })
  sample.branches.insert("spare", SavedBranch { name: "Spare" })
  sample.covers.insert("2027", sealed(SavedCover { terms, branch_ids: ["north"] }))
  sample.events.insert(("2027", "big"), big_one(500))
  sample.publications.insert(("2027", 1), publication_of(500))
  sample
}

// The sample cover as it would be published if it had this loss.
fn publication_of(loss: Loss, note: Note = "Spare has no buildings.") -> Private<Publication> {
  allocation = Allocation {
    terms,
    branches: [Branch { id: "north", name: "North" }],
    events: [KnownEvent { details: EventDetails { name: "The big one" }, losses: [loss] }],
    threshold: loss,
    charges: [100],
  }

  sealed(Publication { allocation, note, publisher: "Ann", at: Moment.epoch() })
}

fn big_one(loss: Loss) -> Private<SavedEvent> {
  var event = SavedEvent { details: EventDetails { name: "The big one" } }
  event.losses["north"] = loss
  sealed(event)
}

// Returns whether the rules let Ann make this edit, if she has this role.
fn is_allowed(role: Role, make_edit: fn(edit State)) -> Bool {
  broken_rule(sample_state(), change_by(role), make_edit) is none
}

fn change_by(role: Role) -> saved_state.Tx {
  saved_state.fake_tx("ann", Moment.epoch(), role.rank())
}

fn broken_rule(before: State, take change: saved_state.Tx, make_edit: fn(edit State)) -> Text? {
  var after = copy before, tx = change
  make_edit(edit after)
  saved_state.run_rules(before, after, edit tx)
  tx.broken_rule.map(rule => "{rule.text()}")
}

// The rule that a chief modeler would break by saving this as the sample cover's second version.
fn broken_by_publishing(before: State, version: Private<Publication>) -> Text? {
  broken_rule(before, change_by(:chief), db => db.publications.insert(("2027", 2), version))
}

test "only a chief modeler can set someone else's name" {
  expect is_allowed(:branch_head, db => db.names.put("ann", "Ann"))
  expect not is_allowed(:modeler, db => db.names.put("bo", "Bo"))
  expect is_allowed(:chief, db => db.names.put("bo", "Bo"))
}

test "only a chief modeler sets up branches and covers" {
  role = each(Role.branch_head, Role.modeler, Role.chief)
  headed_by_ann = SavedBranch { name: "North", head_ids: ["ann"] }
  expect is_allowed(role, db => db.branches.put("north", headed_by_ann)) == (role is :chief)
  expect is_allowed(role, db => db.branches.remove("spare")) == (role is :chief)
  cheaper = sealed(SavedCover { terms: Terms { ..terms, price: 1 }, branch_ids: ["north"] })
  expect is_allowed(role, db => db.covers.put("2027", cheaper)) == (role is :chief)
}

test "nobody becomes both a branch's head and a modeler" {
  (role, was_head, is_head) = (each(Role.all), each(true, false), each(true, false))
  var tx = change_by(:chief)
  bo = members.add_account(edit tx, "bo", members.no_password(), database)
  members.set_role(edit tx, bo.id, role.rank(), members.allowed_by_app(), database)

  var before = sample_state()
  headed_by_bo = SavedBranch { name: "North", head_ids: [bo.id] }
  if was_head { before.branches.put("north", headed_by_bo) }
  north = if is_head { headed_by_bo } else { SavedBranch { name: "North" } }
  broken = broken_rule(before, tx, db => db.branches.put("north", north))
  expect (broken is none) == (role is :branch_head or not is_head)
}

test "only modelers change events and losses" {
  role = each(Role.branch_head, Role.modeler, Role.chief)
  expect is_allowed(role, db => db.events.put(("2027", "big"), big_one(1)))
    == (role is not :branch_head)
}

test "only a chief modeler publishes" {
  role = each(Role.branch_head, Role.modeler, Role.chief)
  expect is_allowed(role, db => db.publications.put(("2027", 2), publication_of(500)))
    == (role is :chief)
}

test "what's published is never changed or removed" {
  expect not is_allowed(:chief, db => db.publications.remove(("2027", 1)))

  stored = publication_of(500)
  first = stored.read(private_rows.read_as(modelers)) else panic("it's the modelers'")
  reworded = sealed(Publication { ..first, note: "Reworded" })
  expect not is_allowed(:chief, db => db.publications.put(("2027", 1), reworded))
}

test "a cover's versions count up from 1, with no gap" {
  version = each(-1, 0, 2, 3)
  expect is_allowed(:chief, db => db.publications.put(("2027", version), publication_of(500)))
    == (version == 2)
}

test "what's published is just what the cover's figures give" {
  expect not is_allowed(:chief, db => db.publications.put(("2027", 2), publication_of(499)))
  expect not is_allowed(:chief, db => db.publications.put(("other", 1), publication_of(500)))
}

test "a version is compared with the earlier cover's latest, and with nothing else" {
  var before = sample_state()
  before.publications.put(("2026", 1), published_at_price(70))
  before.publications.put(("2026", 2), published_at_price(80))

  earlier_id: Text? = each("2026", "unpublished", none)
  before.covers.put("2027", sealed(SavedCover { terms, branch_ids: ["north"], earlier_id }))

  charge: Money? = each(70, 80, none)
  version: Int? = each(1, 2, none)
  earlier = charge.map(it => EarlierCover {
    name: "Earlier",
    currency: :usd,
    charges: [("north", it)],
    version,
  })

  stored = publication_of(500)
  plain = stored.read(private_rows.read_as(modelers)) else panic("it's the modelers'")
  expect (broken_by_publishing(before, sealed(Publication { ..plain, earlier })) is none)
    == if earlier_id == "2026" { charge == 80 and version == 2 } else { charge is none }
}

fn published_at_price(price: Price) -> Private<Publication> {
  allocation = Allocation {
    terms: Terms { ..terms, name: "Earlier", price },
    branches: [Branch { id: "north", name: "North" }],
    events: [KnownEvent { details: EventDetails { name: "The big one" }, losses: [1] }],
    threshold: 1,
    charges: [price],
  }

  sealed(Publication { allocation, note: "Why", publisher: "Ann", at: Moment.epoch() })
}

test "a version that leaves out a branch has a note" {
  note: Note = each("", " ", "Why")
  expect is_allowed(:chief, db => db.publications.put(("2027", 2), publication_of(500, note: note)))
    == (note == "Why")
}

test "a cover is only published under a name of its own" {
  (is_named_so, was_published_so) = (each(true, false), each(true, false))
  var before = sample_state()
  name: Name = if is_named_so { "COVER" } else { "Another" }
  before.covers.put("2028", sealed(SavedCover {
    terms: Terms { ..terms, name },
    branch_ids: ["north"],
  }))

  if was_published_so { before.publications.put(("2028", 1), publication_of(1)) }

  expect (broken_by_publishing(before, publication_of(500)) is not none)
    == (is_named_so or was_published_so)
}

test "a worksheet has its own cover's events, and each loss under its own branch" {
  var db = sample_state()
  for id in ["west", "south", "east"] { db.branches.insert(id, SavedBranch { name: "The {id}" }) }
  db.covers.put("2027", sealed(SavedCover { terms, branch_ids: ["west", "north", "east", "west"] }))
  var small = SavedEvent { details: EventDetails { name: "A small one" } }
  small.losses["west"] = 0
  small.losses["south"] = 9
  small.losses["east"] = 7
  db.events.insert(("2027", "small"), sealed(small))
  db.events.insert(("20271", "other"), big_one(1))

  sheet = db.worksheet(private_rows.read_as(modelers), "2027") else panic("the cover is saved")
  expect sheet.branches.map(branch => branch.name) == ["The east", "North", "The west"]
  expect sheet.events.map(event => event.id) == ["big", "small"]
  expect sheet.events[0].losses == [none, 500, none] and sheet.events[1].losses == [7, none, 0]
}

test "a blank isn't published as a zero" {
  var before = sample_state()
  before.events.insert(("2027", "small"), sealed(SavedEvent {
    details: EventDetails { name: "A small one" },
  }))

  var as_zero =
    copy before.worksheet(private_rows.read_as(modelers), "2027") else panic("it's saved")
  as_zero.events[1].losses[0] = 0
  publication = Publication {
    allocation: allocate(as_zero),
    note: "",
    publisher: "Ann",
    at: Moment.epoch(),
  }

  expect broken_by_publishing(before, sealed(publication))
    == "what's published is just what the cover's figures give"
}

test "a blank return period isn't published as any value, or as none" {
  weighing = Terms { ..terms, weighs_by_likelihood: true }
  var before = sample_state()
  before.covers.put("2027", sealed(SavedCover { terms: weighing, branch_ids: ["north"] }))

  var guessed =
    copy before.worksheet(private_rows.read_as(modelers), "2027") else panic("it's saved")
  guessed.events[0].period = 1
  var allocation = allocate(guessed)
  allocation.events[0].period = each(1, none)
  publication = Publication { allocation, note: "Why", publisher: "Ann", at: Moment.epoch() }

  expect broken_by_publishing(before, sealed(publication))
    == "what's published is just what the cover's figures give"
}

test "a branch that shares a cover or has a published charge exists" {
  expect not is_allowed(:chief, db => db.covers.put("2028", shared_by("gone")))
  expect is_allowed(:chief, db => db.covers.put("2028", shared_by("spare")))
  expect not is_allowed(:chief, db => {
    db.covers.put("2027", shared_by("spare"))
    db.branches.remove("north")
  })

  var before = sample_state()
  before.covers.put("2028", shared_by("spare"))
  expect broken_rule(before, change_by(:chief), db => db.branches.remove("spare")) is not none
}

fn shared_by(branch_id: Text) -> Private<SavedCover> {
  sealed(SavedCover { terms, branch_ids: [branch_id] })
}
