// Sets up, changes, publishes and reads a cover in a scene, by the calls that the page would make.
import calls { Edit, ExportCall, Seen }
import server/scenarios { TestClient }
import ../../share/worksheet {
  EventDetails, Limit, Loss, Money, Name, Note, Period, Price, Retention, Terms, Worksheet,
  WorstCount,
}
import ../branches { BranchDetails, BranchRecord }
import ../charges
import ../covers { Cover, Plan }
import ../events { LossEdit, PeriodEdit }
import ../publishing { Proposal, PublishedReport, Standing }
import ../sample
import ../statement { Statement }
import ./users { invited, signed_in }

// A cover that a scene has set up, and the chief modeler who did that.
pub data TestCover { chief: TestClient, id: Text, branch_ids: List<Text>, event_ids: List<Text> }

// Each row is an event's name, and its losses for North, South and West. The price is $1,000, and
// the worst two events count.
pub fn cover_with(rows: [(Str, List<Loss?>)]) -> TestCover {
  chief = signed_in("admin")
  branch_ids = ["North", "South", "West"].map(name => add_branch(chief, name))
  id = chief.send(Server.covers.add(plan_for(branch_ids)))
  var event_ids = List<Text>(), edits = List<LossEdit>()
  for (name, losses) in rows {
    event_id = chief.send(Server.events.add(id, EventDetails { name }))
    for column, typed in losses {
      edits.push(LossEdit { event_id, branch_id: branch_ids[column], seen: none, typed })
    }

    event_ids.push(event_id)
  }

  chief.send(Server.events.set_losses(id, edits))
  TestCover { chief, id, branch_ids, event_ids }
}

// It has the branches that now share the cover, and the events that it now has.
pub fn reopened(chief: TestClient, id: Text) -> TestCover {
  sheet = copy chief.send(Server.covers.open(id)).sheet
  TestCover {
    chief,
    id,
    branch_ids: sheet.branches.map(branch => branch.id),
    event_ids: sheet.events.map(event => event.id),
  }
}

// Starts the next cover from this one.
pub fn TestCover.follow(self, plan: Plan) -> TestCover {
  reopened(@chief, @chief.send(Server.covers.follow(@id, plan)))
}

// ## Its figures

pub fn TestCover.sheet(self) -> Worksheet { copy @chief.send(Server.covers.open(@id)).sheet }

pub fn TestCover.losses(self, row: Int) -> List<Loss?> { copy @sheet().events[row].losses }

pub fn TestCover.cell(self, row: Int, column: Int, seen: Loss?, typed: Loss?) -> LossEdit {
  LossEdit { event_id: @event_ids[row], branch_id: @branch_ids[column], seen, typed }
}

pub fn TestCover.set_loss(self, row: Int, column: Int, typed: Loss?) {
  @chief.send(Server.events.set_losses(@id, [@cell(row, column, @losses(row)[column], typed)]))
}

pub fn TestCover.periods(self) -> List<Period?> { @sheet().events.map(event => event.period) }

pub fn TestCover.period_cell(self, row: Int, seen: Period?, typed: Period?) -> PeriodEdit {
  PeriodEdit { event_id: @event_ids[row], seen, typed }
}

pub fn TestCover.set_period(self, row: Int, typed: Period?) {
  @chief.send(Server.events.set_periods(@id, [@period_cell(row, @periods()[row], typed)]))
}

// ## Its terms

pub fn plan_for(
  branch_ids: [Text],
  price: Price = 1000,
  worst_count: WorstCount = 2,
  name: Name = "2027 cover",
) -> Plan {
  Plan { terms: Terms { name, currency: :usd, price, worst_count }, branch_ids }
}

pub fn change_plan(chief: TestClient, id: Str, plan: Plan) {
  seen = chief.send(Server.covers.open(id)).plan
  _ = chief.send(Server.covers.update(id, Edit.of(seen, plan)))
}

pub fn TestCover.change_terms(self, change: fn(edit Terms)) {
  var plan = copy @chief.send(Server.covers.open(@id)).plan
  change(edit plan.terms)
  change_plan(@chief, @id, plan)
}

pub fn set_policy(
  cover: TestCover,
  retention: Retention = 0,
  limit: Limit? = none,
  weighs: Bool = false,
) {
  cover.change_terms(terms => {
    terms = Terms { ..terms, retention, limit, weighs_by_likelihood: weighs }
  })
}

// ## Its branches and their heads

pub fn add_branch(chief: TestClient, name: Str, head_ids: [Text] = []) -> Text {
  chief.send(Server.branches.add(BranchDetails { name, head_ids }))
}

pub fn delete_branch(chief: TestClient, id: Str) {
  listed = chief.send(Server.branches.list()).filter(entry => entry.branch.id == id)
  chief.send(Server.branches.delete(Seen.of(copy listed[0].branch)))
}

pub fn set_heads(cover: TestCover, column: Int, head_ids: [Text]) {
  branch = copy cover.chief.send(Server.branches.list())[column].branch
  change = Edit.of(branch.details, BranchDetails { ..branch.details, head_ids })
  _ = cover.chief.send(Server.branches.update(branch.id, change))
}

pub fn head_of(cover: TestCover, column: Int) -> TestClient {
  (head, head_id) = invited("hana")
  set_heads(cover, column, [head_id])
  head
}

// ## Its versions

// The call that publishes the cover as it is now.
pub fn publishing(cover: TestCover, note: Note = "") -> ExportCall<Int> {
  Cover { sheet, left_out, origin, .. } = cover.chief.send(Server.covers.open(cover.id))
  proposal = Proposal { sheet, left_out, earlier: origin.earlier_cover() }
  Server.publishing.publish(cover.id, Seen.of(proposal), note)
}

pub fn publish_now(cover: TestCover, note: Note = "") {
  _ = cover.chief.send(publishing(cover, note))
}

pub fn published(cover: TestCover, version: Int) -> PublishedReport {
  cover.chief.send(Server.publishing.open(cover.id, version))
}

pub fn charges_in(cover: TestCover, version: Int) -> List<Money> {
  published(cover, version).report.charges.map(line => line.charge)
}

pub fn standing_of(cover: TestCover) -> Standing {
  cover.chief.send(Server.covers.open(cover.id)).standing
}

pub fn read_as(reader: TestClient, cover: TestCover, version: Int, column: Int) -> Statement {
  copy reader.send(Server.charges.open(cover.id, version, cover.branch_ids[column])).statement
}

// `two_worlds` makes every other call by itself, but can't find the arguments for these.
pub fn pry(head: TestClient, cover: TestCover) {
  for version in 0..=2 {
    for id in cover.branch_ids {
      _ = head.post_call(Server.charges.open(cover.id, version, id))
    }
  }

  south = BranchRecord { id: cover.branch_ids[1], details: BranchDetails { name: "South" } }
  renaming = Edit.of(EventDetails { name: "Alder" }, EventDetails { name: "Birch" })
  _ = head.post_call(Server.branches.delete(Seen.of(south)))
  _ = head.post_call(Server.events.update(cover.id, cover.event_ids[0], renaming))
  _ = head.post_call(Server.sample.load())
}
