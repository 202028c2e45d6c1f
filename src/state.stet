// What the server saves, and the list of rules that every change has to follow. rules.stet has
// each rule's test, and access.stet says who may see what.
import server/members
import server/private_rows { Private, Reader }
import server/saved_state
import server/store
import ../share/comparing { EarlierCover }
import ../share/worksheet {
  Branch, Event, EventDetails, Loss, Name, Note, Period, Terms, Worksheet,
}
import ./allocation { Allocation }
import ./earlier_cover { as_earlier_cover }
import ./names { is_same_name }
import ./roles { Role }
import ./rules

// A form shows the message that follows each `where`.
pub type UserName = Text
  where not it.is_blank() and it.char_count() <= 100, "Enter a name of up to 100 characters."

pub data SavedBranch { name: Name, head_ids: List<Text> = [] }

// `earlier_id` is the cover that this one was started from, which may since have been deleted.
pub data SavedCover { terms: Terms, branch_ids: List<Text>, earlier_id: Text? = none }

// `losses` is by branch id, and has no entry for a blank.
pub data SavedEvent {
  details: EventDetails,
  losses: Map<Text, Loss> = Map(),
  period: Period? = none,
}

// Returns false if that would overwrite a loss that the modeler hasn't seen.
pub fn SavedEvent.set_loss(edit self, branch_id: Str, seen: Loss?, typed: Loss?) -> Bool {
  claim result == ((old @losses).get(branch_id) == seen or (old @losses).get(branch_id) == typed)
  claim if result { @losses.get(branch_id) == typed } else { identical(self, old self) }
  claim every other: Text {
    other == branch_id or @losses.get(other) == (old @losses).get(other)
  }

  saved = @losses.get(branch_id)
  if saved != seen and saved != typed { return false }
  match typed {
    some(loss) => @losses[branch_id] = loss
    none => _ = @losses.swap_remove(branch_id)
  }

  true
}

// One change to a loss or a return period. Use it through `FigureChange` in history.stet.
pub data SavedChange {
  author_id: Text,
  at: Moment,
  event: Text,
  branch: Text?,
  before: Loss?,
  after: Loss?,
}

// It holds copies of every figure and name, so that no later edit can reach it.
pub data Publication {
  allocation: Allocation,
  note: Note,
  publisher: Text,
  at: Moment,
  earlier: EarlierCover? = none,
}

// Every row that has figures in it is private, and has this owner. Only access.stet can open one.
pub const modelers = "modelers"

pub fn sealed<T>(take row: T) -> Private<T> { Private(modelers, row) }

pub type State {
  pub names: store.Table<Text, UserName> = store.Table(),                        // by user id
  pub branches: store.Table<Text, SavedBranch> = store.Table(),                  // by id
  pub covers: store.Table<Text, Private<SavedCover>> = store.Table(),            // by id
  pub events: store.Table<(Text, Text), Private<SavedEvent>> = store.Table(),    // by cover and id
  pub changes: store.Table<(Text, Text), Private<SavedChange>> = store.Table(),  // likewise

  // By cover and version. Each cover's versions count up from 1.
  pub publications: store.Table<(Text, Int), Private<Publication>> = store.Table(),
}

pub State is store.Tables

// Gathers a cover's saved rows. The rules call this too, so only its claims would notice a mistake.
pub fn State.worksheet(self, reader: Reader, cover_id: Str) -> Worksheet? {
  claim if result is some(sheet) { @has_worksheet(reader, cover_id, sheet) }
  claim (result is not none)
    == (opened(reader, @covers.row(cover_id)) is not none
      and @has_readable_events(reader, cover_id))

  stored = try @covers.get(cover_id)
  cover = try stored.read(reader)
  branches = @columns(cover)
  Worksheet { terms: cover.terms, branches, events: try @rows(reader, cover_id, branches) }
}

fn State.columns(self, cover: SavedCover) -> List<Branch> {
  claim @has_columns(cover, result)

  @branches.all()
    .to_list()
    .filter(((id, _)) => cover.branch_ids.has(id))
    .map(((id, saved)) => Branch { id, name: saved.name })
}

fn State.rows(self, reader: Reader, cover_id: Str, branches: [Branch]) -> List<Event>? {
  claim if result is some(rows) { @has_rows(cover_id, rows) }
  claim if result is some(rows) {
    every row in rows { @has_row(reader, cover_id, branches, row) }
  }

  claim (result is not none) == @has_readable_events(reader, cover_id)

  var events = List<Event>()
  for (key, stored) in @events.all().under(cover_id).to_list() {
    prove key.0 == cover_id and identical(@events.row((cover_id, key.1)), some(stored))
    saved = try stored.read(reader)
    losses = branches.map(branch => saved.losses.get(branch.id))
    events.push(Event { id: key.1, details: saved.details, losses, period: saved.period })
  }

  events
}

pub fn State.versions(self, cover_id: Str) -> List<Int> {
  claim every version: Int { result.has(version) == @is_published(cover_id, version) }
  claim every i in 1..result.size { result[i - 1] < result[i] }

  @publications.all().under(cover_id).keys().map(key => key.1)
}

// It's 0 if the cover hasn't been published.
pub fn State.latest_version(self, cover_id: Str) -> Int {
  claim if @has_no_gaps() {
    every version: Int { @is_published(cover_id, version) == (1 <= version <= result) }
  }

  latest = Size(@versions(cover_id).last() else 0)
  prove if @has_no_gaps() and latest > 0 {
    every version in 1..=latest { @is_published(cover_id, version) }
  }

  latest
}

// What a new version of this cover is compared with: the latest version of the one that it was
// started from. Heads read it, so nothing comes from that one's working figures, not even its name.
pub fn State.earlier_cover(self, reader: Reader, cover_id: Str) -> EarlierCover? {
  claim match @earlier_id(reader, cover_id) {
    none => result is none
    some(id) => result == opened(reader, @publications.row((id, @latest_version(id))))
      .map(latest => as_earlier_cover(@latest_version(id), latest.allocation))
  }

  stored_cover = try @covers.get(cover_id)
  earlier_id = try (try stored_cover.read(reader)).earlier_id
  version = @latest_version(earlier_id)
  stored_version = try @publications.get((earlier_id, version))
  as_earlier_cover(version, (try stored_version.read(reader)).allocation)
}

// Heads know a cover by the name in its latest version, so that stays taken after a renaming.
pub fn State.is_name_taken(self, reader: Reader, cover_id: Str, name: Str) -> Bool {
  // If it's free, any version that another cover has published under it has been replaced.
  claim result
    or (every id: Text, version: Int {
      if id != cover_id
          and opened(reader, @publications.row((id, version))) is some(other)
          and is_same_name(other.allocation.terms.name, name) {
        version < Int.max_value() and @is_published(id, version + 1)
      }
    })

  @covers.all().to_list().any(((id, stored)) => {
    id != cover_id and stored.read(reader) is some(other) and is_same_name(other.terms.name, name)
  })
    or @publications.all().keys().any(((id, version)) => {
      id != cover_id
        and not @publications.has((id, version + 1))
        and @publications.get((id, version)) is some(stored)
        and stored.read(reader) is some(latest)
        and is_same_name(latest.allocation.terms.name, name)
    })
}

pub const database = saved_state.Database<State>.new()

// Users sign in with an email address that they've shown is theirs. Their session is in a cookie.
pub const store_options: saved_state.Options = saved_state.Options {
  members: members.Options {
    token_transport: :cookie,
    names: :confirmed_emails,
    top_role: Role.chief.rank(),  // so that a chief modeler who leaves can be removed by another
  },
}

pub State is saved_state.Stored {
  keeps_members = true
  keeps_jobs = true
  staff_role = Role.chief.rank()

  // This runs after every change, whichever mutation made it. If a rule is broken, nothing is
  // saved. `proved require` also has `stet prove` show that no mutation can break it.
  fn rules(before: State, after: State, edit tx: saved_state.Tx) {
    // A new table won't compile until it's listed here.
    State { names: _, branches: _, covers: _, events: _, changes: _, publications: _ } = after

    // ## Who may change what

    may_name = rules.only_a_chief_names_others(before, after, tx.user_id, tx.role)
    tx.guard_rule("only a chief modeler can set someone else's name", may_name)

    may_set_up = rules.only_a_chief_sets_up(before, after, tx.role)
    kept_set_up = tx.keeps_rule("only a chief modeler sets up branches and covers", may_set_up)
    proved require kept_set_up

    are_apart = rules.no_head_models(before, after, tx.members)
    tx.guard_rule("nobody becomes both a branch's head and a modeler", are_apart)

    may_edit = rules.only_modelers_edit(before, after, tx.role)
    kept_events = tx.keeps_rule("only modelers change events and losses", may_edit)
    proved require kept_events

    may_publish = rules.only_a_chief_publishes(before, after, tx.role)
    kept_publisher = tx.keeps_rule("only a chief modeler publishes", may_publish)
    proved require kept_publisher

    // ## Publishing

    are_fixed = rules.versions_stay_fixed(before, after)
    kept_fixed = tx.keeps_rule("what's published is never changed or removed", are_fixed)
    proved require kept_fixed

    // A rule can only look inside a row if it's passed this.
    reader = private_rows.read_as(modelers)

    are_true = rules.versions_are_worked_out(before, after, reader)
    kept_true = tx.keeps_rule("what's published is just what the cover's figures give", are_true)
    proved require kept_true

    // A blank blocks publication. This reads the saved rows, and not the worksheet.
    proved require if not tx.skips_proof {
      every cover_id: Text, version: Int {
        if after.is_published(cover_id, version) and not before.is_published(cover_id, version) {
          before.has_no_blank(reader, cover_id)
        }
      }
    }

    are_compared = rules.versions_have_true_comparisons(before, after, reader)
    kept_comparison =
      tx.keeps_rule("a version is compared with the earlier cover's latest", are_compared)
    proved require kept_comparison

    are_named = rules.versions_have_their_own_names(before, after, reader)
    kept_own_name = tx.keeps_rule("a cover is only published under a name of its own", are_named)
    proved require kept_own_name

    are_explained = rules.versions_explain_who_is_left_out(before, after, reader)
    kept_explained = tx.keeps_rule("a version that leaves out a branch has a note", are_explained)
    proved require kept_explained

    // ## Branches

    all_exist = rules.branches_in_use_exist(before, after, reader)
    tx.guard_rule("a branch that shares a cover or has a published charge exists", all_exist)
  }

  // This runs after every change too, and on all the rows when a new build starts.
  fn invariants(before: State, after: State, edit checks: saved_state.Checks) {
    State { publications, .. } = after

    has_no_gap = publications.all_changes(before.publications, ((cover_id, version), _, added) => {
      added is not none
        and (version == 1 or (version > 1 and publications.has((cover_id, version - 1))))
    })

    kept_no_gap = checks.keeps_rule("a cover's versions count up from 1, with no gap", has_no_gap)
    proved require kept_no_gap
    proved require if before.has_no_gaps() and checks.have_passed() { after.has_no_gaps() }
  }
}

// ## What the claims mean

// Returns what's in a row, if there is one and the reader may open it.
pub spec fn opened<T: Copy>(reader: Reader, row: Private<T>?) -> T? {
  stored = try row
  copy (try stored.read(reader))
}

spec fn State.has_readable_events(self, reader: Reader, cover_id: Str) -> Bool {
  every id: Text {
    if @events.row((cover_id, id)) is some(stored) { stored.owner == reader.owner }
  }
}

// Whether the sheet has just what's saved for this cover.
pub spec fn State.has_worksheet(self, reader: Reader, cover_id: Str, sheet: Worksheet) -> Bool {
  opened(reader, @covers.row(cover_id)) is some(cover)
    and sheet.terms == cover.terms
    and @has_columns(cover, sheet.branches)
    and @has_rows(cover_id, sheet.events)
    and (every event in sheet.events { @has_row(reader, cover_id, sheet.branches, event) })
}

// Each branch that shares the cover has one column, under its own name, and no other branch has.
spec fn State.has_columns(self, cover: SavedCover, columns: [Branch]) -> Bool {
  (every column in columns {
    cover.branch_ids.has(column.id)
      and @branches.row(column.id) is some(saved)
      and saved.name == column.name
  })
    and (every id in cover.branch_ids {
      @branches.row(id) is none or columns.any(column => column.id == id)
    })
    and (every i in 1..columns.size { columns[i - 1].id < columns[i].id })
}

// No event is left out, and none comes twice.
spec fn State.has_rows(self, cover_id: Str, rows: [Event]) -> Bool {
  (every id: Text {
    @events.row((cover_id, id)) is none or rows.any(row => row.id == id)
  }) and (every i in 1..rows.size { rows[i - 1].id < rows[i].id })
}

// Each cell has the loss that's saved for its event and its column's branch, and so a blank is
// none. The same goes for the return period.
spec fn State.has_row(self, reader: Reader, cover_id: Str, columns: [Branch], row: Event) -> Bool {
  opened(reader, @events.row((cover_id, row.id))) is some(saved)
    and row.details == saved.details
    and row.period == saved.period
    and row.losses.size == columns.size
    and (every i in 0..columns.size { row.losses[i] == saved.losses.get(columns[i].id) })
}

// The loss that's saved for a branch in an event. A blank is none.
pub spec fn State.loss(
  self,
  reader: Reader,
  cover_id: Str,
  event_id: Str,
  branch_id: Str,
) -> Loss? {
  event = try opened(reader, @events.row((cover_id, event_id)))
  event.losses.get(branch_id)
}

// The return period that's saved for an event. A blank is none.
pub spec fn State.period(self, reader: Reader, cover_id: Str, event_id: Str) -> Period? {
  event = try opened(reader, @events.row((cover_id, event_id)))
  event.period
}

// The cover that this one was started from, if any.
pub spec fn State.earlier_id(self, reader: Reader, cover_id: Str) -> Text? {
  cover = try opened(reader, @covers.row(cover_id))
  cover.earlier_id
}

pub spec fn State.has_no_blank(self, reader: Reader, cover_id: Str) -> Bool {
  opened(reader, @covers.row(cover_id)) is some(cover)
    and (every event_id: Text, branch_id: Text {
      if @events.row((cover_id, event_id)) is not none
          and cover.branch_ids.has(branch_id)
          and @branches.row(branch_id) is not none {
        @loss(reader, cover_id, event_id, branch_id) is not none
      }
    })
    and (every event_id: Text {
      if @events.row((cover_id, event_id)) is not none and cover.terms.weighs_by_likelihood {
        @period(reader, cover_id, event_id) is not none
      }
    })
}

pub spec fn State.is_published(self, cover_id: Str, version: Int) -> Bool {
  @publications.row((cover_id, version)) is not none
}

pub spec fn State.has_no_gaps(self) -> Bool {
  every cover_id: Text, version: Int {
    if @is_published(cover_id, version) {
      version == 1 or (version > 1 and @is_published(cover_id, version - 1))
    }
  }
}

pub proof fn a_new_server_has_no_gaps() { claim State {}.has_no_gaps() }
