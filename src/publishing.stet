// Publishing saves a copy of a cover's figures and charges, as a numbered version.
import calls { Seen }
import server/backend { Now, User }
import server/private_rows
import ../share/comparing { EarlierCover }
import ../share/worksheet { Branch, Currency, Money, Note, Worksheet }
import ./access
import ./account
import ./allocation { allocate, only_figures_matter }
import ./report { Report, is_report_of }
import ./roles { Role }
import ./state { Publication, State, opened, sealed }

// What the chief modeler decides on: a cover's figures, the branches that don't share it, and what
// its statements would be compared with.
pub data Proposal { sheet: Worksheet, left_out: List<Branch>, earlier: EarlierCover? }

pub fn left_out_of(db: State, sheet: Worksheet) -> List<Branch> {
  claim are_left_out(db, sheet, result)
  claim result.is_empty()
    == db.branches.all().keys().all(id => sheet.branches.any(branch => branch.id == id))

  db.branches.all()
    .to_list()
    .filter(((id, _)) => not sheet.branches.any(branch => branch.id == id))
    .map(((id, saved)) => Branch { id, name: saved.name })
}

// Returns the new version's number.
export mutation publish(
  user: User,
  now: Now,
  edit db: State,
  cover_id: Text,
  seen: Seen<Proposal>,
  note: Note,
) -> Int {
  spec reader = private_rows.read_as(state.modelers)

  // What's published is what the chief modeler was looking at, which is what's saved for the cover.
  claim if succeeds {
    opened(reader, db.publications.row((cover_id, result))) is some(saved)
      and saved.allocation == allocate(seen.value.sheet)
      and saved.earlier == seen.value.earlier
      and saved.note == note
  }

  claim if succeeds {
    (old db).worksheet(reader, cover_id) is some(working)
      and (old db).has_worksheet(reader, cover_id, working)
      and working.figures() == seen.value.sheet.figures()
      and opened(reader, db.publications.row((cover_id, result))) is some(saved)
      and saved.allocation == allocate(working)
  }

  claim if succeeds { (old db).has_no_blank(reader, cover_id) }
  claim if succeeds and note.is_blank() { seen.value.left_out.is_empty() }

  claim if succeeds { are_left_out(old db, seen.value.sheet, seen.value.left_out) }

  claim if succeeds {
    result == (old db).latest_version(cover_id) + 1
      and db.publications.differs_only_at(old db.publications, (cover_id, result))
  }

  // A chief modeler who has seen the figures can publish them under a name that's free, if they're
  // new and have a note. The first need none, unless they leave out a branch.
  claim if user.role >= Role.chief.rank()
      and (old db).worksheet(reader, cover_id) is some(working)
      and working.figures() == seen.value.sheet.figures()
      and left_out_of(old db, seen.value.sheet) == seen.value.left_out
      and (old db).earlier_cover(reader, cover_id) == seen.value.earlier
      and not (old db).is_name_taken(reader, cover_id, seen.value.sheet.terms.name)
      and allocate(seen.value.sheet) returns allocation {
    latest = (old db).latest_version(cover_id)
    if (latest == 0 and (seen.value.left_out.is_empty() or not note.is_blank()))
        or (opened(reader, (old db).publications.row((cover_id, latest))) is some(last)
          and last.allocation != allocation
          and not note.is_blank()) {
      succeeds
    }
  }

  access.permit(user, :publish)
  sheet = access.worksheet(db, user, cover_id)
  left_out = left_out_of(db, sheet)
  earlier = db.earlier_cover(access.modelers_reader(user), cover_id)
  Seen.of(Proposal { ..seen.value, sheet: seen.value.sheet.figures() }).check_unchanged(
    Proposal { sheet: sheet.figures(), left_out, earlier },
    "The figures have changed since you saw them. Check them again.",
  )
  prove sheet.figures() == seen.value.sheet.figures()
  prove sheet.terms == seen.value.sheet.terms and sheet.branches == seen.value.sheet.branches
  proof only_figures_matter(sheet, seen.value.sheet)
  proof only_figures_matter(seen.value.sheet, sheet)
  allocation = allocate(sheet) catch obstacle {
    fail calls.invalid(report.explain(obstacle, sheet))
  }

  if db.is_name_taken(access.modelers_reader(user), cover_id, sheet.terms.name) {
    fail calls.invalid(
      "Another cover is named {sheet.terms.name}, now or in its latest published version. Rename this one first."
    )
  }

  latest = db.latest_version(cover_id)
  if latest > 0 {
    if access.publication(db, user, cover_id, latest).allocation == allocation {
      fail calls.invalid("These figures are already published, as version {latest}.")
    }

    if note.is_blank() {
      fail calls.invalid("Tell the branch heads what has changed.", field: "note")
    }
  }

  if note.is_blank() and not left_out.is_empty() {
    names = left_out.map(branch => branch.name).join(", ")
    fail calls.invalid("Tell the branch heads why this cover leaves out {names}.", field: "note")
  }

  publication = Publication {
    allocation,
    note,
    publisher: account.name_of(db, user.id),
    at: now,
    earlier,
  }

  db.publications.insert((cover_id, latest + 1), sealed(publication))
  latest + 1
}

// Who published a version, when and why.
pub data Stamp { key version: Int, publisher: Text, at: Moment, note: Text }

pub fn Stamp.new(version: Int, publication: Publication) -> Stamp {
  Stamp { version, publisher: publication.publisher, at: publication.at, note: publication.note }
}

// Gives the newest first.
pub fn stamps(db: State, user: User, cover_id: Str) -> List<Stamp> {
  db.versions(cover_id)
    .reversed()
    .map(version => Stamp(version, access.publication(db, user, cover_id, version)))
}

// How a cover's working figures stand to its latest version.
pub type Standing = unpublished | published(Int) | edited_since(Int)

pub fn standing(db: State, user: User, cover_id: Str, sheet: Worksheet) -> Standing {
  latest = db.latest_version(cover_id)
  if latest == 0 { return :unpublished }
  working = allocate(sheet) catch _ { return :edited_since(latest) }
  is_same = access.publication(db, user, cover_id, latest).allocation == working
  if is_same { :published(latest) } else { :edited_since(latest) }
}

// The charges of this cover's previous version, by branch id, for showing how the next ones differ.
pub data Baseline { version: Int, charges: Map<Text, Money> }

// Returns none if there's no such version, or if it was in another currency.
pub fn baseline(
  db: State,
  user: User,
  cover_id: Str,
  version: Int,
  currency: Currency,
) -> Baseline? {
  if version == 0 { return none }
  previous = Report(access.publication(db, user, cover_id, version).allocation)
  if previous.terms.currency != currency { return none }
  Baseline { version, charges: Map.of(previous.charges, line => (line.branch.id, line.charge)) }
}

pub data PublishedReport { stamp: Stamp, latest_version: Int, report: Report, baseline: Baseline? }

export query open(user: User, db: State, cover_id: Text, version: Int) -> PublishedReport {
  spec reader = private_rows.read_as(state.modelers)
  claim if succeeds {
    opened(reader, db.publications.row((cover_id, version))) is some(saved)
      and is_report_of(result.report, saved.allocation)
  }

  publication = access.publication(db, user, cover_id, version)
  PublishedReport {
    stamp: Stamp(version, publication),
    latest_version: db.latest_version(cover_id),
    report: Report(publication.allocation),
    baseline: baseline(db, user, cover_id, version - 1, publication.allocation.terms.currency),
  }
}

// ## What the claims mean

// They're just the company's branches that have no column, each under its own name.
pub spec fn are_left_out(db: State, sheet: Worksheet, listed: [Branch]) -> Bool {
  (every id: Text {
    listed.any(branch => branch.id == id)
      == (db.branches.row(id) is not none and not sheet.branches.any(column => column.id == id))
  })
    and (every branch in listed {
      db.branches.row(branch.id) is some(saved) and saved.name == branch.name
    })
}
