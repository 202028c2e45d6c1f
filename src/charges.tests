import calls { Edit, Seen }
import test_tabs { css, wait }
import server/scenarios { anonymous }
import server/two_worlds
import ../share/worksheet { EventDetails, Loss, Name }
import ./account
import ./branches { BranchDetails }
import ./covers
import ./events
import ./helpers/example_covers { cover_with_periods, layered_cover, tied_cover }
import ./helpers/old_stores { play_on_old_duplicate_covers }
import ./helpers/test_cover {
  TestCover, add_branch, change_plan, cover_with, head_of, plan_for, pry, publish_now, publishing,
  read_as, set_heads, set_policy,
}
import ./helpers/users { invited, signed_in }
import ./main { play }
import ./sample

with scenarios

test "a head sees nothing until it's published, and no edit after that" {
  play(() => {
    cover = tied_cover()
    hana = head_of(cover, 0)
    expect hana.send(Server.charges.mine()).is_empty()
    expect read_as(hana, cover, each(0, 1), 0) fails e and e.kind is :not_found

    publish_now(cover)
    first = read_as(hana, cover, 1, 0)
    expect first.events.map(line => line.amount) == [50, 75, 0, 0]
    cover.set_loss(1, 0, 600)
    expect read_as(hana, cover, 1, 0) == first
    expect hana.send(Server.charges.mine()).map(charge => charge.amount) == [125]
  })
}

test "a head can't read another branch, the whole version or the working figures" {
  play(() => {
    cover = tied_cover()
    hana = head_of(cover, 0)
    publish_now(cover)
    expect read_as(hana, cover, 1, 1) fails e and e.kind is :not_found
    expect hana.send(Server.publishing.open(cover.id, 1)) fails e and e.kind is :forbidden
    expect hana.send(Server.covers.open(cover.id)) fails e and e.kind is :forbidden
    expect read_as(anonymous(), cover, 1, 0) fails e and e.kind is :signed_out

    set_heads(cover, 0, [])
    expect read_as(hana, cover, 1, 0) fails e and e.kind is :not_found
  })
}

test "a head of two branches has both their charges under each cover, with the newest first" {
  play(() => {
    (cover, (hana, hana_id)) = (tied_cover(), invited("hana"))
    for column in [0, 2] { set_heads(cover, column, [copy hana_id]) }
    publish_now(cover)
    scenarios.wait(1m)

    next = cover.follow(plan_for(cover.branch_ids[..1], price: 70, name: "2028 cover"))
    for row in 0..4 { next.set_loss(row, 0, 1) }
    publish_now(next, "It only covers North.")
    expect hana.send(Server.charges.mine()).map(charge => charge.amount) == [70, 125, 312.50]
  })
}

test "what an earlier build published reads as it did" {
  play_on_old_duplicate_covers(() => {
    noor = signed_in("noor")
    mine = noor.send(Server.charges.mine())
    expect mine.map(charge => charge.amount) == [100, 600]
    for charge in mine {
      expect charge.is_current and charge.terms.name == "Quake 2027"
      opened = noor.send(Server.charges.open(charge.cover_id, 1, charge.branch.id))
      expect opened.statement.charge == charge.amount and opened.statement.whole.to_u64() == 100
      expect opened.stamp.publisher == "Chief modeler" and opened.stamp.note == ""
    }
  })
}

test "no reply to a head depends on what modelers have typed since" {
  set_time_limit(5m)
  two_worlds.run(play, worlds => {
    cover = tied_cover()
    hana = head_of(cover, 0)
    publish_now(cover)
    _ = worlds.secretly(owner: cover.chief, outsiders: [hana, anonymous()], () => {
      change_plan(cover.chief, cover.id, plan_for(cover.branch_ids, price: 5))
      set_policy(cover, retention: 40, limit: 70, weighs: true)
      cover.set_period(0, 250)
      cover.chief.post_call(Server.events.set_losses(cover.id, [cover.cell(0, 0, 60, 999)]))
    })

    pry(hana, cover)
  })
}

test "no reply to a head depends on the events, covers and names that have changed since" {
  set_time_limit(5m)
  two_worlds.run(play, worlds => {
    cover = cover_with([("Alder", [1, 2, 3]), ("Birch", [4, 5, 6])])
    hana = head_of(cover, 0)
    publish_now(cover)
    _ = worlds.secretly(owner: cover.chief, outsiders: [hana, anonymous()], () => {
      rework_events(cover)
      for column in [0, 1] { rename_branch(cover, column, "Renamed {column}") }
      _ = cover.chief.send(Server.account.rename(Edit.of("Chief modeler", "Cy")))
      next = plan_for(cover.branch_ids, price: 5, name: "2028 cover")
      cover.chief.post_call(Server.covers.follow(cover.id, next))
    })

    pry(hana, cover)
  })
}

// It adds more than it removes, so that a count of the events would change too.
fn rework_events(cover: TestCover) {
  cover.chief.send(Server.events.remove(cover.id, Seen.of(copy cover.sheet().events[1])))
  for name in ["Elm", "Fir"] {
    _ = cover.chief.send(Server.events.add(cover.id, EventDetails { name }))
  }

  renaming = Edit.of(EventDetails { name: "Alder" }, EventDetails { name: "Aspen", magnitude: 8 })
  _ = cover.chief.send(Server.events.update(cover.id, cover.event_ids[0], renaming))
}

fn rename_branch(cover: TestCover, column: Int, name: Name) {
  branch = copy cover.chief.send(Server.branches.list())[column].branch
  change = Edit.of(branch.details, BranchDetails { ..branch.details, name })
  _ = cover.chief.send(Server.branches.update(branch.id, change))
}

test "a head can't tell that there's a cover until it's published" {
  set_time_limit(5m)
  two_worlds.run(play, worlds => {
    (chief, (hana, hana_id)) = (signed_in("admin"), invited("hana"))
    north = add_branch(chief, "North", [hana_id])
    added = worlds.secretly(owner: chief, outsiders: [hana, anonymous()], () => {
      chief.post_call(Server.covers.add(plan_for([copy north])))
    })

    id = added.text_at("")
    for version in 0..=1 { _ = hana.post_call(Server.charges.open(id, version, north)) }
    _ = hana.post_call(Server.sample.load())
  })
}

test "no reply to a head depends on how the rest of a loss falls among other branches" {
  set_time_limit(5m)
  two_worlds.run(play, worlds => {
    cover = cover_with([("Alder", [10, 90, 0]), ("Birch", [100, none, none])])
    hana = head_of(cover, 0)
    _ = worlds.secretly_either(
      owner: cover.chief,
      outsiders: [hana, anonymous()],
      () => publish_with(cover, 300, 0),
      () => publish_with(cover, 100, 200),
    )

    expect read_as(hana, cover, 1, 0).charge == 220
    pry(hana, cover)
  })
}

fn publish_with(cover: TestCover, south: Int, west: Int) -> scenarios.Reply {
  cover.set_loss(1, 1, south)
  cover.set_loss(1, 2, west)
  rename_branch(cover, 1, "South, which loses {south}")
  cover.chief.post_call(publishing(cover))
}

// ## Through the page

test "a head's charge appears when it's published, with the events that drive it" with test_tabs {
  play(() => {
    cover = tied_cover()
    tab = head_of(cover, 0).open_tab("/")
    expect tab.is_visible("Nothing has been published for your branch yet.")
    expect tab.texts(css("nav a")) == ["My charges"]
    publish_now(cover, "For the board.")
    wait(5s)
    expect tab.texts(css(".figure")) == ["$125.00"]

    tab.click(css(".tile-link"))
    expect tab.texts(css(".headline p"))
      == ["Charge", "$125.00", "60.00% of the charge comes from Alder."]
    expect tab.texts(css(".receipt dd")) == ["$100", "$800", "$1,000.00", "$125.00"]
    expect tab.is_visible("= 12.50% of the price") and tab.is_visible("For the board.")
    expect tab.texts(css(".drivers tbody td")) == [
      "Alder", "2", "$200", "$60", "60.00%", "$75.00",
      "Cedar", "1", "$400", "$40", "40.00%", "$50.00",
      "Dogwood", "2", "$200", "$0", "0.00%", "$0.00",
    ]

    expect tab.texts(css(".other-events tbody td")) == ["Birch", "4", "$190", "$190"]
    expect tab.count(css(".credits, .footnote")) == 0 and not tab.screen().contains("Retention")
    tab.visit("/covers/{cover.id}")
    expect tab.is_visible("Only modelers can see or change the whole company's figures.")
  })
}

test "a head is told of a correction, and can still read the previous version" with test_tabs {
  play(() => {
    cover = tied_cover()
    publish_now(cover)
    tab = head_of(cover, 0).open_tab("/charges/{cover.id}/1/{cover.branch_ids[0]}")
    cover.set_loss(1, 0, 600)
    publish_now(cover, "Birch was too low.")
    wait(5s)
    expect tab.texts(css(".charge")) == ["$125.00"]
    tab.click("version 2")
    expect tab.texts(css(".charge")) == ["$640.00"]
    expect tab.texts(css(".versions .number")) == ["$640.00", "$125.00"]

    change_plan(cover.chief, cover.id, plan_for(cover.branch_ids[1..]))
    publish_now(cover, "North has been sold.")
    wait(5s)
    expect tab.is_visible("This has been replaced by version 3, which doesn't charge this branch.")
    tab.click("My charges")
    expect tab.texts(css(".figure")) == ["No longer charged"]
  })
}

test "a modeler opens any statement, such as one with no charge or a tie" with test_tabs {
  play(() => {
    cover = cover_with([("Alder", [0, 50, 10]), ("Birch", [0, 50, 20]), ("Cedar", [9, 0, 0])])
    publish_now(cover)
    tab = invited("mo", :modeler).0.open_tab("/covers/{cover.id}/versions/1")
    tab.click("North")
    expect tab.texts(css(".headline p"))
      == ["Charge", "$0.00", "This branch loses nothing in the company's worst events."]
    tab.back()
    tab.click("South")
    expect tab.texts(css(".headline p"))
      == ["Charge", "$769.23", "50.00% of the charge comes from each of Birch and Alder."]
    expect tab.texts(css(".drivers strong")) == ["$384.62", "$384.61"]
  })
}

test "a head can redo a weighed charge from their statement" with test_tabs {
  play(() => {
    cover = cover_with_periods()
    set_policy(cover, weighs: true)
    publish_now(cover)
    tab = head_of(cover, 0).open_tab("/charges/{cover.id}/1/{cover.branch_ids[0]}")
    expect tab.is_visible("Retention $0, no limit, weighed by likelihood")

    // North loses six times as much in Alder, which is ten times as rare.
    expect tab.texts(css(".headline p"))
      == ["Charge", "$200.00", "62.50% of the charge comes from Cedar."]
    expect tab.texts(css(".receipt dd")) == ["$3.20", "$16", "$1,000.00", "$200.00"]
    expect tab.texts(css(".drivers tbody td")) == [
      "Cedar", "3", "$400", "$100", "62.50%", "$125.00",
      "Alder", "1", "$1,000", "$600", "37.50%", "$75.00",
      "Birch", "2", "$600", "$0", "0.00%", "$0.00",
    ]

    expect tab.texts(css(".credits tbody td")) == [
      "Alder", "$1,000", "500 years", "$600", "$1.20", "$2",
      "Birch", "$600", "100 years", "$0", "$0", "$6",
      "Cedar", "$400", "50 years", "$100", "$2", "$8",
    ]

    expect tab.texts(css(".other-events tbody td"))
      == ["Dogwood", "4", "$300", "$0", "$300", "10 years"]
    expect not tab.screen().contains("South") and not tab.screen().contains("West")
  })
}

test "a statement has each payout, and says that its credits are rounded" with test_tabs {
  play(() => {
    cover = layered_cover()
    publish_now(cover)
    tab = head_of(cover, 2).open_tab("/charges/{cover.id}/1/{cover.branch_ids[2]}")
    expect tab.is_visible("Retention $400, limit $500, weighed by likelihood")
    expect tab.texts(css(".receipt dd")) == ["$0.766667", "$3", "$1,000.00", "$255.56"]
    expect tab.texts(css(".drivers strong")) == ["$222.23", "$33.33", "$0.00"]
    expect tab.has_text(css(".footnote"), "Credits and parts are shown rounded.")
    expect tab.texts(css(".credits tbody td")) == [
      "Alder", "$500", "500 years", "$50", "$0.10", "$1",
      "Birch", "$200", "100 years", "$66.6667", "$0.666667", "$2",
      "Cedar", "$0", "50 years", "$0", "$0", "$0",
    ]
  })
}

test "a branch whose losses aren't paid is told that it has no credit" with test_tabs {
  play(() => {
    cover = cover_with([("Alder", [0, 50, 10]), ("Birch", [20, 0, 0]), ("Cedar", [0, 0, 0])])
    change_plan(cover.chief, cover.id, plan_for(cover.branch_ids, worst_count: 3))
    set_policy(cover, retention: 20)
    cover.set_period(0, 250)
    publish_now(cover)
    tab = head_of(cover, 0).open_tab("/charges/{cover.id}/1/{cover.branch_ids[0]}")
    expect tab.texts(css(".headline p"))
      == ["Charge", "$0.00", "This branch has no credit in the company's worst events."]
    expect tab.texts(css(".credits tbody td"))
      == ["Alder", "$40", "$0", "Birch", "$0", "$0", "Cedar", "$0", "$0"]
    expect not tab.screen().contains("period")
  })
}

test "a statement is shown when its parts are tiny, and have over 1,700 digits" with test_tabs {
  set_time_limit(2m)
  play(() => {
    names = List.filled_by(100, i => "Event {i}")
    var rows = List<(Str, List<Loss?>)>()
    for i, name in names {
      rows.push((name, [300_000_000_000 - i, 900_000_000_000 - 3 * i, 0]))
    }

    cover = cover_with(rows)
    change_plan(cover.chief, cover.id, plan_for(cover.branch_ids, worst_count: 100))
    column = List.filled_by(100, row => cover.period_cell(row, none, 100_000))
    cover.chief.send(Server.events.set_periods(cover.id, column))
    set_policy(cover, limit: 1, weighs: true)
    publish_now(cover)

    tab = cover.chief.open_tab("/covers/{cover.id}/versions/1")
    tab.click("North")
    expect tab.texts(css(".receipt dd")) == ["$0.00025", "$0.0010", "$1,000.00", "$250.00"]
    expect tab.is_visible("= 25.00% of the price") and tab.count(css(".credits tbody tr")) == 100
  })
}

test "someone who heads no branch is told whom to ask" with test_tabs {
  play(() => {
    tab = invited("hana").0.open_tab("/")
    expect tab.is_visible("You aren't listed as the head of a branch. Ask the chief modeler.")
  })
}
