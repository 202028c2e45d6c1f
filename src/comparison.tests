// Scenes of the line that compares a charge with the earlier cover's.
import calls { Seen }
import tasks
import test_tabs { BrowserTab, css, wait }
import server/scenarios { TestClient, anonymous, kill, start }
import server/two_worlds
import ../share/comparing { Comparison, EarlierCharge }
import ../share/worksheet { Currency, EventDetails, Loss, Price }
import ./charges
import ./covers { Plan }
import ./events
import ./helpers/example_covers { next_cover, published_2027, quake_plan, set_losses, working_2027 }
import ./helpers/old_stores { play_on_old_doubled_spaces, play_on_old_duplicate_covers }
import ./helpers/test_cover {
  TestCover, add_branch, change_plan, charges_in, head_of, pry, publish_now, publishing, reopened,
  standing_of,
}
import ./helpers/users { invited, signed_in }
import ./main { play }

with scenarios

// Its charges become $540, $460 and $0.
fn correct_2027(cover: TestCover) {
  set_losses(cover, [54, 46, 0])
  publish_now(cover, "North was too high.")
}

fn publish_at_price(cover: TestCover, price: Price) {
  cover.change_terms(terms => { terms.price = price })
  publish_now(cover, "The price has changed.")
}

fn compared(
  reader: TestClient,
  cover: TestCover,
  version: Int = 1,
  column: Int = 0,
) -> Comparison? {
  copy reader.send(Server.charges.open(cover.id, version, cover.branch_ids[column])).comparison
}

fn with_2027(charge: EarlierCharge, version: Int? = 1) -> Comparison {
  Comparison { cover_name: "Quake 2027", version, charge }
}

test "a correction of the earlier cover reaches only the versions that are published after it" {
  play(() => {
    earlier = published_2027()
    (hana, next) = (head_of(earlier, 0), next_cover(earlier))
    publish_now(next)
    change_plan(earlier.chief, earlier.id, quake_plan(earlier.branch_ids, name: "Quake 2027b"))
    correct_2027(earlier)
    kill()
    start([])
    expect compared(hana, next) == with_2027(:same_currency(600, -60))
    expect standing_of(next) == :published(1)

    publish_at_price(next, 1500)
    expect compared(hana, next, version: 2)
      == Comparison { cover_name: "Quake 2027b", version: 2, charge: :same_currency(540, 135) }
    expect compared(hana, next) == with_2027(:same_currency(600, -60))
  })
}

test "an earlier cover that isn't published gives no line, even once it's published or deleted" {
  play(() => {
    earlier = working_2027()
    (hana, next) = (head_of(earlier, 0), next_cover(earlier))
    publish_now(next)
    expect compared(hana, next) is none and compared(earlier.chief, next) is none

    is_deleted = each(true, false)
    if is_deleted {
      earlier.chief.send(Server.covers.delete(earlier.id, Seen.of(earlier.sheet())))
    } else {
      publish_now(earlier)
    }

    publish_at_price(next, 1500)
    expect compared(hana, next) is none
    expect compared(hana, next, version: 2)
      == if is_deleted { none } else { some(with_2027(:same_currency(600, 75))) }
  })
}

test "a cover isn't compared with the one before an earlier cover that isn't published" {
  play(() => {
    next = next_cover(next_cover(published_2027()), name: "Quake 2029")
    publish_now(next)
    expect compared(next.chief, next) is none
  })
}

test "a branch that the earlier cover's latest version leaves out didn't share it" {
  play(() => {
    earlier = published_2027()
    change_plan(earlier.chief, earlier.id, quake_plan(earlier.branch_ids[1..]))
    publish_now(earlier, "North has its own cover.")
    next = next_cover(earlier)
    publish_now(next)
    expect compared(next.chief, next) == with_2027(:not_shared, version: none)
    expect compared(next.chief, next, column: 1)
      == with_2027(:same_currency(1000, -640), version: 2)
  })
}

test "a comparison that the chief modeler hasn't seen isn't published" {
  play(() => {
    earlier = if each(true, false) { published_2027() } else { working_2027() }
    next = next_cover(earlier)
    stale = publishing(next)

    // This changes no charge, so only the version's number tells of it.
    set_losses(earlier, [6, 4, 0])
    publish_now(earlier, "The losses were too high.")
    expect next.chief.send(stale) fails e and e.code == "changed_elsewhere"
    expect standing_of(next) is :unpublished
    publish_now(next)
  })
}

test "an edit of the earlier cover that isn't published doesn't stop Publish" {
  play(() => {
    earlier = if each(true, false) { published_2027() } else { working_2027() }
    next = next_cover(earlier)
    call = publishing(next)
    set_losses(earlier, [54, 46, 0])
    change_plan(earlier.chief, earlier.id, quake_plan(earlier.branch_ids, name: "Quake 2027b"))
    expect next.chief.send(call) == 1
  })
}

test "a cover that's published as the earlier one is corrected has the line that was seen" {
  play(() => {
    simulate(only: [], () => {
      (earlier, (cy, _)) = (published_2027(), invited("cy", :chief))
      next = next_cover(earlier)
      set_losses(earlier, [54, 46, 0])
      (correcting, following) = (publishing(earlier, "North was too high."), publishing(next))
      replies = tasks.map_index(2, i => {
        if i == 0 { cy.post_call(correcting) } else { next.chief.post_call(following) }
      })

      expect standing_of(earlier) == :published(2)
      was_stopped = replies[1].status() != 200
      if was_stopped {
        expect next.chief.send(following) fails e and e.code == "changed_elsewhere"
        publish_now(next)
      }

      expect standing_of(next) == :published(1) and charges_in(next, 1) == [540, 360, 300]
      lines = [0, 1].map(column => compared(cy, next, column: column)?.charge)
      expect lines
        == if was_stopped {
          [:same_currency(540, 0), :same_currency(460, -100)]
        } else {
          [:same_currency(600, -60), :same_currency(400, -40)]
        }
    })
  })
}

test "an earlier build's cover has no line, and one that's started from it has" {
  play_on_old_duplicate_covers(() => {
    (chief, noor) = (signed_in("admin"), signed_in("noor"))
    earlier = reopened(chief, chief.send(Server.covers.list())[1].id)
    next = next_cover(earlier, losses: [45, 55])
    publish_now(next, "West has no buildings.")
    expect compared(noor, earlier) is none
    expect compared(noor, next) == with_2027(:same_currency(600, -60))
  })
}

test "no reply to a head depends on what's been edited in the earlier cover and not published" {
  set_time_limit(5m)
  two_worlds.run(play, worlds => {
    earlier = published_2027()
    (hana, next) = (head_of(earlier, 0), next_cover(earlier))
    _ = worlds.secretly(owner: earlier.chief, outsiders: [hana, anonymous()], () => {
      var plan = quake_plan(earlier.branch_ids[..2], name: "Secret")
      plan.terms.currency = :eur
      change_plan(earlier.chief, earlier.id, plan)
      earlier.chief.post_call(Server.events.set_losses(earlier.id, [earlier.cell(0, 0, 60, 999)]))
    })

    publish_now(next)
    expect compared(hana, next) == with_2027(:same_currency(600, -60))
    pry(hana, next)
  })
}

test "no reply to a head depends on the other branches' earlier charges" {
  set_time_limit(5m)
  two_worlds.run(play, worlds => {
    earlier = working_2027()
    (hana, next) = (head_of(earlier, 0), next_cover(earlier))
    _ = worlds.secretly_either(
      owner: earlier.chief,
      outsiders: [hana, anonymous()],
      () => publish_with(earlier, [60, 40, 0]),
      () => publish_with(earlier, [60, 15, 25]),
    )

    publish_now(next)
    expect compared(hana, next) == with_2027(:same_currency(600, -60))
    pry(hana, next)
  })
}

fn publish_with(cover: TestCover, losses: [Loss]) -> scenarios.Reply {
  set_losses(cover, losses)
  cover.chief.post_call(publishing(cover))
}

// ## Through the page

// The charge on a statement, and then any comparison.
fn shown(reader: TestClient, cover: TestCover, version: Int = 1, column: Int = 0) -> List<Text> {
  tab = reader.open_tab("/charges/{cover.id}/{version}/{cover.branch_ids[column]}")
  tab.texts(css(".charge, .comparison"))
}

test "each statement has the earlier charge and the difference, for a head or a modeler"
    with test_tabs {
  play(() => {
    earlier = published_2027()
    (hana, (mo, _), next) = (head_of(earlier, 0), invited("mo", :modeler), next_cover(earlier))
    publish_now(next)
    expect shown(hana, next) == ["$540.00", "Quake 2027, version 1: $600.00 · −$60.00"]
    expect shown(mo, next) == shown(hana, next)
    expect shown(mo, next, column: 1) == ["$360.00", "Quake 2027, version 1: $400.00 · −$40.00"]
    expect shown(mo, next, column: 2) == ["$300.00", "Quake 2027, version 1: $0.00 · +$300.00"]
    expect shown(hana, earlier) == ["$600.00"]
  })
}

test "the line is just under the charge, on paper too" with test_tabs {
  play(() => {
    next = next_cover(published_2027())
    publish_now(next)
    tab = head_of(next, 0).open_tab("/charges/{next.id}/1/{next.branch_ids[0]}")
    tab.set_printing(each(false, true))
    expect tab.texts(css(".charge + p")) == ["Quake 2027, version 1: $600.00 · −$60.00"]
    expect tab.is_visible(css(".comparison"))
  })
}

test "the earlier charge is the one in that cover's latest version" with test_tabs {
  play(() => {
    earlier = published_2027()
    correct_2027(earlier)
    next = next_cover(earlier)
    publish_now(next)
    expect shown(head_of(next, 0), next)
      == ["$540.00", "Quake 2027, version 2: $540.00 · No change"]
    expect shown(next.chief, next, column: 1)
      == ["$360.00", "Quake 2027, version 2: $460.00 · −$100.00"]
  })
}

test "a second version is compared with the earlier cover, and not with the first" with test_tabs {
  play(() => {
    next = next_cover(published_2027())
    publish_now(next)
    publish_at_price(next, 1500)
    expect shown(head_of(next, 0), next, version: 2)
      == ["$675.00", "Quake 2027, version 1: $600.00 · +$75.00"]
  })
}

test "a branch that's put back is new since the previous version, but not since the earlier cover"
    with test_tabs {
  play(() => {
    next = next_cover(published_2027())
    plan = copy next.chief.send(Server.covers.open(next.id)).plan
    change_plan(next.chief, next.id, Plan { ..plan, branch_ids: next.branch_ids[..2] })
    publish_now(next, "West has its own policy.")
    change_plan(next.chief, next.id, plan)
    publish_now(next, "West is back.")

    tab = next.chief.open_tab("/covers/{next.id}/versions/2")
    expect tab.has_text(css(".charges thead"), "Since version 1")
    expect tab.texts(css(".charges tbody td:first-child, .charges strong, .change")) == [
      "North", "$540.00", "−$180.00",
      "South", "$360.00", "−$120.00",
      "West", "$300.00", "New",
    ]

    expect shown(next.chief, next, version: 2)
      == ["$540.00", "Quake 2027, version 1: $600.00 · −$60.00"]
    expect shown(next.chief, next, version: 2, column: 2)
      == ["$300.00", "Quake 2027, version 1: $0.00 · +$300.00"]
  })
}

test "only the cover that this one was started from is compared" with test_tabs {
  play(() => {
    middle = next_cover(published_2027())
    publish_now(middle)
    last = next_cover(middle, name: "Quake 2029", price: 1000, losses: [1, 1, 1])
    publish_now(last)
    tab = head_of(last, 0).open_tab("/charges/{last.id}/1/{last.branch_ids[0]}")
    expect tab.texts(css(".charge, .comparison"))
      == ["$333.34", "Quake 2028, version 1: $540.00 · −$206.66"]
    expect not tab.screen().contains("Quake 2027")
  })
}

test "a branch that joined since is told that it didn't share the earlier cover" with test_tabs {
  play(() => {
    var earlier = published_2027()
    earlier.branch_ids.push(add_branch(earlier.chief, "East"))
    next = next_cover(earlier, losses: [45, 30, 25, 100])
    publish_now(next)
    column = each(0, 3)
    expect shown(head_of(next, column), next, column: column)
      == if column == 3 {
        ["$600.00", "This branch didn't share Quake 2027."]
      } else {
        ["$270.00", "Quake 2027, version 1: $600.00 · −$330.00"]
      }
  })
}

test "an earlier charge in another currency is shown in its own, with no difference"
    with test_tabs {
  play(() => {
    (currency, charge) = each<(Currency, Text)>((:eur, "€540.00"), (:cad, "CA$540.00"))
    next = next_cover(published_2027(), currency: currency)
    publish_now(next)
    expect shown(head_of(next, 0), next) == [charge, "Quake 2027, version 1: $600.00"]
  })
}

test "a line that an earlier build published stays as it was, and the next names a version"
    with test_tabs {
  play_on_old_doubled_spaces(() => {
    chief = signed_in("admin")
    next = reopened(chief, chief.send(Server.covers.list())[1].id)
    publish_at_price(next, 1500)
    expect shown(chief, next) == ["$540.00", "Quake 2027: $600.00 · −$60.00"]
    expect shown(chief, next, version: 2) == ["$675.00", "Quake 2027, version 1: $600.00 · +$75.00"]
  })
}

test "a new cover with the same figures has the same charges, and no line" with test_tabs {
  play(() => {
    earlier = published_2027()
    var plan = quake_plan(earlier.branch_ids, name: "Quake 2028")
    plan.terms.price = 1200
    id = earlier.chief.send(Server.covers.add(plan))
    _ = earlier.chief.send(Server.events.add(id, EventDetails { name: "Alder" }))
    fresh = reopened(earlier.chief, id)
    set_losses(fresh, [45, 30, 25])
    publish_now(fresh)
    expect [0, 1, 2].map(column => shown(fresh.chief, fresh, column: column))
      == [["$540.00"], ["$360.00"], ["$300.00"]]
  })
}

// ## The step before publishing

const no_comparison =
  "The statements will have no comparison, because the earlier cover isn't published."

fn step_before_publishing(cover: TestCover) -> BrowserTab {
  tab = cover.chief.open_tab("/covers/{cover.id}?tab=charges")
  tab.click("Publish…")
  tab
}

// Each branch's name and then its line, or else why there are none.
fn previewed(tab: BrowserTab) -> List<Text> {
  tab.texts(css("dialog :is(div:has(> .below) > dt, .comparison, .no-comparison)"))
}

test "Publish is stopped once by a version of the earlier cover, and then shows that"
    with test_tabs {
  play(() => {
    earlier = published_2027()
    (hana, next) = (head_of(earlier, 0), next_cover(earlier))
    tab = step_before_publishing(next)
    expect previewed(tab) == [
      "North",
      "Quake 2027, version 1: $600.00 · −$60.00",
      "South",
      "Quake 2027, version 1: $400.00 · −$40.00",
      "West",
      "Quake 2027, version 1: $0.00 · +$300.00",
    ]

    // The page may have heard of it by the time that Publish is pressed, or only the server.
    has_heard = each(true, false)
    if not has_heard { tab.set_network(:offline) }
    correct_2027(earlier)
    wait(5s)
    expect previewed(tab)[1].contains("version 2") == has_heard
    tab.click("Publish")
    tab.set_network(:ok)
    wait(10s)
    expect tab.has_text(css("dialog"), "changed since") and standing_of(next) is :unpublished
    expect previewed(tab) == [
      "North",
      "Quake 2027, version 2: $540.00 · No change",
      "South",
      "Quake 2027, version 2: $460.00 · −$100.00",
      "West",
      "Quake 2027, version 2: $0.00 · +$300.00",
    ]

    tab.click("Publish")
    statement = hana.open_tab("/charges/{next.id}/1/{next.branch_ids[0]}")
    headline: List<Text> = [
      "Charge",
      "$540.00",
      "Quake 2027, version 2: $540.00 · No change",
      "100.00% of the charge comes from Alder.",
    ]
    expect statement.texts(css(".headline p")) == headline

    publish_at_price(earlier, 2000)
    statement.reload()
    tab.visit("/covers/{next.id}?tab=charges")
    expect statement.texts(css(".headline p")) == headline
    expect tab.is_visible("Branch heads see these figures, as version 1.")
  })
}

test "the step says why there will be no comparison, if the earlier cover isn't published"
    with test_tabs {
  play(() => {
    earlier = working_2027()
    (hana, next) = (head_of(earlier, 0), next_cover(earlier))
    if each(false, true) {
      earlier.chief.send(Server.covers.delete(earlier.id, Seen.of(earlier.sheet())))
    }

    tab = step_before_publishing(next)
    expect previewed(tab) == [no_comparison]
    tab.click("Publish")
    expect shown(hana, next) == ["$540.00"]
  })
}

test "the earlier cover's first version stops Publish once too" with test_tabs {
  play(() => {
    earlier = working_2027()
    (hana, next) = (head_of(earlier, 0), next_cover(earlier))
    tab = step_before_publishing(next)
    publish_now(earlier)
    wait(5s)
    tab.click("Publish")
    expect tab.has_text(css("dialog"), "changed since") and standing_of(next) is :unpublished
    expect previewed(tab)[..2] == ["North", "Quake 2027, version 1: $600.00 · −$60.00"]
    expect not tab.is_visible(no_comparison)
    tab.click("Publish")
    expect shown(hana, next) == ["$540.00", "Quake 2027, version 1: $600.00 · −$60.00"]
  })
}

test "the step has just the lines that the statements then have" with test_tabs {
  play(() => {
    var earlier = published_2027()
    earlier.branch_ids.push(add_branch(earlier.chief, "East"))
    next = next_cover(earlier, currency: each(:usd, :eur), losses: [45, 30, 25, 100])
    tab = step_before_publishing(next)
    lines = tab.texts(css("dialog .comparison"))
    tab.click("Publish")
    expect lines == [0, 1, 2, 3].map(column => shown(next.chief, next, column: column)[1])
    expect lines[3] == "This branch didn't share Quake 2027."
  })
}

test "the step says nothing of a comparison, for a cover that wasn't started from another"
    with test_tabs {
  play(() => {
    tab = step_before_publishing(working_2027())
    expect tab.is_visible("Publish") and previewed(tab).is_empty()
  })
}
