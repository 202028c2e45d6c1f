// Scenes of the line that compares a charge with the earlier cover's.
import calls { Seen }
import tasks
import server/scenarios { TestClient, anonymous, kill, start }
import server/two_worlds
import ../share/worksheet { Loss, Price }
import ./account { signed_in }
import ./charges { head_of, pry }
import ./covers { change_plan, quake_cover, quake_plan }
import ./events { TestCover }
import ./main { play }
import ./old_data { play_on_old_data }
import ./people { invited }
import ./publishing { charges_in, publish_now, publishing, standing_of }

with scenarios

// Gives the cover's one event these losses, in the order of its columns.
fn set_losses(cover: TestCover, losses: [Loss]) {
  for column, loss in losses { cover.set_loss(0, column, loss) }
}

// It isn't published yet. Its charges would be $600, $400 and $0.
fn working_2027() -> TestCover {
  cover = quake_cover()
  set_losses(cover, [60, 40, 0])
  cover
}

fn published_2027() -> TestCover {
  cover = working_2027()
  publish_now(cover)
  cover
}

// Its charges become $540, $460 and $0.
fn correct_2027(cover: TestCover) {
  set_losses(cover, [54, 46, 0])
  publish_now(cover, "North was too high.")
}

// Starts a cover from the earlier one and types its losses. Its charges would be $540, $360 and
// $300.
fn next_cover(
  earlier: TestCover,
  name: Name = "Quake 2028",
  price: Price = 1200,
  currency: Currency = :usd,
  losses: [Loss] = [45, 30, 25],
) -> TestCover {
  var plan = quake_plan(earlier.branch_ids, name: name)
  plan.terms.price = price
  plan.terms.currency = currency
  var next = TestCover { ..earlier, id: earlier.chief.send(Server.covers.follow(earlier.id, plan)) }
  next.event_ids = next.sheet().events.map(event => event.id)
  set_losses(next, losses)
  next
}

fn publish_at_price(cover: TestCover, price: Price) {
  var plan = copy cover.chief.send(Server.covers.open(cover.id)).plan
  plan.terms.price = price
  change_plan(cover.chief, cover.id, plan)
  publish_now(cover, "The price has changed.")
}

fn compared(
  reader: TestClient,
  cover: TestCover,
  version: Int = 1,
  column: Int = 0,
) -> Comparison? {
  copy reader.send(Server.charges.open(cover.id, version, cover.branch_ids[column])).comparison
}

fn with_2027(charge: EarlierCharge) -> Comparison {
  Comparison { cover_name: "Quake 2027", charge }
}

test "a correction of the earlier cover reaches only the versions that are published after it" {
  play(() => {
    earlier = published_2027()
    (hana, next) = (head_of(earlier, 0), next_cover(earlier))
    publish_now(next)
    change_plan(earlier.chief, earlier.id, quake_plan(earlier.branch_ids, name: "Quake 2027b"))
    correct_2027(earlier)
    kill()
    start([])
    expect compared(hana, next) == with_2027(:same_currency(600, -60))
    expect standing_of(next) == :published(1)

    publish_at_price(next, 1500)
    expect compared(hana, next, version: 2)
      == Comparison { cover_name: "Quake 2027b", charge: :same_currency(540, 135) }
    expect compared(hana, next) == with_2027(:same_currency(600, -60))
  })
}

test "an earlier cover that isn't published gives no line, even once it's published or deleted" {
  play(() => {
    earlier = working_2027()
    (hana, next) = (head_of(earlier, 0), next_cover(earlier))
    publish_now(next)
    expect compared(hana, next) is none and compared(earlier.chief, next) is none

    is_deleted = each(true, false)
    if is_deleted {
      earlier.chief.send(Server.covers.delete(earlier.id, Seen.of(earlier.sheet())))
    } else {
      publish_now(earlier)
    }

    publish_at_price(next, 1500)
    expect compared(hana, next) is none
    expect compared(hana, next, version: 2)
      == if is_deleted { none } else { some(with_2027(:same_currency(600, 75))) }
  })
}

test "a cover isn't compared with the one before an earlier cover that isn't published" {
  play(() => {
    next = next_cover(next_cover(published_2027()), name: "Quake 2029")
    publish_now(next)
    expect compared(next.chief, next) is none
  })
}

test "a branch that the earlier cover's latest version leaves out didn't share it" {
  play(() => {
    earlier = published_2027()
    change_plan(earlier.chief, earlier.id, quake_plan(earlier.branch_ids[1..]))
    publish_now(earlier, "North has its own cover.")
    next = next_cover(earlier)
    publish_now(next)
    expect compared(next.chief, next) == with_2027(:not_shared)
    expect compared(next.chief, next, column: 1) == with_2027(:same_currency(1000, -640))
  })
}

test "two covers that are published at once leave a comparison with one version or the other" {
  play(() => {
    simulate(only: [], () => {
      (earlier, (cy, _)) = (published_2027(), invited("cy", :chief))
      next = next_cover(earlier)
      set_losses(earlier, [54, 46, 0])
      (correcting, following) = (publishing(earlier, "North was too high."), publishing(next))
      versions = tasks.map_index(2, i => {
        if i == 0 { cy.send(correcting) } else { next.chief.send(following) }
      })

      expect versions == [2, 1] and charges_in(next, 1) == [540, 360, 300]
      lines = [0, 1].map(column => compared(cy, next, column: column)?.charge)
      expect lines == [:same_currency(600, -60), :same_currency(400, -40)]
        or lines == [:same_currency(540, 0), :same_currency(460, -100)]
    })
  })
}

test "an earlier build's cover has no line, and one that's started from it has" {
  play_on_old_data(() => {
    (chief, noor) = (signed_in("admin"), signed_in("noor"))
    id = copy chief.send(Server.covers.list())[1].id
    branch_ids = chief.send(Server.covers.open(id)).sheet.branches.map(branch => branch.id)
    earlier = TestCover { chief, id, branch_ids, event_ids: [] }
    next = next_cover(earlier, losses: [45, 55])
    publish_now(next, "West has no buildings.")
    expect compared(noor, earlier) is none
    expect compared(noor, next) == with_2027(:same_currency(600, -60))
  })
}

test "no reply to a head depends on what's been edited in the earlier cover and not published" {
  set_time_limit(5m)
  two_worlds.run(play, worlds => {
    earlier = published_2027()
    (hana, next) = (head_of(earlier, 0), next_cover(earlier))
    _ = worlds.secretly(owner: earlier.chief, outsiders: [hana, anonymous()], () => {
      var plan = quake_plan(earlier.branch_ids[..2], name: "Secret")
      plan.terms.currency = :eur
      change_plan(earlier.chief, earlier.id, plan)
      earlier.chief.post_call(Server.events.set_losses(earlier.id, [earlier.cell(0, 0, 60, 999)]))
    })

    publish_now(next)
    expect compared(hana, next) == with_2027(:same_currency(600, -60))
    pry(hana, next)
  })
}

test "no reply to a head depends on the other branches' earlier charges" {
  set_time_limit(5m)
  two_worlds.run(play, worlds => {
    earlier = working_2027()
    (hana, next) = (head_of(earlier, 0), next_cover(earlier))
    _ = worlds.secretly_either(
      owner: earlier.chief,
      outsiders: [hana, anonymous()],
      () => publish_with(earlier, [60, 40, 0]),
      () => publish_with(earlier, [60, 15, 25]),
    )

    publish_now(next)
    expect compared(hana, next) == with_2027(:same_currency(600, -60))
    pry(hana, next)
  })
}

fn publish_with(cover: TestCover, losses: [Loss]) -> scenarios.Reply {
  set_losses(cover, losses)
  cover.chief.post_call(publishing(cover))
}
