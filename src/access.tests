import server/access_test { Customer }
import server/scenarios { TestClient, anonymous }
import server/two_worlds
import ../share/worksheet { Currency, EventDetails }
import ./branches
import ./covers
import ./events { LossEdit, PeriodEdit }
import ./helpers/example_covers { tied_cover }
import ./helpers/test_cover { TestCover, add_branch, head_of, plan_for, pry, publish_now }
import ./helpers/users { invited, signed_in }
import ./history
import ./main { play }
import ./people
import ./roles { Role }
import ./sample

// This fails if a user can see or change what's another's, or use what's only for staff. It finds
// each export by itself.
test "each route keeps users apart" with scenarios {
  set_time_limit(5m)
  access_test.run(play_with_branches, set_up_users, [
    :shared("/_calls/account/join"),
    :shared("/_calls/reset/*"),
    :untested("/_calls/sample/load"),  // It only works on an empty server, as in sample.tests.
  ])
}

// The test above lets a `:shared` route send anything. This one plays a scene twice, changing only
// a secret, and fails if any route then sends an outsider something different.
test "a head or a visitor can't tell what a member's email address is" with scenarios {
  set_time_limit(5m)
  two_worlds.run(play, worlds => {
    (admin, (bo, _)) = (signed_in("admin"), invited("bo"))
    _ = worlds.secretly_either(
      owner: admin,
      outsiders: [bo, anonymous()],
      () => admin.post_call(Server.people.invite("Ann", "ann@example.com", :branch_head)),
      () => admin.post_call(Server.people.invite("Ann", "amy@example.com", :branch_head)),
    )

    _ = bo.post_call(Server.sample.load())
  })
}

test "a head can't tell the address of a loss's author" with scenarios {
  set_time_limit(5m)
  two_worlds.run(play, worlds => {
    cover = tied_cover()
    hana = head_of(cover, 0)
    (mo, nia) = (invited("mo", :modeler).0, invited("nia", :modeler).0)
    typing = Server.events.set_losses(cover.id, [cover.cell(0, 0, 60, 61)])
    _ = worlds.secretly_either(
      owner: cover.chief,
      outsiders: [hana, anonymous()],
      () => mo.post_call(typing),
      () => nia.post_call(typing),
    )

    publish_now(cover)
    _ = hana.post_call(Server.history.of_cover(cover.id))
    pry(hana, cover)
  })
}

// What a modeler may use comes after `except`, so that a route that's added later is refused too.
const not_for_modelers = """
  /_calls/* except /_calls/account/* /_calls/reset/* /_calls/session /_calls/sign_out
  /_calls/covers/list /_calls/covers/open /_calls/events/* /_calls/publishing/open
  /_calls/charges/* /_calls/history/*
  """

// Both heads' set-ups have to send alike requests, and Publish sends the branches that are left
// out. So both have their branches before either set-up begins.
fn play_with_branches(scene: fn()) {
  play(() => {
    chief = signed_in("admin")
    for name in access_test.names {
      (_, head_id) = invited(name)
      for side in ["North", "South"] { _ = add_branch(chief, "{side} {name}", [copy head_id]) }
    }

    scene()
  })
}

// This is called for each of two branch heads, on one server. If the test can't make an export
// work, it prints a line to add here.
fn set_up_users(name: Str) -> Customer {
  (head, signed_out, chief) = (signed_in(name), invited("old-{name}").0, signed_in("admin"))
  expect signed_out.post("/_calls/sign_out", "").status() == 204
  (modeler, _) = invited("modeler-{name}", :modeler)
  (leaver, leaver_id) = invited("left-{name}", :chief)
  (_, spare_id) = invited("spare-{name}")  // A head can't be given the other roles.
  for role in Role.all { chief.send(Server.people.set_role(spare_id, role)) }
  add_cover(chief, name)
  Customer {
    people: [head],
    staff: [copy chief, copy modeler],  // They may see every branch's figures.
    staff_only: [
      "/_calls/people/* /_calls/branches/* /_calls/covers/* /_calls/events/* /_calls/publishing/*",
      "/_calls/history/* /_calls/sample/*",
    ],
    refused: [(signed_out, "/_calls/account/me"), (modeler, not_for_modelers)],
    leavers: [(leaver, chief.new_call(Server.people.set_disabled(leaver_id, true)))],
  }
}

fn add_cover(chief: TestClient, name: Str) {
  listed = chief.send(Server.branches.list())
  branch_ids = listed.filter(entry => entry.head_names.has(name)).map(entry => entry.branch.id)
  id = chief.send(Server.covers.add(plan_for(branch_ids, worst_count: 1, name: name)))
  (first, renamed) = (EventDetails { name }, EventDetails { name, magnitude: 7.5 })
  event_id = chief.send(Server.events.add(id, first))
  _ = chief.send(Server.events.update(id, event_id, calls.Edit.of(first, renamed)))
  edits = branch_ids.map(branch_id => LossEdit { event_id, branch_id, seen: none, typed: 70 })
  chief.send(Server.events.set_losses(id, edits))
  chief.send(Server.events.set_periods(id, [PeriodEdit { event_id, seen: none, typed: 250 }]))

  // The test can't think of enough free names to try every currency by itself.
  for currency in Currency.all {
    var plan = plan_for(branch_ids, name: "{name} in {currency.code()}")
    plan.terms.currency = currency
    _ = chief.send(Server.covers.follow(id, plan))
  }

  publish_now(TestCover { chief, id, branch_ids, event_ids: [event_id] }, name)
}
