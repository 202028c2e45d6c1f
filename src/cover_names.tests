// No two covers have the same name, for a modeler or for a head.
import calls { Edit, Seen }
import test_tabs { css }
import server/scenarios { TestClient }
import ../share/worksheet { Name }
import ./account { signed_in }
import ./covers { change_plan, quake_cover, quake_plan }
import ./events { TestCover }
import ./main { play, play_on_old_data }
import ./publishing { publish_now }
import ./charges

with scenarios

const taken = "Another cover has that name, now or in its latest published version."

fn rename(cover: TestCover, name: Name) {
  var plan = copy cover.chief.send(Server.covers.open(cover.id)).plan
  plan.terms.name = name
  change_plan(cover.chief, cover.id, plan)
}

fn reopened(chief: TestClient, id: Text) -> TestCover {
  sheet = copy chief.send(Server.covers.open(id)).sheet
  TestCover {
    chief,
    id,
    branch_ids: sheet.branches.map(branch => branch.id),
    event_ids: sheet.events.map(event => event.id),
  }
}

test "a published name is taken until its cover is published under another" {
  play(() => {
    cover = quake_cover()
    cover.set_loss(0, 2, 0)
    publish_now(cover)
    plan = quake_plan(cover.branch_ids, name: "quake 2027")
    creating = each(Server.covers.add(plan), Server.covers.follow(cover.id, plan))
    expect cover.chief.send(creating) fails e and e.message == taken

    rename(cover, "Quake 2027 A")
    expect cover.chief.send(creating) fails e and e.message == taken
    publish_now(cover, "It has a new name.")
    _ = cover.chief.send(creating)
    expect cover.chief.send(Server.covers.list()).map(listed => listed.terms.name)
      == ["quake 2027", "Quake 2027 A"]
  })
}

test "covers that were saved with one name can be edited, but not published until it's free" {
  play_on_old_data(() => {
    chief = signed_in("admin")
    covers = chief.send(Server.covers.list()).map(listed => reopened(chief, listed.id))
    for cover in covers {
      cover.set_loss(0, 0, 5)
      var plan = quake_plan(cover.branch_ids)
      plan.terms.price = 900
      change_plan(chief, cover.id, plan)
      expect publish_now(cover, "A note") fails e
        and e.message.starts_with("Another cover is named Quake 2027,")
    }

    rename(covers[0], "Quake 2027 B")
    expect publish_now(covers[1], "A note") fails e and e.message.starts_with("Another cover")
    for cover in covers { publish_now(cover, "A note") }
    expect signed_in("noor").send(Server.charges.mine()).map(charge => charge.terms.name).sorted()
      == ["Quake 2027", "Quake 2027 B"]
  })
}

test "the form says at the name that it's taken" with test_tabs {
  play(() => {
    cover = quake_cover()
    tab = cover.chief.open_tab("/covers")
    tab.click("New cover")
    tab.type("Name", "QUAKE 2027 ")
    tab.type("Price", "100")
    tab.type("Worst events to count", "1")
    tab.click("Create")
    expect tab.is_visible(taken) and tab.attribute("Name", "aria-invalid") == "true"

    tab.type("Name", "Quake 2028")
    tab.click("Create")
    tab.click("Edit terms")
    tab.type("Name", "Quake 2027")
    tab.click("Save")
    expect tab.is_visible(taken) and tab.attribute("Name", "aria-invalid") == "true"
  })
}
