import tasks
import test_tabs { css }
import server/scenarios { kill, start }
import ./helpers/grid { enter, open_as }
import ./helpers/test_cover { add_branch, change_plan, cover_with, plan_for }
import ./helpers/users { invited }
import ./main { play }

with scenarios

test "a zero, a blank and a cleared loss are each kept as they are, through a restart" {
  play(() => {
    cover = cover_with([("Alder", [0, none, 7])])
    cover.set_loss(0, 2, none)
    kill()
    start([])
    expect cover.losses(0) == [0, none, none]
  })
}

test "a block with one cell that someone else has changed isn't saved at all" {
  play(() => {
    cover = cover_with([("Alder", [none, 0, none])])
    block = [cover.cell(0, 0, none, 1), cover.cell(0, 1, none, 2)]
    expect cover.chief.send(Server.events.set_losses(cover.id, block)) fails e
      and e.message.contains("just changed the loss for South in Alder")
    expect cover.losses(0) == [none, 0, none]
  })
}

test "a block may name a cell twice, but can't get past an unseen loss that way" {
  play(() => {
    cover = cover_with([("Alder", [5, 6, 7])])
    cover.chief.send(Server.events.set_losses(cover.id, [
      cover.cell(0, 0, 5, 8), cover.cell(0, 0, 8, 9),
    ]))
    guessing = [cover.cell(0, 1, none, none), cover.cell(0, 1, none, 1)]
    expect cover.chief.send(Server.events.set_losses(cover.id, guessing)) fails e
      and e.message.contains("just changed the loss for South in Alder")
    expect cover.losses(0) == [9, 6, 7]
  })
}

test "of modelers who type at once, each keeps their own cell, and one gets a shared one" {
  play(() => {
    simulate(only: [], () => {
      cover = cover_with([("Alder", []), ("Birch", [])])
      modelers = ["ann", "bo", "cy"].map(name => invited(name, :modeler).0)
      were_saved = tasks.map_index(3, i => {
        modelers[i].send(Server.events.set_losses(cover.id, [cover.cell(0, i, none, i)]))
        shared = Server.events.set_losses(cover.id, [cover.cell(1, 0, none, i)])
        modelers[i].post_call(shared).status() < 300
      })

      expect cover.losses(0) == [0, 1, 2]
      expect were_saved.count(was_saved => was_saved) == 1
      expect cover.losses(1)[0] == were_saved.find(true)
    })
  })
}

test "a branch that joins a cover starts blank, and one that has left takes no losses" {
  play(() => {
    cover = cover_with([("Alder", [1, 2, 3])])
    east = add_branch(cover.chief, "East")
    change_plan(cover.chief, cover.id, plan_for([east, copy cover.branch_ids[2]]))
    expect cover.losses(0) == [3, none]
    expect cover.chief.send(Server.events.set_losses(cover.id, [cover.cell(0, 0, 1, 9)])) fails e
      and e.message == "That branch no longer shares this cover."
  })
}

test "an event isn't removed if a loss was typed in it since it was seen" {
  play(() => {
    cover = cover_with([("Alder", [])])
    seen = Seen.of(copy cover.sheet().events[0])
    cover.set_loss(0, 0, 5)
    expect cover.chief.send(Server.events.remove(cover.id, seen)) fails e
      and e.code == "changed_elsewhere"
    cover.chief.send(Server.events.remove(cover.id, Seen.of(copy cover.sheet().events[0])))
    expect cover.chief.send(Server.events.set_losses(cover.id, [cover.cell(0, 0, 5, 6)])) fails e
      and e.message == "That event has been removed."
  })
}

test "an event isn't renamed from a screen that's out of date" {
  play(() => {
    cover = cover_with([("Alder", [1, 2, 3])])
    (id, alder) = (cover.event_ids[0], EventDetails { name: "Alder" })
    _ = cover.chief.send(Server.events.update(cover.id, id, Edit.of(alder, EventDetails {
      name: "Aspen",
    })))

    stale = Edit.of(alder, EventDetails { name: "Ash" })
    expect cover.chief.send(Server.events.update(cover.id, id, stale)) fails e
      and e.code == "changed_elsewhere"
    expect cover.sheet().events[0].details.name == "Aspen" and cover.losses(0) == [1, 2, 3]
  })
}

test "a cover has up to 100 events, and no two of the same name" {
  play(() => {
    cover = cover_with([("Alder", []), ("Birch", [])])
    (birch, alder) = (EventDetails { name: "Birch" }, EventDetails { name: "alder " })
    expect cover.chief.send(Server.events.add(cover.id, alder)) fails e and e.field == "name"
    renaming = Server.events.update(cover.id, cover.event_ids[1], Edit.of(birch, alder))
    expect cover.chief.send(renaming) fails e and e.field == "name"

    for n in 3..=100 {
      _ = cover.chief.send(Server.events.add(cover.id, EventDetails { name: "{n}" }))
    }

    expect cover.chief.send(Server.events.add(cover.id, EventDetails { name: "101" })) fails e
      and e.message == "A cover can have 100 events."
  })
}

// ## Through the page

test "a modeler adds events and types losses, and an event has no total while one is blank"
    with test_tabs {
  play(() => {
    cover = cover_with([])
    tab = open_as("mo", cover)
    for name in ["Alder", "Birch"] {
      tab.type("New event", name)
      tab.click("Add event")
    }

    enter(tab, "North in Alder", "1.5m")
    expect tab.is_focused("North in Birch") and tab.value("North in Alder") == "1,500,000"
    enter(tab, "South in Alder", "250k")
    expect tab.texts(css("td.total")) == ["1 blank", "3 blanks"]
    enter(tab, "West in Alder", "0")
    expect tab.texts(css("td.total")) == ["1,750,000", "3 blanks"]
    enter(tab, "South in Alder", "")
    expect cover.losses(0) == [1_500_000, none, 0]
  })
}

test "a modeler renames one event and removes another" with test_tabs {
  play(() => {
    tab = open_as("mo", cover_with([("Alder", [1, 2, 3]), ("Birch", [4, 5, 6])]))
    tab.click("Change Birch")
    tab.click("Edit name or magnitude")
    tab.type("Name", "Beech")
    tab.type(css("dialog [inputmode=decimal]"), "7.2")
    tab.click("Save")
    tab.click("Change Alder")
    tab.click("Remove event")
    tab.click("Remove")
    expect tab.texts(css(".event-name")) == ["Beech M7.2"] and tab.value("West in Beech") == "6"
  })
}
