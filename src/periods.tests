// Scenes in which modelers give events their return periods.
import calls { Edit, Seen }
import tasks
import test_tabs { css, wait }
import server/scenarios { kill, start }
import ../share/worksheet { EventDetails }
import ./covers
import ./events
import ./helpers/example_covers { cover_with_periods }
import ./helpers/grid { enter, open_as }
import ./helpers/test_cover { cover_with, head_of, plan_for }
import ./helpers/users { invited }
import ./main { play }

with scenarios

test "a period starts blank, and is kept through a renaming, a new loss and a restart" {
  play(() => {
    cover = cover_with_periods()
    _ = cover.chief.send(Server.events.add(cover.id, EventDetails { name: "Elm" }))
    renaming = Edit.of(EventDetails { name: "Alder" }, EventDetails { name: "Aspen" })
    _ = cover.chief.send(Server.events.update(cover.id, cover.event_ids[0], renaming))
    cover.set_loss(1, 0, 7)
    cover.set_period(2, none)
    kill()
    start([])
    expect cover.periods() == [500, 100, none, 10, none] and cover.losses(2) == [100, 0, 300]
  })
}

test "a head can't set a period" {
  play(() => {
    cover = cover_with_periods()
    typing = Server.events.set_periods(cover.id, [cover.period_cell(0, 500, 400)])
    expect head_of(cover, 0).send(typing) fails e and e.kind is :forbidden
  })
}

test "a column with one period that someone else has changed isn't saved at all" {
  play(() => {
    cover = cover_with_periods()
    column = [cover.period_cell(0, 500, 400), cover.period_cell(1, each(none, 99), 90)]
    expect cover.chief.send(Server.events.set_periods(cover.id, column)) fails e
      and e.message.contains("just changed the return period of Birch")
    expect cover.periods() == [500, 100, 50, 10]
  })
}

test "of modelers who type at once, each keeps their own period, and one gets a shared one" {
  play(() => {
    simulate(only: [], () => {
      cover = cover_with([("Alder", []), ("Birch", []), ("Cedar", [])])
      modelers = ["mo", "nia"].map(name => invited(name, :modeler).0)
      were_saved = tasks.map_index(2, i => {
        modelers[i].send(Server.events.set_periods(cover.id, [cover.period_cell(i, none, i + 1)]))
        shared = Server.events.set_periods(cover.id, [cover.period_cell(2, none, i + 1)])
        modelers[i].post_call(shared).status() < 300
      })

      expect were_saved[0] != were_saved[1]
      expect cover.periods() == [1, 2, if were_saved[0] { 1 } else { 2 }]
    })
  })
}

test "a period that hasn't been seen doesn't go with its event or its cover" {
  play(() => {
    cover = cover_with_periods()
    seen = cover.sheet()
    cover.set_period(1, 200)
    expect cover.chief.send(Server.events.remove(cover.id, Seen.of(seen.events[1]))) fails e
      and e.code == "changed_elsewhere"
    expect cover.chief.send(Server.covers.delete(cover.id, Seen.of(seen))) fails e
      and e.code == "changed_elsewhere"
    expect cover.periods() == [500, 200, 50, 10]
  })
}

test "the history has each change to a period, and its going with its event" with test_tabs {
  play(() => {
    (cover, (mo, _)) = (cover_with([("Alder", []), ("Birch", [])]), invited("mo", :modeler))
    cover.set_period(1, 1)
    for _ in 0..2 {
      mo.send(Server.events.set_periods(cover.id, [cover.period_cell(1, 1, 2_000)]))
    }

    for event in cover.sheet().events { mo.send(Server.events.remove(cover.id, Seen.of(event))) }

    tab = cover.chief.open_tab("/covers/{cover.id}?tab=history")
    expect tab.texts(css("tbody td:not(:last-child)")) == [
      "Birch", "(return period)", "2,000 years", "blank", "mo mo@example.com",
      "Birch", "(return period)", "1 year", "2,000 years", "mo mo@example.com",
      "Birch", "(return period)", "blank", "1 year", "Chief modeler admin@example.com",
    ]
  })
}

test "the next cover has the same periods, and a blank one stays blank" {
  play(() => {
    cover = cover_with_periods()
    cover.set_period(2, none)
    next = cover.follow(plan_for(cover.branch_ids))
    expect next.periods() == [500, 100, none, 10] and next.sheet().blank_count() == 12
  })
}

// ## In the grid

test "a modeler types a period and clears one, and a wrong one is refused" with test_tabs {
  play(() => {
    cover = cover_with_periods()
    tab = open_as("mo", cover)
    for typed in ["0", "2.5", "100,001"] {
      enter(tab, "Return period of Alder", typed)
      expect tab.has_text(css(".toast"), "“{typed}” isn't a return period.")
      expect tab.value("Return period of Alder") == "500"
    }

    enter(tab, "Return period of Birch", "100000")
    enter(tab, "Return period of Cedar", "")
    expect tab.value("Return period of Birch") == "100,000"
    expect cover.periods() == [500, 100_000, none, 10]
  })
}

test "a pasted column of periods keeps its blanks, and can be undone" with test_tabs {
  play(() => {
    cover = cover_with_periods()
    tab = open_as("mo", cover)
    tab.paste("Return period of Birch", "1,000\r\n\r\n25\r\n")
    expect cover.periods() == [500, 1_000, none, 25]
    tab.click("Undo")
    expect cover.periods() == [500, 100, 50, 10]
  })
}

test "no period is pasted from a block that has a mistake or doesn't fit" with test_tabs {
  play(() => {
    cover = cover_with_periods()
    (tab, before) = (open_as("mo", cover), cover.sheet())
    (cell, block) = each(
      ("Return period of Alder", "400\n90\nx"),
      ("Return period of Cedar", "400\n90\n80"),
      ("Return period of Alder", "400\t90"),
      ("West in Alder", "400\t90"),
    )

    tab.paste(cell, block)
    expect tab.count(css(".toast[data-kind=error]")) == 1 and cover.sheet() == before
  })
}

test "a period that's typed twice ends as the second, whatever the network does" with test_tabs {
  play(() => {
    cover = cover_with([("Alder", [])])
    tab = open_as("mo", cover)
    tab.set_network(each(:lost_request(1), :lost_reply(1), :late_request(3s), :repeat(5s)))
    for text in ["10", "20"] { enter(tab, "Return period of Alder", text) }
    expect tab.value("Return period of Alder") == "20"
    wait(45s)
    expect cover.periods() == [20] and not tab.has_text(css("body"), "Someone else")
  })
}
