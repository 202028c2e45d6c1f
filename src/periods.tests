// How events' return periods are saved. Typing and pasting them is in the grid's scenes.
import calls { Edit, Seen }
import tasks
import test_tabs { css }
import server/scenarios { kill, start }
import ../share/worksheet { EventDetails }
import ./covers
import ./events
import ./helpers/example_covers { cover_with_periods }
import ./helpers/test_cover { cover_with, head_of, plan_for }
import ./helpers/users { invited }
import ./main { play }

with scenarios

test "a period starts blank, and is kept through a renaming, a new loss and a restart" {
  play(() => {
    cover = cover_with_periods()
    _ = cover.chief.send(Server.events.add(cover.id, EventDetails { name: "Elm" }))
    renaming = Edit.of(EventDetails { name: "Alder" }, EventDetails { name: "Aspen" })
    _ = cover.chief.send(Server.events.update(cover.id, cover.event_ids[0], renaming))
    cover.set_loss(1, 0, 7)
    cover.set_period(2, none)
    kill()
    start([])
    expect cover.periods() == [500, 100, none, 10, none] and cover.losses(2) == [100, 0, 300]
  })
}

test "a head can't set a period" {
  play(() => {
    cover = cover_with_periods()
    typing = Server.events.set_periods(cover.id, [cover.period_cell(0, 500, 400)])
    expect head_of(cover, 0).send(typing) fails e and e.kind is :forbidden
  })
}

test "a column with one period that someone else has changed isn't saved at all" {
  play(() => {
    cover = cover_with_periods()
    column = [cover.period_cell(0, 500, 400), cover.period_cell(1, each(none, 99), 90)]
    expect cover.chief.send(Server.events.set_periods(cover.id, column)) fails e
      and e.message.contains("just changed the return period of Birch")
    expect cover.periods() == [500, 100, 50, 10]
  })
}

test "of modelers who type at once, each keeps their own period, and one gets a shared one" {
  play(() => {
    simulate(only: [], () => {
      cover = cover_with([("Alder", []), ("Birch", []), ("Cedar", [])])
      modelers = ["mo", "nia"].map(name => invited(name, :modeler).0)
      were_saved = tasks.map_index(2, i => {
        modelers[i].send(Server.events.set_periods(cover.id, [cover.period_cell(i, none, i + 1)]))
        shared = Server.events.set_periods(cover.id, [cover.period_cell(2, none, i + 1)])
        modelers[i].post_call(shared).status() < 300
      })

      expect were_saved[0] != were_saved[1]
      expect cover.periods() == [1, 2, if were_saved[0] { 1 } else { 2 }]
    })
  })
}

test "a period that hasn't been seen doesn't go with its event or its cover" {
  play(() => {
    cover = cover_with_periods()
    seen = cover.sheet()
    cover.set_period(1, 200)
    expect cover.chief.send(Server.events.remove(cover.id, Seen.of(seen.events[1]))) fails e
      and e.code == "changed_elsewhere"
    expect cover.chief.send(Server.covers.delete(cover.id, Seen.of(seen))) fails e
      and e.code == "changed_elsewhere"
    expect cover.periods() == [500, 200, 50, 10]
  })
}

test "the history has each change to a period, and its going with its event" with test_tabs {
  play(() => {
    (cover, (mo, _)) = (cover_with([("Alder", []), ("Birch", [])]), invited("mo", :modeler))
    cover.set_period(1, 1)
    for _ in 0..2 {
      mo.send(Server.events.set_periods(cover.id, [cover.period_cell(1, 1, 2_000)]))
    }

    for event in cover.sheet().events { mo.send(Server.events.remove(cover.id, Seen.of(event))) }

    tab = cover.chief.open_tab("/covers/{cover.id}?tab=history")
    expect tab.texts(css("tbody td:not(:last-child)")) == [
      "Birch", "(return period)", "2,000 years", "blank", "mo mo@example.com",
      "Birch", "(return period)", "1 year", "2,000 years", "mo mo@example.com",
      "Birch", "(return period)", "blank", "1 year", "Chief modeler admin@example.com",
    ]
  })
}

test "the next cover has the same periods, and a blank one stays blank" {
  play(() => {
    cover = cover_with_periods()
    cover.set_period(2, none)
    next = cover.follow(plan_for(cover.branch_ids))
    expect next.periods() == [500, 100, none, 10] and next.sheet().blank_count() == 12
  })
}
