import calls { Seen }
import test_tabs { css }
import server/scenarios
import ./covers { change_plan, plan_for }
import ./events { cover_with }
import ./main { play }
import ./people { invited }

with scenarios, test_tabs

test "the history has each change to a loss, with the newest first, and none that was refused" {
  play(() => {
    (cover, (mo, _)) = (cover_with([("Alder", [1_500, none, none])]), invited("mo", :modeler))
    mo.send(Server.events.set_losses(cover.id, [cover.cell(0, 1, none, 0)]))
    stale = [cover.cell(0, 2, none, 5), cover.cell(0, 0, none, 5)]
    expect mo.send(Server.events.set_losses(cover.id, stale)) fails _
    mo.send(Server.events.remove(cover.id, Seen.of(copy cover.sheet().events[0])))

    tab = cover.chief.open_tab("/covers/{cover.id}?tab=history")
    expect tab.texts(css("tbody td:not(:last-child)")) == [
      "Alder", "South", "0", "blank", "mo",
      "Alder", "North", "1,500", "blank", "mo",
      "Alder", "South", "blank", "0", "mo",
      "Alder", "North", "blank", "1,500", "Chief modeler",
    ]
  })
}

test "removing an event records the loss of a branch that's out of the cover too" {
  play(() => {
    cover = cover_with([("Alder", [none, none, 900])])
    change_plan(cover.chief, cover.id, plan_for(cover.branch_ids[..2]))
    cover.chief.send(Server.events.remove(cover.id, Seen.of(copy cover.sheet().events[0])))

    last = copy cover.chief.send(Server.history.of_cover(cover.id)).latest[0]
    expect last.branch == "West" and last.before == 900 and last.after is none
  })
}
