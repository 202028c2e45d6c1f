import calls { Edit, Seen }
import test_tabs { css }
import server/scenarios
import ../share/worksheet { Loss }
import ./account { UserName }
import ./covers
import ./events
import ./helpers/example_covers { quake_cover, quake_plan }
import ./helpers/old_stores { play_on_old_duplicate_covers }
import ./helpers/test_cover { change_plan, cover_with, delete_branch, plan_for }
import ./helpers/users { invited, signed_in }
import ./main { play }
import ./people

with scenarios, test_tabs

test "the history has each change to a loss, with the newest first, and none that was refused" {
  play(() => {
    (cover, (mo, _)) = (cover_with([("Alder", [1_500, none, none])]), invited("mo", :modeler))
    mo.send(Server.events.set_losses(cover.id, [cover.cell(0, 1, none, 0)]))
    stale = [cover.cell(0, 2, none, 5), cover.cell(0, 0, none, 5)]
    expect mo.send(Server.events.set_losses(cover.id, stale)) fails _
    mo.send(Server.events.remove(cover.id, Seen.of(copy cover.sheet().events[0])))

    tab = cover.chief.open_tab("/covers/{cover.id}?tab=history")
    expect tab.texts(css("tbody td:not(:last-child)")) == [
      "Alder", "South", "0", "blank", "mo mo@example.com",
      "Alder", "North", "1,500", "blank", "mo mo@example.com",
      "Alder", "South", "blank", "0", "mo mo@example.com",
      "Alder", "North", "blank", "1,500", "Chief modeler admin@example.com",
    ]
  })
}

test "a long history says that it only shows the latest 1,000 changes" {
  set_time_limit(2m)
  play(() => {
    names = List.filled_by(100, i => "Event {i}")
    var rows = List<(Str, List<Loss?>)>()
    for name in names { rows.push((name, [0, 0, 0])) }
    cover = cover_with(rows)
    for loss in 1..=3 {
      block = List.filled_by(300, i => cover.cell(i / 3, i % 3, loss - 1, loss))
      cover.chief.send(Server.events.set_losses(cover.id, block))
    }

    tab = cover.chief.open_tab("/covers/{cover.id}?tab=history")
    expect tab.is_visible("These are the latest 1,000 of 1,200 changes.")
    expect tab.texts(css("tbody tr:first-child td"))[..4] == ["Event 99", "West", "2", "3"]
  })
}

test "removing an event records the loss of a branch that's out of the cover too" {
  play(() => {
    cover = cover_with([("Alder", [none, none, 900])])
    change_plan(cover.chief, cover.id, plan_for(cover.branch_ids[..2]))
    cover.chief.send(Server.events.remove(cover.id, Seen.of(copy cover.sheet().events[0])))

    last = copy cover.chief.send(Server.history.of_cover(cover.id)).latest[0]
    expect last.figure == :loss("West", 900, none)
  })
}

test "deleting a branch records its loss as becoming blank, and adds no line for a blank" {
  play(() => {
    (cover, (mo, _)) = (quake_cover(), invited("mo", :modeler))
    loss: Loss? = each(7, 0, none)
    mo.send(Server.events.set_losses(cover.id, [cover.cell(0, 2, none, loss)]))
    change_plan(cover.chief, cover.id, quake_plan(cover.branch_ids[..2]))
    before = mo.send(Server.history.of_cover(cover.id))
    delete_branch(cover.chief, cover.branch_ids[2])

    if loss is some(amount) {
      expect mo.send(Server.history.of_cover(cover.id)).latest[1..] == before.latest
      tab = mo.open_tab("/covers/{cover.id}?tab=history")
      expect tab.texts(css("tbody tr:first-child td:not(:last-child)"))
        == ["Alder", "West", "{amount}", "blank", "Chief modeler admin@example.com"]
    } else {
      expect mo.send(Server.history.of_cover(cover.id)) == before
    }
  })
}

test "each of a deleted branch's losses is recorded in its own cover, by whoever deleted it" {
  play(() => {
    first = cover_with([("Alder", [1, 2, 3]), ("Birch", [4, 5, 6])])
    next = first.follow(quake_plan(first.branch_ids))
    next.set_loss(1, 2, 9)
    change_plan(first.chief, first.id, plan_for(first.branch_ids[..2]))
    change_plan(first.chief, next.id, quake_plan(first.branch_ids[..2]))
    delete_branch(invited("cy", :chief).0, first.branch_ids[2])

    lines = [first.id, next.id].map(cover_id => {
      first.chief.send(Server.history.of_cover(cover_id)).latest
        .filter(line => line.author == "cy")
        .map(line => (line.event, line.figure))
    })

    expect lines[0] == [("Birch", :loss("West", 6, none)), ("Alder", :loss("West", 3, none))]
    expect lines[1] == [("Birch", :loss("West", 9, none))]
    expect first.losses(0) == [1, 2] and first.losses(1) == [4, 5]
  })
}

test "a modeler who takes a colleague's name is told apart by address, and by the filter" {
  play(() => {
    (cover, (mo, _), (nia, _)) = (quake_cover(), invited("mo", :modeler), invited("nia", :modeler))
    mo.send(Server.events.set_losses(cover.id, [cover.cell(0, 1, 40, 41)]))
    nia.send(Server.events.set_losses(cover.id, [cover.cell(0, 1, 41, 42)]))
    _ = mo.send(Server.account.rename(Edit.of("mo", "nia")))

    tab = nia.open_tab("/covers/{cover.id}?tab=history")
    expect tab.texts(css("tbody td:nth-child(5)"))[..2]
      == ["nia nia@example.com", "nia mo@example.com"]
    tab.click(css("button:not(th button)", text: "By"))
    tab.click(css("label", showing: "nia (nia@example.com)"))
    expect tab.texts(css("tbody td:not(:last-child)"))
      == ["Alder", "South", "41", "42", "nia nia@example.com"]
  })
}

test "lines that an earlier build saved have their authors' addresses too" {
  play_on_old_duplicate_covers(() => {
    chief = signed_in("admin")
    tab = chief.open_tab("/covers/{chief.send(Server.covers.list())[0].id}?tab=history")
    expect tab.texts(css("tbody td:not(:last-child)")) == [
      "Alder", "South", "blank", "90", "nia nia@example.com",
      "Alder", "North", "blank", "10", "nia mo@example.com",
    ]
  })
}

test "whatever name someone takes, even once they've left, each line and filter is of one author" {
  play(() => {
    cover = cover_with([("Alder", [])])
    ((mo, mo_id), (nia, _)) = (invited("mo", :modeler), invited("nia", :modeler))
    emails: List<Text> = ["admin@example.com", "mo@example.com", "nia@example.com"]
    for column, author in [copy cover.chief, copy mo, nia] {
      author.send(Server.events.set_losses(cover.id, [cover.cell(0, column, none, column)]))
    }

    name: UserName =
      each("nia", "Chief modeler", "nia@example.com", "nia (nia@example.com)", "nia, mo; by:")
    _ = mo.send(Server.account.rename(Edit.of("mo", name)))
    cover.chief.send(Server.people.set_disabled(mo_id, true))

    // Each author typed their own place in `emails`.
    tab = cover.chief.open_tab("/covers/{cover.id}?tab=history")
    expect tab.texts(css("tbody small")) == emails.reversed()
    tab.click(css("button:not(th button)", text: "By"))
    for place, choice in [
      "Chief modeler (admin@example.com)",
      "{name} (mo@example.com)",
      "nia (nia@example.com)",
    ] {
      tab.click(css("label span", text: choice))
      expect tab.texts(css("tbody td:nth-child(4), tbody small")) == ["{place}", copy emails[place]]
      tab.click(css("label span", text: choice))
    }
  })
}
