// No two branches have the same name, and nor do two events of one cover. cover_names.tests has the
// covers' own.
import calls { Edit }
import server/scenarios
import ../share/worksheet { EventDetails }
import ./branches { BranchDetails }
import ./covers
import ./events
import ./helpers/old_stores { play_on_old_doubled_spaces }
import ./helpers/spellings { Spelling }
import ./helpers/test_cover { add_branch, cover_with, reopened }
import ./helpers/users { invited, signed_in }
import ./main { play }

with scenarios

const branch_taken = "Another branch has that name."
const event_taken = "This cover already has an event of that name."

test "a branch can't have another's name with different spacing" {
  play(() => {
    chief = signed_in("admin")
    (_, id) = (add_branch(chief, "Bay Area"), add_branch(chief, "North"))
    (north, name) = (BranchDetails { name: "North" }, "Bay{each("  ", "\t", "\u{a0}")}Area")
    expect add_branch(chief, name) fails e and e.message == branch_taken
    expect chief.send(Server.branches.update(id, Edit.of(north, BranchDetails { name }))) fails e
      and e.message == branch_taken
    _ = add_branch(chief, "BayArea")
  })
}

test "an event can't have another's name with different spacing" {
  play(() => {
    cover = cover_with([("San Andreas", []), ("Birch", [])])
    details = EventDetails { name: "San{each("  ", "\t", "\u{a0}")}Andreas" }
    expect cover.chief.send(Server.events.add(cover.id, details)) fails e
      and e.message == event_taken
    renaming = Edit.of(EventDetails { name: "Birch" }, details)
    expect cover.chief.send(Server.events.update(cover.id, cover.event_ids[1], renaming)) fails e
      and e.message == event_taken
    _ = cover.chief.send(Server.events.add(cover.id, EventDetails { name: "SanAndreas" }))
  })
}

test "branches and events that were saved with names spaced differently can still be edited" {
  play_on_old_doubled_spaces(() => {
    (chief, (_, hana_id)) = (signed_in("admin"), invited("hana"))
    for listed in chief.send(Server.branches.list()) {
      details = listed.branch.details
      headed = BranchDetails { ..details, head_ids: [hana_id] }
      _ = chief.send(Server.branches.update(listed.branch.id, Edit.of(details, headed)))
    }

    expect chief.send(Server.branches.list()).map(it => it.head_names.join(""))
      == ["hana", "hana", "hana"]

    cover = reopened(chief, chief.send(Server.covers.list())[0].id)
    for event in cover.sheet().events {
      measuring = Edit.of(event.details, EventDetails { ..event.details, magnitude: 7.5 })
      _ = chief.send(Server.events.update(cover.id, event.id, measuring))
    }

    expect cover.sheet().events.map(event => event.details) == [
      EventDetails { name: "San Andreas", magnitude: 7.5 },
      EventDetails { name: "San  Andreas", magnitude: 7.5 },
    ]
  })
}

// ## Generated spellings

test "a branch's or an event's name is taken just when it has the same words" (
  first: Spelling,
  second: Spelling,
) {
  set_time_limit(2m)
  play(() => {
    words: [Str] = ["Baie", "des", "Récifs"]
    cover = cover_with([(first.of(words), [])])
    _ = add_branch(cover.chief, first.of(words))

    name = second.of(words)
    expect add_branch(cover.chief, name) fails e and e.message == branch_taken
    expect cover.chief.send(Server.events.add(cover.id, EventDetails { name })) fails e
      and e.message == event_taken

    for other in [second.of(["Baiedes", "Récifs"]), second.of(["Baie", "des", "Recifs"])] {
      _ = add_branch(cover.chief, other)
      _ = cover.chief.send(Server.events.add(cover.id, EventDetails { name: other }))
    }
  })
}

test "other look-alikes count as different" {
  expect not is_same_name(
    "Quake 2027",
    each("Qu\u{430}ke 2027", "Quake \u{200b}2027", "Quake 2O27"),
  )
}
