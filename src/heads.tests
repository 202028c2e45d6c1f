// Nobody both heads a branch and models.
import calls { Edit, Seen }
import test_tabs { css }
import server/scenarios { TestClient, anonymous, checkpoint }
import ./account { mailed_code, signed_in }
import ./branches { BranchDetails, add_branch }
import ./charges { head_of, set_heads }
import ./covers { quake_cover }
import ./main { play, play_on_old_data }
import ./people { id_of, invited }
import ./reset
import ./roles { Role }

with scenarios

fn head_names(chief: TestClient) -> List<List<Text>> {
  chief.send(Server.branches.list()).map(listed => listed.head_names)
}

test "a head can't be made a modeler until they're taken off their branch, or be put back then" {
  play(() => {
    cover = quake_cover()
    (hana, hana_id) = (head_of(cover, 0), id_of(cover.chief, "hana"))
    promoting = Server.people.set_role(hana_id, each(:modeler, :chief))
    expect cover.chief.send(promoting) fails e
      and e.message.starts_with("hana (hana@example.com) heads North,")
    expect hana.send(Server.covers.open(cover.id)) fails e and e.kind is :forbidden

    set_heads(cover, 0, [])
    cover.chief.send(promoting)
    expect hana.send(Server.covers.open(cover.id)).sheet == cover.sheet()
    expect set_heads(cover, 0, [hana_id]) fails e and e.message.ends_with("can't head North.")
  })
}

test "a modeler or a chief modeler can't be made the head of a branch, old or new" {
  play(() => {
    (cover, _) = (quake_cover(), invited("mo", :modeler))
    name = each("mo", "admin")
    id = id_of(cover.chief, name)
    expect set_heads(cover, 1, [copy id]) fails e
      and e.message.ends_with("({name}@example.com) is a modeler, and so can't head South.")
    expect add_branch(cover.chief, "East", [id]) fails e and e.message.ends_with("head East.")
    expect head_names(cover.chief) == [[], [], []]
  })
}

test "a head who hasn't accepted can't be invited again as a modeler, and their link still works" {
  play(() => {
    (cover, since) = (quake_cover(), checkpoint())
    cover.chief.send(Server.people.invite("Ivo", "ivo@example.com", :branch_head))
    first_code = mailed_code("ivo", since)
    set_heads(cover, 2, [id_of(cover.chief, "ivo")])

    again = Server.people.invite("Ivor", "IVO@example.com", each(:modeler, :chief))
    expect cover.chief.send(again) fails e
      and e.message.starts_with("Ivo (ivo@example.com) heads West,")
    scenarios.wait(1m)
    expect since.outgoing_calls("MAIL ivo@example.com").size == 1

    anonymous().send(Server.reset.set_password(first_code, "a-password"))
    me = signed_in("ivo").send(Server.account.me())
    expect me.name == "Ivo" and me.role is :branch_head and me.heads_a_branch
  })
}

test "someone who was saved as both keeps their role, and is a head no longer" {
  play_on_old_data(() => {
    (chief, hana) = (signed_in("admin"), signed_in("hana"))
    me = hana.send(Server.account.me())
    expect me.role is :modeler and not me.heads_a_branch
    expect hana.send(Server.charges.mine()).is_empty()
    expect hana.send(Server.covers.list()).size == 2
    expect head_names(chief) == [["noor"], [], []]

    // They're in nobody's way, and no role gives them the branch back.
    if each(true, false) {
      north = copy chief.send(Server.branches.list())[0].branch
      renaming = Edit.of(north.details, BranchDetails { ..north.details, name: "Arctic" })
      _ = chief.send(Server.branches.update(north.id, renaming))
    }

    chief.send(Server.people.set_role(id_of(chief, "hana"), each(Role.all)))
    expect not hana.send(Server.account.me()).heads_a_branch
    expect head_names(chief) == [["noor"], [], []]
  })
}

test "the page says who and which branches are in the way" with test_tabs {
  play(() => {
    (chief, (_, hana_id), _) = (signed_in("admin"), invited("hana"), invited("mo", :modeler))
    for name in ["North", "South"] { _ = add_branch(chief, name, [copy hana_id]) }
    tab = chief.open_tab("/people")
    tab.click("Change hana@example.com")
    tab.click("Make modeler")
    expect tab.has_text(css("body"), "hana (hana@example.com) heads North, South, and so can't")

    tab.click("Branches")
    tab.click("Edit South")
    tab.type("Heads", "mo@")
    tab.click("mo (mo@example.com)")
    tab.click("Save")
    expect tab.has_text(css("dialog"), "mo (mo@example.com) is a modeler, and so can't head South.")
  })
}
