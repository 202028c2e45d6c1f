import test_tabs { css }
import server/scenarios
import ./helpers/test_cover { add_branch }
import ./helpers/users { invited, signed_in }
import ./main { play }
import ./people

with scenarios

test "the chief modeler adds a branch, gives it a head, and deletes it" with test_tabs {
  play(() => {
    _ = invited("hana")
    tab = signed_in("admin").open_tab("/branches")
    tab.click("Add a branch")
    tab.type("Name", "North")
    tab.click("Add")
    expect tab.is_visible("No head yet")

    tab.click("Edit North")
    tab.type("Heads", "han")
    tab.click("hana (hana@example.com)")
    tab.click("Save")
    expect tab.is_visible("Headed by hana")

    tab.click("Delete North")
    tab.click("Delete")
    expect tab.count(css("main li")) == 0
  })
}

test "a branch needs a name of its own, and heads who have accounts" {
  play(() => {
    chief = signed_in("admin")
    _ = add_branch(chief, "North")
    expect add_branch(chief, " NORTH") fails e and e.message == "Another branch has that name."
    expect add_branch(chief, "South", ["nobody"]) fails e and e.message.contains("no longer has")
  })
}

test "someone whose invitation is withdrawn no longer heads a branch" {
  play(() => {
    chief = signed_in("admin")
    chief.send(Server.people.invite("hana", "hana@example.com", :branch_head))
    hana_id = chief.send(Server.people.list()).filter(person => person.is_invited)[0].id
    _ = add_branch(chief, "North", [copy hana_id])
    chief.send(Server.people.withdraw(hana_id))
    expect chief.send(Server.branches.list())[0].branch.details.head_ids.is_empty()
  })
}

test "a screen that's out of date can't give a former head their branch back, or delete it" {
  play(() => {
    (chief, (_, hana_id)) = (signed_in("admin"), invited("hana"))
    id = add_branch(chief, "North", [hana_id])
    seen = copy chief.send(Server.branches.list())[0].branch
    _ = chief.send(Server.branches.update(id, Edit.of(seen.details, BranchDetails {
      name: "North",
    })))

    stale = Edit.of(seen.details, BranchDetails { ..seen.details, name: "Arctic" })
    expect chief.send(Server.branches.update(id, stale)) fails e and e.code == "changed_elsewhere"
    expect chief.send(Server.branches.delete(Seen.of(seen))) fails e
      and e.code == "changed_elsewhere"
    expect chief.send(Server.branches.list())[0].branch.details == BranchDetails { name: "North" }
  })
}

test "neither of two heads can delete the other's branch, or their own" {
  play(() => {
    (chief, (hana, hana_id), (sol, sol_id)) = (signed_in("admin"), invited("hana"), invited("sol"))
    _ = add_branch(chief, "North", [hana_id])
    _ = add_branch(chief, "South", [sol_id])
    listed = chief.send(Server.branches.list())

    // No cover uses these, so the same call works for the chief modeler.
    for entry in listed {
      deleting = Server.branches.delete(Seen.of(entry.branch))
      expect hana.send(deleting) fails e and e.kind is :forbidden
      expect sol.send(deleting) fails e and e.kind is :forbidden
      expect chief.send(Server.branches.list()).has(entry)
      chief.send(deleting)
    }
  })
}
