import test_tabs { css }
import server/scenarios
import ./helpers/test_cover { add_branch, change_plan, cover_with, plan_for }
import ./helpers/users { invited, signed_in }
import ./main { play }

with scenarios

test "the chief modeler starts a cover, changes its terms, and deletes it" with test_tabs {
  play(() => {
    chief = signed_in("admin")
    for name in ["North", "South", "West"] { _ = add_branch(chief, name) }
    tab = chief.open_tab("/covers")
    tab.click("New cover")
    tab.type("Name", "2027 cover")
    tab.type("Price", "0")
    tab.type("Worst events to count", "3")
    tab.click("South")
    tab.click("Create")
    expect tab.is_visible("Enter a price above 0, up to 100 billion.")
    tab.type("Price", "1,250,000.50")
    tab.click("Create")
    expect tab.is_visible("$1,250,000.50, divided by the worst 3 events and any ties")

    tab.click("Edit terms")
    tab.type("Currency", "EUR")
    tab.click("Save")
    tab.click("Covers")
    expect tab.texts(css(".tiles p")) == ["€1,250,000.50", "2 branches · 0 events · worst 3"]

    tab.click("2027 cover")
    tab.click("More about this cover")
    tab.click("Delete this cover")
    tab.click("Delete")
    expect tab.address() == "/covers" and tab.count(css(".tiles li")) == 0
  })
}

test "a modeler isn't offered the terms, and can't change them" with test_tabs {
  play(() => {
    (chief, (modeler, _)) = (signed_in("admin"), invited("mo", :modeler))
    north = add_branch(chief, "North")
    id = chief.send(Server.covers.add(plan_for([copy north])))
    expect not modeler.open_tab("/covers/{id}").is_visible("Edit terms")
    expect change_plan(modeler, id, plan_for([north], price: 1)) fails e
      and e.message == "Only a chief modeler can set up branches and covers."
  })
}

test "a cover needs branches that exist, and they can't then be deleted" {
  play(() => {
    chief = signed_in("admin")
    expect chief.send(Server.covers.add(plan_for([]))) fails e and e.message.contains("from 1 to")
    expect chief.send(Server.covers.add(plan_for(["gone"]))) fails e and e.kind is :not_found

    _ = chief.send(Server.covers.add(plan_for([add_branch(chief, "North")])))
    north = copy chief.send(Server.branches.list())[0].branch
    expect chief.send(Server.branches.delete(Seen.of(north))) fails e
      and e.message == "North shares 2027 cover, so it can't be deleted."
  })
}

test "a cover isn't changed or deleted from a screen that's out of date" {
  play(() => {
    cover = cover_with([("Alder", [1, 2, none])])
    (first_plan, first_sheet) = (plan_for(cover.branch_ids), cover.sheet())
    cover.set_loss(0, 2, 3)
    expect cover.chief.send(Server.covers.delete(cover.id, Seen.of(first_sheet))) fails e
      and e.code == "changed_elsewhere"

    change_plan(cover.chief, cover.id, plan_for(cover.branch_ids, price: 2000))
    stale = Edit.of(first_plan, plan_for(cover.branch_ids, price: 3000))
    expect cover.chief.send(Server.covers.update(cover.id, stale)) fails e
      and e.code == "changed_elsewhere"
    expect cover.sheet().terms.price == 2000 and cover.losses(0) == [1, 2, 3]
  })
}

test "the next cover has the same events and branches, and none of the losses" with test_tabs {
  play(() => {
    cover = cover_with([("Alder", [1, 2, 3]), ("Birch", [4, 5, 6])])
    tab = cover.chief.open_tab("/covers/{cover.id}")
    tab.click("More about this cover")
    tab.click("Start the next cover from this")
    tab.type("Name", "2028 cover")
    tab.type("Price", "1200")
    tab.click("Create")
    expect tab.is_visible("$1,200.00, divided by the worst 2 events and any ties")
    expect tab.texts(css(".event-name")) == ["Alder", "Birch"] and tab.is_visible("6 blanks")
    expect cover.losses(1) == [4, 5, 6]
  })
}
