import calls { Edit }
import csv
import tasks
import test_tabs { css, wait }
import server/scenarios { kill, start }
import ./branches { BranchDetails }
import ./covers
import ./events
import ./helpers/example_covers { quake_cover, quake_plan, tied_cover }
import ./helpers/test_cover {
  add_branch, change_plan, charges_in, head_of, plan_for, publish_now, published, publishing,
  standing_of,
}
import ./helpers/users { invited }
import ./main { play }

with scenarios

test "only a chief modeler can publish" {
  play(() => {
    (cover, (ann, _)) = (tied_cover(), invited("ann", each(:branch_head, :modeler)))
    expect ann.send(publishing(cover)) fails e and e.message == "Only a chief modeler can publish."
  })
}

test "a blank blocks publication, until a number is typed there" {
  play(() => {
    cover = tied_cover()
    cover.set_loss(1, 1, none)
    expect publish_now(cover) fails e and e.message.starts_with("1 loss is blank.")
    expect standing_of(cover) is :unpublished
    cover.set_loss(1, 1, 0)
    publish_now(cover)
    expect charges_in(cover, 1) == [125, 562.50, 312.50]
  })
}

test "figures that the chief modeler hasn't seen aren't published" {
  play(() => {
    cover = tied_cover()
    stale = publishing(cover)
    if each(true, false) {
      cover.set_loss(0, 0, 61)
    } else {
      change_plan(cover.chief, cover.id, plan_for(cover.branch_ids, price: 2000))
    }

    expect cover.chief.send(stale) fails e and e.message.contains("changed since you saw them")
  })
}

test "no later edit, correction or restart changes what was published" {
  play(() => {
    cover = tied_cover()
    publish_now(cover)
    first = published(cover, 1)

    cover.set_loss(1, 0, 500)
    cover.chief.send(Server.events.remove(cover.id, Seen.of(copy cover.sheet().events[0])))
    renaming = Edit.of(BranchDetails { name: "North" }, BranchDetails { name: "Arctic" })
    _ = cover.chief.send(Server.branches.update(cover.branch_ids[0], renaming))
    change_plan(cover.chief, cover.id, plan_for(cover.branch_ids, price: 900))
    expect published(cover, 1) == first and standing_of(cover) == :edited_since(1)

    expect publish_now(cover, " ") fails e and e.field == "note"
    publish_now(cover, "Birch was too low.")
    kill()
    start([])
    expect published(cover, 1) == PublishedReport { ..first, latest_version: 2 }
    expect charges_in(cover, 2) == [540, 260, 100] and standing_of(cover) == :published(2)
  })
}

test "charges aren't compared with a version in another currency" {
  play(() => {
    cover = tied_cover()
    publish_now(cover)
    cover.change_terms(terms => { terms.currency = :eur })
    publish_now(cover, "It's priced in euros.")
    expect published(cover, 2).baseline is none
  })
}

test "a published cover can't be deleted, and nor can a branch that it charged" {
  play(() => {
    cover = tied_cover()
    publish_now(cover)
    change_plan(cover.chief, cover.id, plan_for(cover.branch_ids[1..]))
    expect cover.chief.send(Server.covers.delete(cover.id, Seen.of(cover.sheet()))) fails e
      and e.message.contains("has been published")
    north = copy cover.chief.send(Server.branches.list())[0].branch
    expect cover.chief.send(Server.branches.delete(Seen.of(north))) fails e
      and e.message.contains("has a published charge")
  })
}

test "two chief modelers publish while a loss is cleared, and at most one whole version comes" {
  play(() => {
    simulate(only: [], () => {
      cover = tied_cover()
      (chiefs, call) = ([copy cover.chief, invited("cy", :chief).0], publishing(cover, "Final"))
      clearing = Server.events.set_losses(cover.id, [cover.cell(2, 0, 40, none)])
      replies = tasks.map_index(3, i => {
        if i < 2 { chiefs[i].post_call(call) } else { cover.chief.post_call(clearing) }
      })

      made = replies[..2].count(reply => reply.status() == 200)
      expect made <= 1 and cover.chief.send(Server.covers.open(cover.id)).versions.size == made
      if made == 1 { expect charges_in(cover, 1) == [125, 562.50, 312.50] }
    })
  })
}

test "a version is published once, even if the server crashes or its disk fails" {
  play(() => {
    cover = tied_cover()
    (same_call, call) = (cover.chief.with_header("idempotency-key", "once"), publishing(cover))
    _ = simulate(() => same_call.post_call(call))
    expect same_call.send(call) == 1
    expect publish_now(cover, "Again") fails e and e.message.contains("already published")
  })
}

// ## Through the page

test "the chief modeler publishes, and then publishes a correction" with test_tabs {
  play(() => {
    cover = tied_cover()
    tab = cover.chief.open_tab("/covers/{cover.id}?tab=charges")
    tab.click("Publish…")
    expect tab.texts(css(".receipt dd")) == ["$125.00", "$562.50", "$312.50", "$1,000.00"]
    tab.click("Publish")
    expect tab.has_text(css("hgroup"), "Version 1, published by Chief modeler on Mar 1, 2027")

    cover.set_loss(1, 0, 600)
    tab.visit("/covers/{cover.id}?tab=charges")
    expect tab.is_visible("Edited since version 1")
    changes: List<Text> = ["+$515.00", "−$302.50", "−$212.50"]
    expect tab.texts(css(".change")) == changes
    tab.click("Publish a correction…")
    tab.click("Publish")
    expect tab.is_visible("Tell the branch heads what has changed.")
    tab.type("What has changed", "Birch was too low.")
    tab.click("Publish")
    expect tab.texts(css(".change")) == changes and tab.is_visible("Birch was too low.")

    tab.click("All versions")
    expect tab.texts(css(".versions .badge")) == ["Current", "Replaced"]
    tab.click("Version 1")
    expect tab.is_visible("This has been replaced by version 2.")
    expect tab.texts(css(".charges strong")) == ["$562.50", "$312.50", "$125.00"]
  })
}

test "a branch that's left out is named before publishing, and needs a note" with test_tabs {
  play(() => {
    cover = quake_cover()
    hana = head_of(cover, 0)
    change_plan(cover.chief, cover.id, quake_plan(cover.branch_ids[..2]))
    tab = cover.chief.open_tab("/covers/{cover.id}?tab=charges")
    tab.click("Publish…")
    expect tab.texts(css(".left-out"))
      == ["West doesn't share this cover, so the rest pay the whole price. Say why in the note."]
    tab.click("Publish")
    expect tab.is_visible("Tell the branch heads why this cover leaves out West.")
    expect standing_of(cover) is :unpublished

    tab.type("Note", "West has its own policy")
    tab.click("Publish")
    expect charges_in(cover, 1) == [600, 400]
    statement = hana.open_tab("/charges/{cover.id}/1/{cover.branch_ids[0]}")
    expect statement.is_visible("West has its own policy")
  })
}

test "a first version that every branch shares needs no note" with test_tabs {
  play(() => {
    cover = quake_cover()
    cover.set_loss(0, 2, 0)
    tab = cover.chief.open_tab("/covers/{cover.id}?tab=charges")
    tab.click("Publish…")
    expect tab.count(css(".left-out")) == 0 and tab.is_visible("Note (optional)")
    tab.click("Publish")
    expect charges_in(cover, 1) == [600, 400, 0]
  })
}

test "a branch that's added while the dialog is open isn't left out unseen" with test_tabs {
  play(() => {
    cover = quake_cover()
    change_plan(cover.chief, cover.id, quake_plan(cover.branch_ids[..2]))
    tab = cover.chief.open_tab("/covers/{cover.id}?tab=charges")
    tab.click("Publish…")
    tab.type("Note", "West has its own policy")
    stale = publishing(cover, "West has its own policy")
    _ = add_branch(cover.chief, "East")
    expect cover.chief.send(stale) fails e and e.code == "changed_elsewhere"

    wait(5s)
    tab.click("Publish")
    expect tab.has_text(css(".left-out"), "West and East don't share this cover")
    expect tab.has_text(css("dialog"), "changed since") and standing_of(cover) is :unpublished
    tab.click("Publish")
    expect charges_in(cover, 1) == [600, 400]
  })
}

test "Publish is stopped once if a loss changes while the dialog is open" with test_tabs {
  play(() => {
    cover = tied_cover()
    tab = cover.chief.open_tab("/covers/{cover.id}?tab=charges")
    tab.click("Publish…")
    cover.set_loss(1, 0, 600)
    wait(5s)
    tab.click("Publish")
    expect tab.has_text(css("dialog"), "changed since") and standing_of(cover) is :unpublished
    tab.click("Publish")
    expect charges_in(cover, 1) == [640, 260, 100]
  })
}

test "a modeler sees the charges, and isn't offered Publish" with test_tabs {
  play(() => {
    tab = invited("mo", :modeler).0.open_tab("/covers/{tied_cover().id}?tab=charges")
    expect tab.is_visible("$562.50") and not tab.is_visible("Publish…")
  })
}

test "a version's spreadsheet has its published charges and losses" with test_tabs {
  play(() => {
    cover = tied_cover()
    publish_now(cover)
    cover.set_loss(1, 0, 600)
    tab = cover.chief.open_tab("/covers/{cover.id}/versions/1")
    tab.click("Download CSV")
    file = copy tab.downloads()[0]
    expect file.name == "2027 cover, version 1.csv"
    expect csv.rows(file.text(), ',').map(row => row.join("|")) == [
      "Branch|Currency|Charge|Loss in the worst events|Cedar (counts)|Alder (counts)|Dogwood (counts)|Birch (doesn't count)",
      "North|USD|125.00|100|40|60|0|190",
      "South|USD|562.50|450|260|140|50|0",
      "West|USD|312.50|250|100|0|150|0",
    ]
  })
}
