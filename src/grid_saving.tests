// When what's typed in the grid is saved, and what the modeler is told if it isn't.
import calls { Seen }
import test_tabs { BrowserTab, css, wait }
import server/scenarios
import ../share/worksheet { Loss }
import ./account
import ./events
import ./helpers/grid {
  alder, birch, but_for, cedar, change_count, click_and_enter, columns, enter, figures, full_cover,
  look_away, notices, open_as, period_column, press_keys,
}
import ./helpers/test_cover { TestCover, add_branch, change_plan, cover_with, plan_for }
import ./helpers/users { invited, signed_in }
import ./main { play }

with scenarios, test_tabs

// ## Leaving a cell

test "looking at another tab in the middle of a number saves nothing, and typing carries on" {
  set_time_limit(2m)
  play(() => {
    cover = full_cover()
    (tab, changes_before) = (open_as("mo", cover), change_count(cover))
    (column, start, rest, figure) = each<(Int, Text, Text, Loss)>(
      (1, "1,250,", "000", 1_250_000),
      (1, "125", "400", 125_400),
      (period_column, "2", "500", 2_500),
    )
    cell: Text = "{columns[column]} Alder"
    tab.click(cell)
    press_keys(tab, start)
    look_away(tab, cell, () => {
      expect figures(cover) == [alder, birch, cedar] and notices(tab).is_empty()
    })

    press_keys(tab, rest)
    tab.press("enter")
    expect figures(cover) == [but_for(alder, column, figure), birch, cedar]
    expect notices(tab).is_empty() and change_count(cover) == changes_before + 1
  })
}

test "a modeler who comes back and goes to another cell has their typing saved" {
  play(() => {
    cover = full_cover()
    tab = open_as("mo", cover)
    tab.click("South in Alder")
    press_keys(tab, "125")
    look_away(tab, "South in Alder", () => {})
    tab.click("West in Cedar")
    expect figures(cover) == [but_for(alder, 1, 125), birch, cedar]
  })
}

test "the browser asks before a reload drops a loss that's being typed" {
  play(() => {
    tab = open_as("mo", cover_with([("Alder", [7])]))
    tab.type("North in Alder", "10")
    tab.reload()
    expect tab.browser_messages() == ["Leave site?"]
  })
}

type Leaving = link | other_tab | back | reload | other_address | event_removed | session_ended

fn leave(tab: BrowserTab, cover: TestCover, leaving: Leaving) {
  match leaving {
    :link => tab.click("Covers")
    :other_tab => tab.click("Charges")
    :back => tab.back()
    :reload => tab.reload()
    :other_address => tab.visit("/account")
    :event_removed =>
      cover.chief.send(Server.events.remove(cover.id, Seen.of(copy cover.sheet().events[0])))
    :session_ended => {
      signed_in("mo").send(Server.account.change_password("a-password", "a-new-password"))
      wait(5s)
      tab.type("Email", "mo@example.com")
      tab.type("Password", "a-new-password")
      tab.click("Sign in")
    }
  }

  wait(5s)
}

test "however a cell goes, what's typed in it is saved, or the modeler is asked or shown it" {
  set_time_limit(2m)
  play(() => {
    cover = cover_with([("Alder", [7])])
    tab = invited("mo", :modeler).0.open_tab("/covers")
    tab.click("2027 cover")
    tab.type("North in Alder", "4321")
    leave(tab, cover, each(Leaving.all))

    is_saved = cover.sheet().events.any(event => event.losses[0] == 4321)
    was_asked = not tab.browser_messages().is_empty()
    expect is_saved != (was_asked or tab.has_text(css("body"), "You had typed: “4321”"))
  })
}

test "a saved figure isn't said to be perhaps unsaved, after typing over it has come to nothing" {
  set_time_limit(2m)
  play(() => {
    cover = full_cover()
    tab = open_as("mo", cover)
    (column, noun) = each((0, "loss"), (period_column, "return period"))
    cell: Text = "{columns[column]} Alder"
    click_and_enter(tab, cell, "50")
    tab.click(cell)
    is_slip = each(false, true)
    for key in if is_slip { ["x", "enter"] } else { ["7", "escape"] } { tab.press(key) }
    tab.click("Charges")
    expect figures(cover) == [but_for(alder, column, 50), birch, cedar]
    expect notices(tab).size == if is_slip { 1 } else { 0 }
    expect notices(tab).all(notice => notice.starts_with("“x” isn't a {noun}."))
  })
}

// ## Other people's changes

test "a modeler doesn't overwrite a loss that came while they were typing" {
  play(() => {
    cover = cover_with([("Alder", [])])
    (ann, bo) = (open_as("ann", cover), open_as("bo", cover))
    ann.type("North in Alder", "10")
    enter(bo, "North in Alder", "20")
    wait(5s)
    if each(true, false) { ann.press("0") }
    ann.press("enter")
    expect ann.has_text(css("body"), "Someone else has just changed the loss for North in Alder")
    expect ann.value("North in Alder") == "20" and cover.losses(0)[0] == 20
  })
}

test "a paste doesn't overwrite a loss that came while the modeler's typing hid it" {
  play(() => {
    cover = cover_with([("Alder", [250])])
    tab = open_as("mo", cover)
    tab.type("North in Alder", "1")
    cover.set_loss(0, 0, 7)
    wait(5s)
    tab.paste("North in Alder", "30\r\n")
    expect cover.losses(0)[0] == 7 and tab.has_text(css("body"), "Someone else has just changed")
  })
}

test "a modeler who types the loss that they saw is told if it has been changed meanwhile" {
  play(() => {
    cover = cover_with([("Alder", [250])])
    tab = open_as("mo", cover)
    tab.type("North in Alder", "250")
    cover.set_loss(0, 0, 7)
    wait(5s)
    tab.press("enter")
    expect cover.losses(0)[0] == 7 and tab.has_text(css("body"), "Someone else has just changed")
  })
}

test "typing stays with its cell while the chief modeler changes the branches" {
  play(() => {
    cover = cover_with([("Alder", [1, 2, 3])])
    tab = open_as("mo", cover)
    tab.type("West in Alder", "9")
    added = ["East", "Isles"].map(name => add_branch(cover.chief, name))
    change_plan(cover.chief, cover.id, plan_for(cover.branch_ids[1..] + added))
    wait(5s)
    tab.press("enter")
    expect cover.losses(0) == [2, 9, none, none] and tab.value("Isles in Alder") == ""
  })
}

// ## A bad network

test "a loss that's typed twice ends as the second, whatever the network does" {
  play(() => {
    cover = cover_with([("Alder", [])])
    tab = open_as("mo", cover)
    tab.set_network(each(:lost_request(1), :lost_reply(1), :late_request(3s), :repeat(5s)))
    for text in ["10", "20"] { enter(tab, "North in Alder", text) }
    expect tab.value("North in Alder") == "20"
    wait(45s)
    expect cover.losses(0)[0] == 20 and not tab.has_text(css("body"), "Someone else")
  })
}

test "a period that's typed twice ends as the second, whatever the network does" {
  play(() => {
    cover = cover_with([("Alder", [])])
    tab = open_as("mo", cover)
    tab.set_network(each(:lost_request(1), :lost_reply(1), :late_request(3s), :repeat(5s)))
    for text in ["10", "20"] { enter(tab, "Return period of Alder", text) }
    expect tab.value("Return period of Alder") == "20"
    wait(45s)
    expect cover.periods() == [20] and not tab.has_text(css("body"), "Someone else")
  })
}

test "a loss that can't be saved doesn't stay on the screen" {
  play(() => {
    tab = open_as("mo", cover_with([("Alder", [7])]))
    tab.set_network(:offline)
    enter(tab, "North in Alder", "10")
    expect tab.is_visible("Saving…")
    wait(1m)
    expect tab.value("North in Alder") == "7"
    expect tab.has_text(css("body"), "The server can't be reached")
  })
}

test "a period that can't be saved goes back, is quoted, and isn't saved later" {
  play(() => {
    cover = full_cover()
    tab = open_as("mo", cover)
    tab.set_network(:offline)
    enter(tab, "Return period of Alder", "250")
    expect tab.value("Return period of Alder") == "250" and tab.is_visible("Saving…")

    wait(40s)
    expect tab.value("Return period of Alder") == "500" and not tab.is_visible("Saving…")
    expect notices(tab).any(notice => notice.contains("“250”"))

    tab.set_network(:ok)
    wait(1m)
    expect tab.value("Return period of Alder") == "500" and figures(cover) == [alder, birch, cedar]
  })
}
