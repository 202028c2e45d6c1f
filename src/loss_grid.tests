// Scenes in which modelers use the grid.
import calls { Seen }
import test_tabs { BrowserTab, css, wait }
import server/scenarios
import ../share/worksheet { Currency, Loss }
import ./account
import ./events
import ./helpers/grid { enter, open_as }
import ./helpers/test_cover { TestCover, add_branch, change_plan, cover_with, plan_for }
import ./helpers/users { invited, signed_in }
import ./main { play }

with scenarios, test_tabs

test "a modeler adds events and types losses, and an event has no total while one is blank" {
  play(() => {
    cover = cover_with([])
    tab = open_as("mo", cover)
    for name in ["Alder", "Birch"] {
      tab.type("New event", name)
      tab.click("Add event")
    }

    enter(tab, "North in Alder", "1.5m")
    expect tab.is_focused("North in Birch") and tab.value("North in Alder") == "1,500,000"
    enter(tab, "South in Alder", "250k")
    expect tab.texts(css("td.total")) == ["1 blank", "3 blanks"]
    enter(tab, "West in Alder", "0")
    expect tab.texts(css("td.total")) == ["1,750,000", "3 blanks"]
    enter(tab, "South in Alder", "")
    expect cover.losses(0) == [1_500_000, none, 0]
  })
}

test "the arrows move between cells, leaving one saves it, and Escape takes typing back" {
  play(() => {
    cover = cover_with([("Alder", [1, 2, 3]), ("Birch", [4, 5, 6])])
    tab = open_as("mo", cover)
    tab.focus("North in Alder")
    for key in ["right", "down", "9", "tab", "8", "escape", "up"] { tab.press(key) }
    expect tab.is_focused("West in Alder") and cover.losses(1) == [4, 9, 6]
  })
}

test "what isn't a loss is explained, and the cell keeps what it had" {
  play(() => {
    cover = cover_with([("Alder", [7])])
    tab = open_as("mo", cover)
    enter(tab, "North in Alder", "-3")
    expect tab.has_text(css(".toast"), "“-3” isn't a loss.") and tab.value("North in Alder") == "7"
    expect cover.losses(0)[0] == 7
  })
}

test "a comma before k, m or bn is refused, typed or pasted, with how to write it" {
  play(() => {
    cover = cover_with([("Alder", [60, 40, none])])
    tab = open_as("mo", cover)
    for typed in ["1,125m", "1,250k"] {
      enter(tab, "West in Alder", typed)
      expect tab.value("West in Alder") == "" and cover.losses(0) == [60, 40, none]
      expect tab.has_text(css(".toast"), "“{typed}” isn't a loss. Use no comma with k, m or bn.")
    }

    tab.paste("North in Alder", "5\t6\t1,125m")
    expect cover.losses(0) == [60, 40, none]
    expect tab.has_text(css(".toast"), "Write a fraction with a point, as in 1.125m,")

    for column, typed in ["1.125m", "1,125,000", "1125m"] {
      enter(tab, "{cover.sheet().branches[column].name} in Alder", typed)
    }

    expect cover.losses(0) == [1_125_000, 1_125_000, 1_125_000_000]
  })
}

test "an amount in euros isn't saved as that many dollars" {
  play(() => {
    cover = cover_with([("Alder", [7])])
    tab = open_as("mo", cover)
    enter(tab, "North in Alder", "€1.25m")
    expect cover.losses(0)[0] == 7
    expect tab.has_text(css(".toast"), "“€1.25m” isn't a loss in USD.")
  })
}

test "a typed or pasted amount may have its cover's own symbol, and no other" {
  set_time_limit(2m)
  play(() => {
    cover = cover_with([("Alder", [0, 0])])
    cover.change_terms(terms => { terms.currency = each(Currency.all) })
    tab = open_as("mo", cover)
    price = copy tab.texts(css("hgroup p"))[0]

    for symbol in ["$", "€", "£"] {
      for column in 0..2 { cover.set_loss(0, column, 0) }
      wait(5s)
      enter(tab, "North in Alder", "{symbol}5")
      tab.paste("South in Alder", "{symbol}5\r\n")

      // The page writes the price with the currency's symbol, if it has one.
      saved: Loss = if price.contains(symbol) { 5 } else { 0 }
      expect cover.losses(0) == [saved, saved, none]
    }
  })
}

test "a loss that's typed again after a slip replaces the old one, and isn't added to its end" {
  play(() => {
    cover = cover_with([("Alder", [250])])
    tab = open_as("mo", cover)
    tab.focus("North in Alder")
    for key in ["3", "x", "enter", "3", "0", "0", "enter"] { tab.press(key) }
    expect cover.losses(0)[0] == 300
  })
}

test "typing replaces a loss that has come into the blank cell that the modeler is in" {
  play(() => {
    cover = cover_with([("Alder", [])])
    tab = open_as("mo", cover)
    tab.focus("North in Alder")
    cover.set_loss(0, 0, 7)
    wait(5s)
    for key in ["3", "0", "enter"] { tab.press(key) }
    expect cover.losses(0)[0] == 30
  })
}

test "a pasted block keeps its blanks, and can be undone" {
  play(() => {
    cover = cover_with([("Alder", [1, 2, 3]), ("Birch", [4, none, 6])])
    tab = open_as("mo", cover)
    tab.paste("South in Alder", "1,000\t\r\n0\t2k\r\n")
    expect cover.losses(0) == [1, 1_000, none] and cover.losses(1) == [4, 0, 2_000]
    tab.click("Undo")
    expect cover.losses(0) == [1, 2, 3] and cover.losses(1) == [4, none, 6]
  })
}

test "none of a block is pasted if it's too wide, too tall or has a mistake" {
  play(() => {
    cover = cover_with([("Alder", [1, 2, 3])])
    tab = open_as("mo", cover)
    tab.paste("South in Alder", each("7\t8\t9", "7\n8", "7\tn/a"))
    expect tab.count(css(".toast[data-kind=error]")) == 1 and cover.losses(0) == [1, 2, 3]
  })
}

test "a modeler doesn't overwrite a loss that came while they were typing" {
  play(() => {
    cover = cover_with([("Alder", [])])
    (ann, bo) = (open_as("ann", cover), open_as("bo", cover))
    ann.type("North in Alder", "10")
    enter(bo, "North in Alder", "20")
    wait(5s)
    if each(true, false) { ann.press("0") }
    ann.press("enter")
    expect ann.has_text(css("body"), "Someone else has just changed the loss for North in Alder")
    expect ann.value("North in Alder") == "20" and cover.losses(0)[0] == 20
  })
}

test "a paste doesn't overwrite a loss that came while the modeler's typing hid it" {
  play(() => {
    cover = cover_with([("Alder", [250])])
    tab = open_as("mo", cover)
    tab.type("North in Alder", "1")
    cover.set_loss(0, 0, 7)
    wait(5s)
    tab.paste("North in Alder", "30\r\n")
    expect cover.losses(0)[0] == 7 and tab.has_text(css("body"), "Someone else has just changed")
  })
}

test "a modeler who types the loss that they saw is told if it has been changed meanwhile" {
  play(() => {
    cover = cover_with([("Alder", [250])])
    tab = open_as("mo", cover)
    tab.type("North in Alder", "250")
    cover.set_loss(0, 0, 7)
    wait(5s)
    tab.press("enter")
    expect cover.losses(0)[0] == 7 and tab.has_text(css("body"), "Someone else has just changed")
  })
}

test "a loss that's typed twice ends as the second, whatever the network does" {
  play(() => {
    cover = cover_with([("Alder", [])])
    tab = open_as("mo", cover)
    tab.set_network(each(:lost_request(1), :lost_reply(1), :late_request(3s), :repeat(5s)))
    for text in ["10", "20"] { enter(tab, "North in Alder", text) }
    expect tab.value("North in Alder") == "20"
    wait(45s)
    expect cover.losses(0)[0] == 20 and not tab.has_text(css("body"), "Someone else")
  })
}

test "a loss that can't be saved doesn't stay on the screen" {
  play(() => {
    tab = open_as("mo", cover_with([("Alder", [7])]))
    tab.set_network(:offline)
    enter(tab, "North in Alder", "10")
    expect tab.is_visible("Saving…")
    wait(1m)
    expect tab.value("North in Alder") == "7"
    expect tab.has_text(css("body"), "The server can't be reached")
  })
}

test "the browser asks before a reload drops a loss that's being typed" {
  play(() => {
    tab = open_as("mo", cover_with([("Alder", [7])]))
    tab.type("North in Alder", "10")
    tab.reload()
    expect tab.browser_messages() == ["Leave site?"]
  })
}

type Leaving = link | other_tab | back | reload | other_address | event_removed | session_ended

fn leave(tab: BrowserTab, cover: TestCover, leaving: Leaving) {
  match leaving {
    :link => tab.click("Covers")
    :other_tab => tab.click("Charges")
    :back => tab.back()
    :reload => tab.reload()
    :other_address => tab.visit("/account")
    :event_removed =>
      cover.chief.send(Server.events.remove(cover.id, Seen.of(copy cover.sheet().events[0])))
    :session_ended => {
      signed_in("mo").send(Server.account.change_password("a-password", "a-new-password"))
      wait(5s)
      tab.type("Email", "mo@example.com")
      tab.type("Password", "a-new-password")
      tab.click("Sign in")
    }
  }

  wait(5s)
}

test "however a cell goes, what's typed in it is saved, or the modeler is asked or shown it" {
  set_time_limit(2m)
  play(() => {
    cover = cover_with([("Alder", [7])])
    tab = invited("mo", :modeler).0.open_tab("/covers")
    tab.click("2027 cover")
    tab.type("North in Alder", "4321")
    leave(tab, cover, each(Leaving.all))

    is_saved = cover.sheet().events.any(event => event.losses[0] == 4321)
    was_asked = not tab.browser_messages().is_empty()
    expect is_saved != (was_asked or tab.has_text(css("body"), "You had typed: “4321”"))
  })
}

test "a modeler renames one event and removes another" {
  play(() => {
    tab = open_as("mo", cover_with([("Alder", [1, 2, 3]), ("Birch", [4, 5, 6])]))
    tab.click("Change Birch")
    tab.click("Edit name or magnitude")
    tab.type("Name", "Beech")
    tab.type(css("dialog [inputmode=decimal]"), "7.2")
    tab.click("Save")
    tab.click("Change Alder")
    tab.click("Remove event")
    tab.click("Remove")
    expect tab.texts(css(".event-name")) == ["Beech M7.2"] and tab.value("West in Beech") == "6"
  })
}

test "the blanks are counted, and a button goes to the first" {
  play(() => {
    tab = open_as("mo", cover_with([("Alder", [0, 0, 0]), ("Birch", [0, none, none])]))
    expect tab.texts(css(".grid-bar .badge")) == ["2 blanks"]
    tab.click("Go to the first blank")
    expect tab.is_focused("South in Birch")
    tab.click("Covers")
    expect tab.is_visible("4 of 6 losses entered")
  })
}

test "typing stays with its cell while the chief modeler changes the branches" {
  play(() => {
    cover = cover_with([("Alder", [1, 2, 3])])
    tab = open_as("mo", cover)
    tab.type("West in Alder", "9")
    added = ["East", "Isles"].map(name => add_branch(cover.chief, name))
    change_plan(cover.chief, cover.id, plan_for(cover.branch_ids[1..] + added))
    wait(5s)
    tab.press("enter")
    expect cover.losses(0) == [2, 9, none, none] and tab.value("Isles in Alder") == ""
  })
}
