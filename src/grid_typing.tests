// Typing in the grid: moving about it, replacing a figure, and what's read or refused.
import test_tabs { css, wait }
import server/scenarios
import ../share/worksheet { Currency, Loss }
import ./helpers/example_covers { cover_with_periods }
import ./helpers/grid {
  alder, birch, but_for, cedar, click_and_enter, columns, enter, figures, full_cover, open_as,
  period_column, press_keys,
}
import ./helpers/test_cover { cover_with }
import ./main { play }

with scenarios, test_tabs

test "the arrows move between cells, leaving one saves it, and Escape takes typing back" {
  play(() => {
    cover = cover_with([("Alder", [1, 2, 3]), ("Birch", [4, 5, 6])])
    tab = open_as("mo", cover)
    tab.focus("North in Alder")
    for key in ["right", "down", "9", "tab", "8", "escape", "up"] { tab.press(key) }
    expect tab.is_focused("West in Alder") and cover.losses(1) == [4, 9, 6]
  })
}

test "while there's typing the left arrow moves the caret, and Shift+Enter saves and goes up" {
  play(() => {
    cover = full_cover()
    tab = open_as("mo", cover)
    tab.click("North in Birch")
    for key in ["1", "2", "5", "left", "0", "shift+enter"] { tab.press(key) }
    expect tab.is_focused("North in Alder") and tab.value("North in Birch") == "1,205"
    expect figures(cover) == [alder, but_for(birch, 0, 1_205), cedar]
  })
}

test "the blanks are counted, and a button goes to the first" {
  play(() => {
    tab = open_as("mo", cover_with([("Alder", [0, 0, 0]), ("Birch", [0, none, none])]))
    expect tab.texts(css(".grid-bar .badge")) == ["2 blanks"]
    tab.click("Go to the first blank")
    expect tab.is_focused("South in Birch")
    tab.click("Covers")
    expect tab.is_visible("4 of 6 losses entered")
  })
}

// ## Replacing a figure

test "a loss that's typed again after a slip replaces the old one, and isn't added to its end" {
  play(() => {
    cover = cover_with([("Alder", [250])])
    tab = open_as("mo", cover)
    tab.focus("North in Alder")
    for key in ["3", "x", "enter", "3", "0", "0", "enter"] { tab.press(key) }
    expect cover.losses(0)[0] == 300
  })
}

test "typing replaces a loss that has come into the blank cell that the modeler is in" {
  play(() => {
    cover = cover_with([("Alder", [])])
    tab = open_as("mo", cover)
    tab.focus("North in Alder")
    cover.set_loss(0, 0, 7)
    wait(5s)
    for key in ["3", "0", "enter"] { tab.press(key) }
    expect cover.losses(0)[0] == 30
  })
}

test "typing or pasting replaces the figure in a cell that's clicked after Enter has reached it" {
  set_time_limit(2m)
  play(() => {
    cover = full_cover()
    tab = open_as("mo", cover)
    (column, figure, is_pasted) = each((0, 90, false), (1, 250, true), (period_column, 25, false))
    click_and_enter(tab, "{columns[column]} Alder", "9")
    below: Text = "{columns[column]} Birch"
    tab.click(below)
    if is_pasted { tab.paste(below, "{figure}") } else { press_keys(tab, "{figure}") }
    tab.press("enter")
    expect figures(cover) == [but_for(alder, column, 9), but_for(birch, column, figure), cedar]
  })
}

test "Backspace or Delete clears the whole figure, wherever the caret was put" {
  set_time_limit(2m)
  play(() => {
    cover = full_cover()
    tab = open_as("mo", cover)
    tab.click("North in Birch")
    for key in [each("home", "end"), each("backspace", "delete"), "enter"] { tab.press(key) }
    expect figures(cover) == [alder, but_for(birch, 0, none), cedar]
  })
}

// ## What's read

test "what isn't a loss is explained, and the cell keeps what it had" {
  play(() => {
    cover = cover_with([("Alder", [7])])
    tab = open_as("mo", cover)
    enter(tab, "North in Alder", "-3")
    expect tab.has_text(css(".toast"), "“-3” isn't a loss.") and tab.value("North in Alder") == "7"
    expect cover.losses(0)[0] == 7
  })
}

test "a comma before k, m or bn is refused, typed or pasted, with how to write it" {
  play(() => {
    cover = cover_with([("Alder", [60, 40, none])])
    tab = open_as("mo", cover)
    for typed in ["1,125m", "1,250k"] {
      enter(tab, "West in Alder", typed)
      expect tab.value("West in Alder") == "" and cover.losses(0) == [60, 40, none]
      expect tab.has_text(css(".toast"), "“{typed}” isn't a loss. Use no comma with k, m or bn.")
    }

    tab.paste("North in Alder", "5\t6\t1,125m")
    expect cover.losses(0) == [60, 40, none]
    expect tab.has_text(css(".toast"), "Write a fraction with a point, as in 1.125m,")

    for column, typed in ["1.125m", "1,125,000", "1125m"] {
      enter(tab, "{cover.sheet().branches[column].name} in Alder", typed)
    }

    expect cover.losses(0) == [1_125_000, 1_125_000, 1_125_000_000]
  })
}

test "an amount in euros isn't saved as that many dollars" {
  play(() => {
    cover = cover_with([("Alder", [7])])
    tab = open_as("mo", cover)
    enter(tab, "North in Alder", "€1.25m")
    expect cover.losses(0)[0] == 7
    expect tab.has_text(css(".toast"), "“€1.25m” isn't a loss in USD.")
  })
}

test "a typed or pasted amount may have its cover's own symbol, and no other" {
  set_time_limit(2m)
  play(() => {
    cover = cover_with([("Alder", [0, 0])])
    cover.change_terms(terms => { terms.currency = each(Currency.all) })
    tab = open_as("mo", cover)
    price = copy tab.texts(css("hgroup p"))[0]

    for symbol in ["$", "€", "£"] {
      for column in 0..2 { cover.set_loss(0, column, 0) }
      wait(5s)
      enter(tab, "North in Alder", "{symbol}5")
      tab.paste("South in Alder", "{symbol}5\r\n")

      // The page writes the price with the currency's symbol, if it has one.
      saved: Loss = if price.contains(symbol) { 5 } else { 0 }
      expect cover.losses(0) == [saved, saved, none]
    }
  })
}

test "a modeler types a period and clears one, and a wrong one is refused" {
  play(() => {
    cover = cover_with_periods()
    tab = open_as("mo", cover)
    for typed in ["0", "2.5", "100,001"] {
      enter(tab, "Return period of Alder", typed)
      expect tab.has_text(css(".toast"), "“{typed}” isn't a return period.")
      expect tab.value("Return period of Alder") == "500"
    }

    enter(tab, "Return period of Birch", "100000")
    enter(tab, "Return period of Cedar", "")
    expect tab.value("Return period of Birch") == "100,000"
    expect cover.periods() == [500, 100_000, none, 10]
  })
}
