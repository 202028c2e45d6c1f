// Drags and the undo keys change no saved figure. These scenes need what a real browser does to a
// field, and so run in Chromium.
import test_tabs
import server/scenarios
import ./helpers/grid {
  alder, birch, but_for, cedar, change_count, click_and_enter, columns, drag_text, enter, figures,
  full_cover, open_as, period_column, press_keys,
}
import ./main { play }

with scenarios, test_tabs

// ## Dragging

test "dragging from a figure to the one below changes neither" {
  set_time_limit(2m)
  play(() => {
    cover = full_cover()
    (tab, changes_before) = (open_as("mo", cover), change_count(cover))
    column = copy columns[each(0, period_column)]
    tab.click("{column} Alder")
    drag_text(tab, "{column} Alder", "{column} Birch")
    tab.click("West in Cedar")
    expect figures(cover) == [alder, birch, cedar] and change_count(cover) == changes_before
  })
}

test "text that's dragged from a cell's typing or from another field changes no figure" {
  set_time_limit(2m)
  play(() => {
    cover = full_cover()
    tab = open_as("mo", cover)
    from = each("North in Alder", "New event")
    tab.click(from)
    press_keys(tab, "123")
    tab.press("ctrl+a")
    drag_text(tab, from, "North in Birch")
    tab.click("West in Cedar")
    typed_in_alder = if from == "New event" { copy alder } else { but_for(alder, 0, 123) }
    expect figures(cover) == [typed_in_alder, birch, cedar] and tab.value(from) == "123"
  })
}

// ## The undo keys

test "Ctrl+Z takes back neither a paste nor a saved figure, and the paste's Undo button works" {
  set_time_limit(2m)
  play(() => {
    cover = full_cover()
    tab = open_as("mo", cover)
    column = each(2, period_column)
    click_and_enter(tab, "{columns[column]} Cedar", "55")
    with_55 = but_for(cedar, column, 55)
    tab.click("North in Alder")
    tab.paste("North in Alder", "11\t12\r\n13\t14\r\n")
    tab.press("ctrl+z")
    tab.click("South in Cedar")
    expect figures(cover) == [[11, 12, 1, 500], [13, 14, 2, 100], with_55]

    tab.click("Undo")
    expect figures(cover) == [alder, birch, with_55]

    tab.click("New event")
    for key in ["D", "ctrl+z", "ctrl+z"] { tab.press(key) }
    expect tab.is_focused("New event") and tab.value("New event") == ""
    tab.click("North in Alder")
    expect figures(cover) == [alder, birch, with_55]
  })
}

test "the undo keys leave typing alone in a field that hasn't got the cursor" {
  set_time_limit(2m)
  play(() => {
    tab = open_as("mo", full_cover())
    tab.click("New event")
    press_keys(tab, "Dogwood")
    elsewhere = each("Magnitude", "North in Alder", "Losses")
    tab.click(elsewhere)
    tab.press("ctrl+z")
    expect tab.is_focused(elsewhere) and tab.value("New event") == "Dogwood"
  })
}

test "the undo keys don't bring back an event that has been added" {
  play(() => {
    tab = open_as("mo", full_cover())
    for (field, text) in [("New event", "Dogwood"), ("Magnitude", "7")] {
      tab.click(field)
      press_keys(tab, text)
    }

    tab.press("enter")
    for field in ["Magnitude", "New event"] {
      tab.click(field)
      for key in ["ctrl+z", "ctrl+y"] { tab.press(key) }
      expect tab.is_focused(field) and tab.value(field) == ""
      tab.press("ctrl+z")
    }
  })
}
