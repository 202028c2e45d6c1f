// Scenes of a cover that has a retention or a limit, or weighs by likelihood.
import calls { Seen }
import test_tabs { BrowserTab, css, wait }
import server/scenarios
import ../share/worksheet { Limit, Money, Retention }
import ./covers
import ./events
import ./helpers/example_covers { cover_with_periods, layered_cover, quake_cover }
import ./helpers/grid { full_cover }
import ./helpers/old_stores { play_on_old_duplicate_covers }
import ./helpers/test_cover {
  TestCover, change_plan, charges_in, head_of, publish_now, publishing, read_as, set_policy,
  standing_of,
}
import ./helpers/users { invited, signed_in }
import ./history
import ./main { play }

with scenarios

fn working_charges(cover: TestCover) -> List<Money> {
  match cover.chief.send(Server.covers.open(cover.id)).preview {
    :ready(report) => report.charges.map(line => line.charge)
    :blocked(_) => []
  }
}

test "periods that aren't in use aren't published, and changing one isn't an edit" {
  play(() => {
    cover = cover_with_periods()
    (hana, from_old_screen) = (head_of(cover, 0), publishing(cover))
    cover.set_period(1, 200)
    expect cover.chief.send(from_old_screen) == 1 and charges_in(cover, 1) == [350, 350, 300]
    expect read_as(hana, cover, 1, 0).events.all(line => line.period is none)

    cover.set_period(0, none)
    expect working_charges(cover) == [350, 350, 300] and standing_of(cover) == :published(1)
    expect publish_now(cover, "Again") fails e and e.message.contains("already published")
  })
}

test "a blank period in use blocks publication, and a change reaches heads only in a new version" {
  play(() => {
    cover = layered_cover()
    hana = head_of(cover, 0)
    publish_now(cover)
    first = read_as(hana, cover, 1, 0)
    expect first.charge == 200 and first.events.map(line => line.period) == [500, 100, 50, 10]

    cover.set_period(3, none)
    expect working_charges(cover).is_empty()
    expect publish_now(cover, "Again") fails e
      and e.message.starts_with("1 return period is blank.")
    cover.set_period(3, 10)
    expect standing_of(cover) == :published(1)

    cover.set_period(1, 200)
    expect working_charges(cover) == [300, 483.33, 216.67]
    expect standing_of(cover) == :edited_since(1) and read_as(hana, cover, 1, 0) == first
    publish_now(cover, "Birch is rarer.")
    expect read_as(hana, cover, 2, 0).charge == 300 and read_as(hana, cover, 1, 0) == first
  })
}

test "each of the terms has to be seen to be published, even if it changes no charge" {
  play(() => {
    cover = cover_with_periods()
    stale = publishing(cover)
    (retention, limit, weighs) =
      each<(Retention, Limit?, Bool)>((1, none, false), (0, 5_000, false), (0, none, true))
    set_policy(cover, retention: retention, limit: limit, weighs: weighs)
    expect cover.chief.send(stale) fails e and e.code == "changed_elsewhere"
  })
}

test "nobody types over, removes or publishes a period in use that they haven't seen" {
  play(() => {
    cover = cover_with_periods()
    set_policy(cover, weighs: true)
    (mo, nia) = (invited("mo", :modeler).0, invited("nia", :modeler).0)
    (birch, stale) = (copy cover.sheet().events[1], publishing(cover))
    mo.send(Server.events.set_periods(cover.id, [cover.period_cell(1, 100, 200)]))

    expect nia.send(Server.events.set_periods(cover.id, [cover.period_cell(1, 100, 150)])) fails e
      and e.message.contains("just changed the return period of Birch")
    expect nia.send(Server.events.remove(cover.id, Seen.of(birch))) fails e
      and e.code == "changed_elsewhere"
    expect cover.chief.send(stale) fails e and e.code == "changed_elsewhere"

    last = copy nia.send(Server.history.of_cover(cover.id)).latest[0]
    expect last.author == "mo" and last.event == "Birch" and last.figure == :period(100, 200)
  })
}

test "a modeler can't set a retention" {
  play(() => {
    (cover, (mo, _)) = (cover_with_periods(), invited("mo", :modeler))
    var plan = copy mo.send(Server.covers.open(cover.id)).plan
    plan.terms.retention = 400
    expect change_plan(mo, cover.id, plan) fails e and e.kind is :forbidden
  })
}

test "covers that an earlier build saved have plain terms and blank periods, and aren't edited" {
  play_on_old_duplicate_covers(() => {
    chief = signed_in("admin")
    listed = chief.send(Server.covers.list())
    expect listed.size == 2
    for cover in listed {
      expect cover.terms.is_plain() and cover.standing == :published(1)
      expect chief.send(Server.covers.open(cover.id)).sheet.events[0].period is none
    }
  })
}

// ## Through the page

test "the chief modeler sets the terms, and takes them off again" with test_tabs {
  play(() => {
    cover = cover_with_periods()
    tab = cover.chief.open_tab("/covers/{cover.id}?tab=charges")
    tab.click("Edit terms")
    expect tab.value("Retention") == "0" and tab.value("Limit") == ""
    tab.type("Retention", "1,000,000,000,000")
    tab.type("Limit", "0")
    tab.click("Weigh by likelihood")
    tab.click("Save")
    expect tab.is_visible("Enter a retention from 0 to 999,999,999,999.")
    expect tab.is_visible("Enter a limit from 1 to 999,999,999,999, or leave it blank.")

    tab.type("Retention", "400")
    tab.type("Limit", "500")
    tab.click("Save")
    expect tab.has_text(css("main > header"), "Retention $400, limit $500, weighed by likelihood")
    expect tab.texts(css(".charges strong")) == ["$544.44", "$255.56", "$200.00"]

    tab.click("Edit terms")
    tab.type("Retention", "0")
    tab.type("Limit", "")
    tab.click("Weigh by likelihood")
    tab.click("Save")
    expect cover.sheet().terms.is_plain() and cover.periods() == [500, 100, 50, 10]
    expect not tab.screen().contains("Retention")
  })
}

test "the next cover begins with the same terms and periods, and blank losses" with test_tabs {
  play(() => {
    cover = layered_cover()
    cover.set_period(1, 200)
    tab = cover.chief.open_tab("/covers/{cover.id}")
    tab.click("More about this cover")
    tab.click("Start the next cover from this")
    tab.type("Name", "Quake 2028")
    tab.type("Price", "1200")
    tab.click("Create")
    expect tab.is_visible("Quake 2028") and tab.is_visible("12 blanks")
    expect tab.is_visible("Retention $400, limit $500, weighed by likelihood")
    expect ["Alder", "Birch", "Cedar", "Dogwood"].map(name => tab.value("Return period of {name}"))
      == ["500", "200", "50", "10"]
  })
}

test "blank periods are named and counted while they're in use, beside blank losses"
    with test_tabs {
  play(() => {
    cover = layered_cover()
    cover.set_period(3, none)
    tab = cover.chief.open_tab("/covers/{cover.id}?tab=charges")
    expect tab.is_visible(
      "1 return period is blank. This cover weighs by likelihood, so every event needs one."
    )
    expect tab.texts(css(".blanks li")) == ["Return periods Dogwood 1 blank"]
    expect tab.count(css(".charges")) == 0 and not tab.is_visible("Publish…")

    cover.set_period(0, none)
    cover.set_loss(1, 0, none)
    wait(5s)
    expect tab.texts(css(".blanks li"))
      == ["North Birch 1 blank", "Return periods Alder · Dogwood 2 blanks"]
    tab.click("Losses")
    tab.click("Go to the first blank")
    expect tab.is_focused("Return period of Alder") and tab.count(css("input.blank")) == 3
    expect tab.texts(css(".grid-bar .badge")) == ["3 blanks"]

    set_policy(cover, retention: 400)
    wait(5s)
    expect tab.texts(css(".grid-bar .badge")) == ["1 blank"] and tab.count(css("input.blank")) == 1
    tab.click("Charges")
    expect tab.texts(css(".blanks li")) == ["North Birch 1 blank"]
  })
}

test "a cover whose policy would pay nothing says so, and can't be published" with test_tabs {
  play(() => {
    cover = cover_with_periods()
    set_policy(cover, retention: 1_000)
    reason = "The policy would pay nothing, since no event's company total is above the retention."
    expect cover.chief.open_tab("/covers/{cover.id}?tab=charges").is_visible(reason)
    expect publish_now(cover) fails e and e.message == reason
  })
}

test "an event with a payout that misses the cutoff is named, which blocks nothing" with test_tabs {
  play(() => {
    cover = cover_with_periods()
    retention: Retention = each(0, 250, 300)
    set_policy(cover, retention: retention, limit: 900)
    named: List<Text> = if retention == 250 {
      ["Dogwood has a payout but misses the cutoff, so it doesn't count."]
    } else {
      []
    }

    tab = cover.chief.open_tab("/covers/{cover.id}?tab=charges")
    expect tab.texts(css(".missed")) == named
    tab.click("Publish…")
    expect tab.texts(css("dialog .missed")) == named
    tab.click("Publish")
    expect standing_of(cover) == :published(1)
  })
}

test "several events that miss the cutoff are named together" with test_tabs {
  play(() => {
    cover = full_cover()
    set_policy(cover, retention: 10)
    tab = cover.chief.open_tab("/covers/{cover.id}?tab=charges")
    expect tab.texts(css(".missed"))
      == ["Alder and Cedar have payouts but miss the cutoff, so they don't count."]
    expect tab.texts(css(".charges tbody td:first-child, .charges strong"))
      == ["North", "$999.71", "West", "$0.29", "South", "$0.00"]
  })
}

test "a period that changes while the dialog is open stops Publish only if it's in use"
    with test_tabs {
  play(() => {
    (cover, weighs) = (cover_with_periods(), each(true, false))
    set_policy(cover, weighs: weighs)
    tab = cover.chief.open_tab("/covers/{cover.id}?tab=charges")
    tab.click("Publish…")
    cover.set_period(1, 200)
    wait(5s)
    tab.click("Publish")
    expect (standing_of(cover) is :unpublished) == weighs
    expect tab.screen().contains("changed since") == weighs
  })
}

// ## Typing a retention or a limit

fn open_terms(cover: TestCover) -> BrowserTab {
  tab = cover.chief.open_tab("/covers/{cover.id}")
  tab.click("Edit terms")
  tab
}

fn saved_policy(cover: TestCover) -> (Retention, Limit?) {
  terms = copy cover.sheet().terms
  (terms.retention, terms.limit)
}

test "a retention and a limit are typed in any way that a loss may be" with test_tabs {
  play(() => {
    cover = quake_cover()
    tab = open_terms(cover)
    (retention, limit) =
      each(("250m", "1.5bn"), (" $250 M ", "$1,500,000,000.00"), ("250,000,000.00", "1500000K"))
    tab.type("Retention", retention)
    tab.type("Limit", limit)
    expect tab.value("Retention") == retention and tab.value("Limit") == limit
    tab.click("Save")
    expect saved_policy(cover) == (250_000_000, some(1_500_000_000))

    tab.click("Edit terms")
    tab.type("Retention", "0k")
    tab.type("Limit", each("", " "))
    tab.click("Save")
    expect saved_policy(cover) == (0, none)
  })
}

test "what isn't an amount in range is refused with a reason, until it's retyped" with test_tabs {
  play(() => {
    cover = quake_cover()
    set_policy(cover, retention: 10, limit: 20)
    tab = open_terms(cover)
    (label, typed, reason) = each(
      ("Retention", "1,5m", "“1,5m” isn't a retention. Use no comma with k, m or bn."),
      ("Retention", "1000bn", "Enter a retention from 0 to 999,999,999,999."),
      ("Retention", "1.000", "“1.000” isn't a retention. Type a whole amount"),
      ("Retention", "", "This is required."),
      ("Limit", "0k", "Enter a limit from 1 to 999,999,999,999, or leave it blank."),
      ("Limit", "1000bn", "Enter a limit from 1 to 999,999,999,999, or leave it blank."),
      ("Limit", "none", "“none” isn't a limit. Type a whole amount"),
      ("Limit", "€5m", "“€5m” isn't a limit in USD. Convert it first."),
    )
    tab.type(label, typed)
    tab.click("Save")
    expect tab.has_text(css(".field-error"), reason) and tab.is_focused(label)
    expect tab.value(label) == typed and saved_policy(cover) == (10, some(20))

    tab.type(label, "999.999999999bn")
    tab.click("Save")
    expect saved_policy(cover)
      == if label == "Limit" { (10, some(999_999_999_999)) } else { (999_999_999_999, some(20)) }
  })
}

test "a symbol is judged by the currency that's chosen last" with test_tabs {
  play(() => {
    cover = quake_cover()
    tab = open_terms(cover)
    tab.type("Retention", "$250m")
    tab.type("Limit", "€1.5bn")
    tab.type("Currency", "EUR")
    tab.click("Save")
    expect tab.texts(css(".field-error")) == ["“$250m” isn't a retention in EUR. Convert it first."]

    tab.type("Retention", "250m")
    tab.click("Save")
    expect saved_policy(cover) == (250_000_000, some(1_500_000_000))
    expect cover.sheet().terms.currency is :eur
  })
}

test "a new cover's retention and limit are typed in the same way" with test_tabs {
  play(() => {
    tab = quake_cover().chief.open_tab("/covers")
    tab.click("New cover")
    for (label, typed) in [
      ("Name", "Quake 2028"), ("Price", "1200"), ("Worst events to count", "1"),
      ("Retention", "250m"), ("Limit", "1.5bn"),
    ] {
      tab.type(label, typed)
    }

    tab.click("Create")
    expect tab.is_visible("Retention $250,000,000, limit $1,500,000,000, not weighed by likelihood")
  })
}

test "someone else's retention comes into an open form, and isn't typed over unseen"
    with test_tabs {
  play(() => {
    cover = quake_cover()
    tab = open_terms(cover)
    set_policy(cover, retention: 5)
    wait(5s)
    expect tab.value("Retention") == "5"

    tab.type("Retention", "250m")
    set_policy(cover, retention: 6, limit: 7)
    wait(5s)
    tab.click("Save")
    expect tab.value("Retention") == "250m" and tab.value("Limit") == "7"
    expect saved_policy(cover) == (6, some(7))

    (choice, kept) = each<(Text, Retention)>(("Keep mine", 250_000_000), ("Use theirs", 6))
    tab.click(choice)
    tab.click("Save")
    expect saved_policy(cover) == (kept, some(7))
  })
}
