// No two covers have the same name, for a modeler or for a head.
import calls { Edit, Seen }
import tasks
import test_tabs
import unicode
import server/scenarios
import ../share/worksheet { Name }
import ./charges
import ./covers
import ./helpers/example_covers { quake_cover, quake_plan }
import ./helpers/old_stores { play_on_old_doubled_spaces, play_on_old_duplicate_covers }
import ./helpers/spellings { Spelling }
import ./helpers/test_cover { TestCover, head_of, publish_now, publishing, reopened }
import ./helpers/users { invited, signed_in }
import ./main { play }

with scenarios

const taken = "Another cover has that name, now or in its latest published version."

fn rename(cover: TestCover, name: Name) {
  cover.change_terms(terms => { terms.name = name })
}

test "a published name is taken until its cover is published under another" {
  play(() => {
    cover = quake_cover()
    cover.set_loss(0, 2, 0)
    publish_now(cover)
    plan = quake_plan(cover.branch_ids, name: "quake 2027")
    creating = each(Server.covers.add(plan), Server.covers.follow(cover.id, plan))
    expect cover.chief.send(creating) fails e and e.message == taken

    rename(cover, "Quake 2027 A")
    expect cover.chief.send(creating) fails e and e.message == taken
    publish_now(cover, "It has a new name.")
    _ = cover.chief.send(creating)
    expect cover.chief.send(Server.covers.list()).map(listed => listed.terms.name)
      == ["quake 2027", "Quake 2027 A"]
  })
}

test "covers that were saved with one name can be edited, but not published until it's free" {
  play_on_old_duplicate_covers(() => {
    chief = signed_in("admin")
    covers = chief.send(Server.covers.list()).map(listed => reopened(chief, listed.id))
    for cover in covers {
      cover.set_loss(0, 0, 5)
      cover.change_terms(terms => { terms.price = 900 })
      expect publish_now(cover, "A note") fails e
        and e.message.starts_with("Another cover is named Quake 2027,")
    }

    rename(covers[0], "Quake 2027 B")
    expect publish_now(covers[1], "A note") fails e and e.message.starts_with("Another cover")
    for cover in covers { publish_now(cover, "A note") }
    expect signed_in("noor").send(Server.charges.mine()).map(charge => charge.terms.name).sorted()
      == ["Quake 2027", "Quake 2027 B"]
  })
}

test "a name that only differs in its spacing is taken, and one with no space isn't" {
  play(() => {
    cover = quake_cover()
    chief = cover.chief
    other = reopened(chief, chief.send(Server.covers.add(quake_plan(cover.branch_ids, name: "B"))))
    name: Name = each("Quake  2027", "Quake\t2027", "Quake\u{a0}2027")
    plan = quake_plan(cover.branch_ids, name: name)
    for creating in [Server.covers.add(plan), Server.covers.follow(cover.id, plan)] {
      expect chief.send(creating) fails e and e.message == taken
    }

    expect rename(other, name) fails e and e.message == taken
    rename(other, "Quake2027")
  })
}

test "of two covers that were saved with names spaced differently, the second isn't published" {
  play_on_old_doubled_spaces(() => {
    chief = signed_in("admin")
    covers = chief.send(Server.covers.list()).map(listed => reopened(chief, listed.id))
    (doubled, published) = (covers[0], covers[2])
    for cover in [doubled, published] {
      cover.set_loss(0, 0, 5)
      cover.change_terms(terms => { terms.price = 900 })
      expect cover.losses(0)[0] == 5
    }

    expect publish_now(doubled) fails e
      and e.message.starts_with("Another cover is named Quake  2027,")
    rename(doubled, "Quake 2027 B")
    for cover in [doubled, published] { publish_now(cover, "A note") }
  })
}

test "a published cover isn't corrected until the one that was saved with its name is renamed" {
  play_on_old_doubled_spaces(() => {
    chief = signed_in("admin")
    covers = chief.send(Server.covers.list()).map(listed => reopened(chief, listed.id))
    (doubled, published) = (covers[0], covers[2])
    published.set_loss(0, 0, 5)
    correcting = publishing(published, "North was too high.")
    expect chief.send(correcting) fails e
      and e.message.starts_with("Another cover is named Quake 2027,")
    rename(doubled, "Quake 2027 B")
    expect chief.send(correcting) == 2
  })
}

test "the form says at the name that it's taken" with test_tabs {
  play(() => {
    cover = quake_cover()
    tab = cover.chief.open_tab("/covers")
    tab.click("New cover")
    tab.type("Name", "QUAKE 2027 ")
    tab.type("Price", "100")
    tab.type("Worst events to count", "1")
    tab.click("Create")
    expect tab.is_visible(taken) and tab.attribute("Name", "aria-invalid") == "true"

    tab.type("Name", "Quake 2028")
    tab.click("Create")
    tab.click("Edit terms")
    tab.type("Name", "Quake 2027")
    tab.click("Save")
    expect tab.is_visible(taken) and tab.attribute("Name", "aria-invalid") == "true"
  })
}

test "of two chief modelers who choose one name at once, just one gets it" {
  play(() => {
    simulate(only: [], () => {
      cover = quake_cover()
      chiefs = [copy cover.chief, invited("cy", :chief).0]
      plan = quake_plan(cover.branch_ids, name: "Quake 2028")
      renaming = Server.covers.update(cover.id, Edit.of(quake_plan(cover.branch_ids), plan))
      replies = tasks.map_index(2, i => {
        if i == 0 {
          chiefs[i].post_call(renaming)
        } else {
          chiefs[i].post_call(Server.covers.add(plan))
        }
      })

      expect replies.count(reply => reply.status() == 200) == 1
      expect cover.chief.send(Server.covers.list()).count(it => it.terms.name == "Quake 2028") == 1
    })
  })
}

// ## Generated steps

type Small = Int where 0 <= it <= 2

type Step =
  | start(name: Small, spelling: Spelling)
  | rename(Small, name: Small, spelling: Spelling)
  | publish(Small)
  | delete(Small)

type Steps = List<Step> where it.size <= 12

// The model knows a name by its number, however it's spelled.
data Named { cover: TestCover, name: Int, published_as: Int? = none }

fn spelled(name: Int, spelling: Spelling) -> Name { spelling.of(["Séisme", "{name}"]) }

const plain = Spelling {}
const shouted = Spelling { shouts: true, ends: [:space] }

fn is_taken(covers: [Named], name: Int, by_other_than: Str = "") -> Bool {
  covers.any(it => it.cover.id != by_other_than and (it.name == name or it.published_as == name))
}

fn take_step(edit covers: List<Named>, first: TestCover, step: Step) {
  match step {
    :start(name, spelling) => {
      starting =
        Server.covers.follow(first.id, quake_plan(first.branch_ids, name: spelled(name, spelling)))
      if is_taken(covers, name) {
        expect first.chief.send(starting) fails e and e.message == taken
      } else {
        covers.push(Named { cover: reopened(first.chief, first.chief.send(starting)), name })
      }
    }
    :rename(i, name, spelling) => if i < covers.size {
      if is_taken(covers, name, by_other_than: covers[i].cover.id) {
        expect rename(covers[i].cover, spelled(name, spelling)) fails e and e.message == taken
      } else {
        rename(covers[i].cover, spelled(name, spelling))
        covers[i].name = name
      }
    }
    :publish(i) => if i < covers.size {
      cover = copy covers[i].cover
      for column, loss in cover.losses(0) { cover.set_loss(0, column, (loss else 0) + 1) }
      publish_now(cover, "A note")
      covers[i].published_as = covers[i].name
    }
    :delete(i) => if i < covers.size and covers[i].published_as is none {
      cover = covers.remove(i).cover
      first.chief.send(Server.covers.delete(cover.id, Seen.of(cover.sheet())))
    }
  }
}

// All that a head can tell two names apart by.
fn letters_in(name: Str) -> Text {
  unicode.split_where(unicode.lower(name), c => not unicode.is_word_char(c)).join("")
}

fn compare(steps: [Step]) {
  play(() => {
    first = quake_cover()
    hana = head_of(first, 0)
    var covers = List<Named>()
    for step in steps {
      take_step(edit covers, first, step)
      current = hana.send(Server.charges.mine()).map(charge => letters_in(charge.terms.name))
      expect Set.of(current).size == current.size
    }
  })
}

test "just the names that are taken are refused, and a head's charges never share one" (
  steps: Steps,
) {
  set_time_limit(5m)
  compare([Step.start(0, plain), Step.publish(0)] + steps)
}

test "a cover can go back to its own published name, and a deleted one's name is free" {
  compare([
    :start(0, plain),
    :publish(0),
    :rename(0, 1, plain),
    :start(2, plain),
    :rename(1, 0, shouted),
    :rename(1, 1, shouted),
    :rename(0, 0, shouted),
    :publish(0),
    :delete(1),
    :start(2, shouted),
    :publish(1),
  ])
}
