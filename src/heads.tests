// Nobody both heads a branch and models.
import calls { Edit }
import tasks
import test_tabs { css }
import server/scenarios { TestClient, anonymous, checkpoint }
import ./account
import ./branches { BranchDetails }
import ./charges
import ./covers
import ./helpers/example_covers { quake_cover }
import ./helpers/old_stores { play_on_old_duplicate_covers }
import ./helpers/test_cover { TestCover, add_branch, head_of, set_heads }
import ./helpers/users { id_of, invited, mailed_code, signed_in }
import ./main { play }
import ./people
import ./reset
import ./roles { Role }

with scenarios

fn head_names(chief: TestClient) -> List<List<Text>> {
  chief.send(Server.branches.list()).map(listed => listed.head_names)
}

test "a head can't be made a modeler until they're taken off their branch, or be put back then" {
  play(() => {
    cover = quake_cover()
    (hana, hana_id) = (head_of(cover, 0), id_of(cover.chief, "hana"))
    promoting = Server.people.set_role(hana_id, each(:modeler, :chief))
    expect cover.chief.send(promoting) fails e
      and e.message.starts_with("hana (hana@example.com) heads North,")
    expect hana.send(Server.covers.open(cover.id)) fails e and e.kind is :forbidden

    set_heads(cover, 0, [])
    cover.chief.send(promoting)
    expect hana.send(Server.covers.open(cover.id)).sheet == cover.sheet()
    expect set_heads(cover, 0, [hana_id]) fails e and e.message.ends_with("can't head North.")
  })
}

test "a modeler or a chief modeler can't be made the head of a branch, old or new" {
  play(() => {
    (cover, _) = (quake_cover(), invited("mo", :modeler))
    name = each("mo", "admin")
    id = id_of(cover.chief, name)
    expect set_heads(cover, 1, [copy id]) fails e
      and e.message.ends_with("({name}@example.com) is a modeler, and so can't head South.")
    expect add_branch(cover.chief, "East", [id]) fails e and e.message.ends_with("head East.")
    expect head_names(cover.chief) == [[], [], []]
  })
}

test "a head who hasn't accepted can't be invited again as a modeler, and their link still works" {
  play(() => {
    (cover, since) = (quake_cover(), checkpoint())
    cover.chief.send(Server.people.invite("Ivo", "ivo@example.com", :branch_head))
    first_code = mailed_code("ivo", since)
    set_heads(cover, 2, [id_of(cover.chief, "ivo")])

    again = Server.people.invite("Ivor", "IVO@example.com", each(:modeler, :chief))
    expect cover.chief.send(again) fails e
      and e.message.starts_with("Ivo (ivo@example.com) heads West,")
    scenarios.wait(1m)
    expect since.outgoing_calls("MAIL ivo@example.com").size == 1

    anonymous().send(Server.reset.set_password(first_code, "a-password"))
    me = signed_in("ivo").send(Server.account.me())
    expect me.name == "Ivo" and me.role is :branch_head and me.heads_a_branch
  })
}

test "someone who was saved as both keeps their role, and is a head no longer" {
  play_on_old_duplicate_covers(() => {
    (chief, hana) = (signed_in("admin"), signed_in("hana"))
    me = hana.send(Server.account.me())
    expect me.role is :modeler and not me.heads_a_branch
    expect hana.send(Server.charges.mine()).is_empty()
    expect hana.send(Server.covers.list()).size == 2
    expect head_names(chief) == [["noor"], [], []]

    // They're in nobody's way, and no role gives them the branch back.
    if each(true, false) {
      north = copy chief.send(Server.branches.list())[0].branch
      renaming = Edit.of(north.details, BranchDetails { ..north.details, name: "Arctic" })
      _ = chief.send(Server.branches.update(north.id, renaming))
    }

    chief.send(Server.people.set_role(id_of(chief, "hana"), each(Role.all)))
    expect not hana.send(Server.account.me()).heads_a_branch
    expect head_names(chief) == [["noor"], [], []]
  })
}

test "the page says who and which branches are in the way" with test_tabs {
  play(() => {
    (chief, (_, hana_id), _) = (signed_in("admin"), invited("hana"), invited("mo", :modeler))
    for name in ["North", "South"] { _ = add_branch(chief, name, [copy hana_id]) }
    tab = chief.open_tab("/people")
    tab.click("Change hana@example.com")
    tab.click("Make modeler")
    expect tab.has_text(css("body"), "hana (hana@example.com) heads North, South, and so can't")

    tab.click("Branches")
    tab.click("Edit South")
    tab.type("Heads", "mo@")
    tab.click("mo (mo@example.com)")
    tab.click("Save")
    expect tab.has_text(css("dialog"), "mo (mo@example.com) is a modeler, and so can't head South.")
  })
}

test "of two chief modelers who give someone a role and a branch at once, just one succeeds" {
  play(() => {
    simulate(only: [], () => {
      (chief, (cy, _), (hana, id)) = (signed_in("admin"), invited("cy", :chief), invited("hana"))
      replies = tasks.map_index(2, i => {
        if i == 0 {
          chief.post_call(Server.people.set_role(id, :modeler))
        } else {
          cy.post_call(Server.branches.add(BranchDetails { name: "North", head_ids: [id] }))
        }
      })

      is_modeler = hana.send(Server.account.me()).role is :modeler
      expect replies.map(reply => reply.status() < 300) == [is_modeler, not is_modeler]
      expect head_names(chief).size == if is_modeler { 0 } else { 1 }
    })
  })
}

// ## Every pair of changes

type Column = Int where 0 <= it <= 1
type Step = give_role(Role) | invite_again(Role) | put_on(Column) | take_off(Column)

const every_step: List<Step> = [
  :give_role(:branch_head), :give_role(:modeler), :give_role(:chief), :invite_again(:branch_head),
  :invite_again(:modeler), :invite_again(:chief), :put_on(0), :put_on(1), :take_off(0),
  :take_off(1),
]

const starting_over: List<Step> = [:take_off(0), :take_off(1), :give_role(:branch_head)]

// What one person is.
data Posts { role: Role, heads: List<Bool> }

fn Posts.after(self, step: Step) -> Posts {
  var next = copy self
  match step {
    :give_role(role) | :invite_again(role) => next.role = role
    :put_on(column) => next.heads[column] = true
    :take_off(column) => next.heads[column] = false
  }

  next
}

fn take_step(cover: TestCover, id: Text, step: Step) {
  match step {
    :give_role(role) => cover.chief.send(Server.people.set_role(id, role))
    :invite_again(role) => cover.chief.send(Server.people.invite("Ivo", "ivo@example.com", role))
    :put_on(column) => set_heads(cover, column, [id])
    :take_off(column) => set_heads(cover, column, [])
  }
}

test "just the changes that would make someone both are refused, and those change nothing" {
  set_time_limit(5m)
  play(() => {
    cover = quake_cover()
    cover.chief.send(Server.people.invite("Ivo", "ivo@example.com", :branch_head))
    id = id_of(cover.chief, "ivo")
    var posts = Posts { role: :branch_head, heads: [false, false, false] }
    steps = every_step.flat_map(first => every_step.flat_map(next => starting_over + [first, next]))
    for step in steps {
      wanted = posts.after(step)
      if wanted.role is not :branch_head and wanted.heads.has(true) {
        expect take_step(cover, id, step) fails e and e.kind is :invalid
      } else {
        take_step(cover, id, step)
        posts = wanted
      }

      ivo = copy cover.chief.send(Server.people.list()).filter(person => person.id == id)[0]
      expect ivo.role == posts.role
      expect head_names(cover.chief).map(names => names.has("Ivo")) == posts.heads
    }
  })
}
