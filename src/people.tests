import test_tabs
import server/scenarios { anonymous, checkpoint }
import ./helpers/users { id_of, invited, mailed_code, signed_in }
import ./main { play }
import ./people
import ./reset

test "a chief modeler invites a modeler, demotes them, and disables them"
    with scenarios, test_tabs {
  play(() => {
    (office, since) = (signed_in("admin").open_tab("/"), checkpoint())
    office.click("People")
    office.click("Invite someone")
    office.type("Their name", "ann")
    office.type("Their email", "ann@example.com")
    office.type("Their role", "Modeler")
    office.click("Invite")
    anonymous().send(Server.reset.set_password(mailed_code("ann", since), "a-password"))

    ann = signed_in("ann")
    expect ann.send(Server.account.me()).role is :modeler
    office.click("Change ann@example.com")
    office.click("Make branch head")
    expect ann.send(Server.account.me()).role is :branch_head
    office.click("Change ann@example.com")
    office.click("Disable")
    expect ann.send(Server.account.me()) fails e and e.kind is :signed_out
  })
}

test "nobody else can invite people or give a role, even to themselves" with scenarios {
  play(() => {
    (ann, ann_id) = invited("ann", each(:branch_head, :modeler))
    inviting = Server.people.invite("cy", "cy@example.com", :branch_head)
    expect ann.send(inviting) fails e and e.kind is :forbidden
    expect ann.send(Server.people.set_role(ann_id, :chief)) fails e and e.kind is :forbidden
  })
}

test "a chief modeler can disable another, even the first, but not themselves" with scenarios {
  play(() => {
    ((ann, ann_id), first) = (invited("ann", :chief), signed_in("admin"))
    ann.send(Server.people.set_disabled(id_of(ann, "admin"), true))
    expect first.send(Server.people.list()) fails e and e.kind is :signed_out
    expect ann.send(Server.people.set_disabled(ann_id, true)) fails e and e.kind is :forbidden
  })
}
