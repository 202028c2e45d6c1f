import test_tabs { css }
import server/scenarios
import ./helpers/users { invited, signed_in }
import ./main { play }

test "the chief modeler can load the sample on an empty server, once" with scenarios, test_tabs {
  play(() => {
    chief = signed_in("admin")
    tab = chief.open_tab("/covers")
    tab.click("Load a sample")
    expect tab.count(css(".event-name")) == 10
    expect tab.value("Northwest in Cascadia megathrust") == "468,000,000"
    expect chief.send(Server.sample.load()) fails e
      and e.message.contains("once there are branches")
  })
}

test "nobody else can load it" with scenarios {
  play(() => {
    (ann, _) = invited("ann", each(:branch_head, :modeler))
    expect ann.send(Server.sample.load()) fails e and e.kind is :forbidden
  })
}
