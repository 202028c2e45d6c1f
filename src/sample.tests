import test_tabs { css }
import server/scenarios
import ./helpers/users { invited, signed_in }
import ./main { play }

test "the chief modeler can load the sample on an empty server, once" with scenarios, test_tabs {
  play(() => {
    chief = signed_in("admin")
    tab = chief.open_tab("/covers")
    tab.click("Load a sample")
    expect tab.count(css(".event-name")) == 10
    expect tab.value("Northwest in Cascadia megathrust") == "468,000,000"
    expect chief.send(Server.sample.load()) fails e
      and e.message.contains("once there are branches")
  })
}

test "the sample goes from its charges to a statement, as README.md shows"
    with scenarios, test_tabs {
  play(() => {
    tab = signed_in("admin").open_tab("/")
    tab.click("Load a sample")
    tab.click("Charges")
    expect tab.texts(css(".stats dd"))[..3]
      == ["$18,500,000.00", "5 of 10", "The worst 4, and 1 more tied at the cutoff"]
    expect tab.texts(css(".charges tbody td:first-child, .charges strong")) == [
      "Bay Area", "$6,916,222.76",
      "Los Angeles", "$5,751,573.85",
      "Northwest", "$4,345,036.32",
      "San Diego", "$949,636.80",
      "Mountain", "$537,530.27",
      "Midwest", "$0.00",
    ]

    tab.click("Publish…")
    tab.click("Publish")
    tab.click("Bay Area")
    expect tab.texts(css(".headline p"))
      == ["Charge", "$6,916,222.76", "53.37% of the charge comes from San Andreas, north."]
  })
}

test "nobody else can load it" with scenarios {
  play(() => {
    (ann, _) = invited("ann", each(:branch_head, :modeler))
    expect ann.send(Server.sample.load()) fails e and e.kind is :forbidden
  })
}
