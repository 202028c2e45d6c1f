// A branch head's list of charges.
import locale
import ../../src/account
import ../../src/charges { Charge }
import ./figures { money }
import ./layout { Shell }
import ./versions { statement_address }

view MyChargesScreen() at "/charges" in Shell {
  live mine = await Server.charges.mine()
  live me = await Server.account.me()

  <title>"My charges"</title>
  <header>
    <hgroup>
      <h1>"My charges"</h1>
      <p>"What your branch pays toward the company's earthquake cover."</p>
    </hgroup>
  </header>
  if not @me.heads_a_branch {
    <p class="empty">"You aren't listed as the head of a branch. Ask the chief modeler."</p>
  } else if @mine.is_empty() {
    <p class="empty">"Nothing has been published for your branch yet."</p>
  }
  <ul class="tiles">
    for charge in @mine key (charge.cover_id, charge.branch.id) { <ChargeTile charge={charge}/> }
  </ul>
}

view ChargeTile(charge: Charge) {
  <li class="card stack">
    <h2>{charge.branch.name}</h2>
    <p class="muted">{charge.terms.name}</p>
    if charge.is_current {
      <p class="figure">{money(charge.amount, charge.terms.currency)}</p>
      <small class="muted">
        "Version {charge.stamp.version}, published {locale.moment_date(charge.stamp.at)}"
      </small>
    } else {
      <p class="figure">"No longer charged"</p>
      <small class="muted">"This branch was taken out after version {charge.stamp.version}."</small>
    }
    <a
      class="tile-link"
      href={statement_address(charge.cover_id, charge.stamp.version, charge.branch.id)}
      aria-label="See what drives the charge for {charge.branch.name}, {charge.terms.name}"
    >
      "See what drives it"
    </a>
  </li>
}
