// The modelers' list of covers.
import ../../src/covers { ListedCover }
import ./figures { money }
import ./layout { Shell }
import ./plan_dialogs { NewCoverDialog }
import ../../src/account

view CoversScreen() at "/covers" in Shell {
  live listed = await Server.covers.list()
  live me = await Server.account.me()
  var is_adding = false

  <title>"Covers"</title>
  <header>
    <hgroup>
      <h1>"Covers"</h1>
      <p>"Working figures, which only modelers can see."</p>
    </hgroup>
    if @me.allowed.has(:set_up) {
      <button class="primary" on.click={@is_adding = true}>"New cover"</button>
    }
  </header>
  if @listed.is_empty() {
    <p class="empty">"There's no cover yet. The chief modeler starts one, with its price."</p>
  }
  <ul class="tiles">
    for cover in @listed { <CoverTile cover={cover}/> }
  </ul>
  if @is_adding { <NewCoverDialog on.close={@is_adding = false}/> }
}

view CoverTile(cover: ListedCover) {
  live cell_count = cover.event_count * cover.branch_count
  live filled_count = @cell_count - cover.blank_count

  <li class="card stack">
    <h2><a href="/covers/{cover.id}">{cover.terms.name}</a></h2>
    <p class="figure">{money(cover.terms.price, cover.terms.currency)}</p>
    <p class="muted">
      "{cover.branch_count.with_noun("branch", "branches")} · {cover.event_count.with_noun("event", "events")} · worst {cover.terms.worst_count}"
    </p>
    <progress
      aria-label="Losses entered"
      value={@filled_count}
      max={max(1, @cell_count)}
    ></progress>
    <small class="muted">"{@filled_count} of {@cell_count} losses entered"</small>
  </li>
}
