// The modelers' list of covers.
import router
import ../../src/account
import ../../src/branches
import ../../src/covers { ListedCover }
import ../../src/sample
import ./figures { money }
import ./layout { Shell }
import ./plan_dialogs { NewCoverDialog }
import ./versions { StandingBadge }

view CoversScreen() at "/covers" in Shell {
  live listed = await Server.covers.list()
  live me = await Server.account.me()
  var is_adding = false

  <title>"Covers"</title>
  <header>
    <hgroup>
      <h1>"Covers"</h1>
      <p>"Working figures, which only modelers can see."</p>
    </hgroup>
    if @me.allowed.has(:set_up) {
      <button class="primary" on.click={@is_adding = true}>"New cover"</button>
    }
  </header>
  if @listed.is_empty() {
    <div class="empty">
      <p>"There's no cover yet. The chief modeler lists the branches, and then starts one."</p>
      if @me.allowed.has(:set_up) { <FirstSteps/> }
    </div>
  }
  <ul class="tiles">
    for cover in @listed { <CoverTile cover={cover}/> }
  </ul>
  if @is_adding { <NewCoverDialog on.close={@is_adding = false}/> }
}

view FirstSteps() {
  live company = Server.branches.list()

  if @company?.size == 0 {
    <div class="row">
      <a class="button" href="/branches">"Add branches"</a>
      <button
        on.click={
          id = await Server.sample.load()
          router.push("/covers/{id}")
        }
      >
        "Load a sample"
      </button>
    </div>
  }
}

view CoverTile(cover: ListedCover) {
  live cell_count = cover.event_count * cover.branch_count
  live filled_count = @cell_count - cover.blank_count

  <li class="card stack">
    <StandingBadge standing={cover.standing}/>
    <h2><a class="tile-link" href="/covers/{cover.id}">{cover.terms.name}</a></h2>
    <p class="figure">{money(cover.terms.price, cover.terms.currency)}</p>
    <p class="muted">
      "{cover.branch_count.with_noun("branch", "branches")} · {cover.event_count.with_noun("event", "events")} · worst {cover.terms.worst_count}"
    </p>
    <progress
      aria-label="Losses entered"
      value={@filled_count}
      max={max(1, @cell_count)}
    ></progress>
    <small class="muted">"{@filled_count} of {@cell_count} losses entered"</small>
  </li>
}
