// Where modelers work on one cover.
import calls
import icons { Icon }
import router
import widgets/dialog
import widgets/menus
import widgets/tabs
import ../../src/account
import ../../src/covers { Cover }
import ./charges_panel { ChargesPanel }
import ./figure_grid { FigureGrid }
import ./figures { money, policy_text }
import ./history_panel { HistoryPanel }
import ./layout { Shell }
import ./plan_dialogs { EditCoverDialog, NewCoverDialog }
import ./versions { StandingBadge, VersionList }

table Tab   | title: Str {
  losses    | "Losses"
  charges   | "Charges"
  published | "Published"
  history   | "History"
}

view CoverScreen(id: Text, edit tab: Tab = :losses) at "/covers/{id}" in Shell {
  live cover = await Server.covers.open(id)
  live me = await Server.account.me()
  live terms = @cover.sheet.terms

  <title>{@terms.name}</title>
  <header>
    <hgroup>
      <h1>{@terms.name}</h1>
      <p>
        "{money(@terms.price, @terms.currency)}, divided by the worst {@terms.worst_count.with_noun("event", "events")} and any ties"
      </p>
      if not @terms.is_plain() { <p>{policy_text(@terms)}</p> }
    </hgroup>
    <StandingBadge standing={@cover.standing}/>
    if @me.allowed.has(:set_up) { <SetUpButtons cover={@cover}/> }
  </header>
  <tabs.Tabs
    id="cover"
    aria-label="This cover"
    items={Tab.all}
    selected={@tab}
    on.select={@tab = value}
  >
    view label(item) { {item.title} }
  </tabs.Tabs>
  <tabs.Panel id="cover" class="stack panel">
    match @tab {
      :losses => <FigureGrid cover={@cover}/>
      :charges => <ChargesPanel cover={@cover} may_publish={@me.allowed.has(:publish)}/>
      :published => <VersionList cover_id={id} versions={@cover.versions}/>
      :history => <HistoryPanel cover_id={id}/>
    }
  </tabs.Panel>
}

view SetUpButtons(cover: Cover) {
  live decision = calls.deciding_on(cover.sheet)
  var is_editing = false
  var is_following = false

  fn delete() {
    title: Text = "Delete {cover.sheet.terms.name}?"
    detail = "Its events, losses and return periods will be deleted too."
    if await dialog.confirm(title, detail, accept: "Delete", is_destructive: true) {
      await Server.covers.delete(cover.id, @decision.seen)
      router.replace("/covers")
    }
  }

  <button on.click={@is_editing = true}>"Edit terms"</button>
  <menus.Menu aria-label="More about this cover" class="ghost icon">
    view label() { <Icon name={icons.ellipsis}/> }
    <menus.MenuItem on.click={@is_following = true}>
      "Start the next cover from this"
    </menus.MenuItem>
    <menus.MenuItem disabled={not cover.versions.is_empty()} on.click={await delete()}>
      "Delete this cover"
    </menus.MenuItem>
  </menus.Menu>
  if @is_following {
    <NewCoverDialog earlier={copy cover} on.close={@is_following = false}/>
  }
  if @is_editing {
    <EditCoverDialog cover={cover} on.close={@is_editing = false}/>
  }
}
