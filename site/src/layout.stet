// What the screens share.
import avatar { Avatar }
import icons { Icon }
import router
import widgets/dialog
import widgets/menus
import widgets/toasts
import widgets/tooltips
import ../../src/account { Me }
import ../../src/roles { Role }
import ./sign_in { SignInAgain }
import ./undo_keys { keep_undo_at_the_cursor }

// Goes around every screen.
pub view Layout(children: view()) {
  <title>"Earthquake Cover"</title>
  if Server.session_ended { <SignInAgain/> }

  // An invisible screen keeps its typing and its scroll position.
  <div class.signed-out={Server.session_ended} on.mount={keep_undo_at_the_cursor()}>children()</div>
  <dialog.ConfirmDialog/>
  <toasts.ToastList/>
  <tooltips.Tooltips/>

  // The last title wins, and the screen's may be private.
  if Server.session_ended { <title>"Sign in again"</title> }
}

// Goes around a form that a visitor may use.
pub view Narrow(children: view()) in Layout { <main class="flow narrow">children()</main> }

// Goes around the screens that need an account.
pub view Shell(children: view()) in Layout {
  live me = await Server.account.me()
  live section = router.segments().first() else ""

  task live { await Server.follow_changes() }

  <div class="shell">
    <header>
      <a class="brand" href="/"><Icon name={icons.activity}/>"Earthquake Cover"</a>
      <nav>
        if @me.allowed.has(:model) {
          <a href="/covers" aria-current={if @section == "covers" { "page" }}>
            <Icon name={icons.table_2}/>
            "Covers"
          </a>
        }
        if @me.role is :branch_head {
          <a href="/charges" aria-current={if @section == "charges" { "page" }}>
            <Icon name={icons.receipt_text}/>
            "My charges"
          </a>
        }
        if @me.allowed.has(:set_up) {
          <a href="/branches" aria-current={if @section == "branches" { "page" }}>
            <Icon name={icons.building_2}/>
            "Branches"
          </a>
          <a href="/people" aria-current={if @section == "people" { "page" }}>
            <Icon name={icons.users}/>
            "People"
          </a>
        }
      </nav>
      <div class="row"><AccountMenu me={@me}/></div>
    </header>
    <main class="flow">children()</main>
  </div>
}

view AccountMenu(me: Me) {
  <menus.Menu aria-label="Account menu" class="ghost">
    view label() {
      <Avatar name={me.name}/>
      <span class="wide-only">{me.name}</span>
    }
    <menus.MenuLink href="/account">"Your account"</menus.MenuLink>
    <menus.MenuItem on.click={Server.sign_out("/")}>"Sign out"</menus.MenuItem>
  </menus.Menu>
}

pub table role_title(role: Role) -> Str {
  :branch_head => "Branch head"
  :modeler     => "Modeler"
  :chief       => "Chief modeler"
}

// An input and its label. If what's typed is refused, Stet puts the reason after the label, inside
// the div.
pub view Field(label: Str, ...input) {<div><label>{label} <input .../></label></div>}

// The buttons that end a form in a dialog.
pub view FormButtons(submit: Str, on.cancel) {
  <footer>
    <button type="button" on.click={on.cancel()}>"Cancel"</button>
    <button class="primary">{submit}</button>
  </footer>
}
