// What the screens share.
import avatar { Avatar }
import icons { Icon }
import router
import widgets/dialog
import widgets/toasts
import widgets/tooltips
import ../../src/account
import ./sign_in { SignInAgain }

// Goes around every screen.
pub view Layout(children: view()) {
  <title>"Latecomers"</title>
  if Server.session_ended { <SignInAgain/> }

  // An invisible screen keeps its typing and its scroll position.
  <div class.signed-out={Server.session_ended}>
    children()
    <dialog.ConfirmDialog/>
    <toasts.ToastList/>
    <tooltips.Tooltips/>
  </div>

  // The last title wins, and the screen's may be private.
  if Server.session_ended { <title>"Sign in again"</title> }
}

// Goes around a form that needs no account.
pub view PlainLayout(children: view()) in Layout { <main class="flow narrow">children()</main> }

// Goes around the screens that need an account.
pub view Shell(children: view()) in Layout {
  live me = await Server.account.me()

  // A price can change at any moment, so every screen follows what others do.
  task live { await Server.follow_changes() }

  <div class="shell">
    <header>
      <a class="brand" href="/"><Icon name={icons.scroll_text}/>"Latecomers"</a>
      <nav class.archivists-nav={@me.is_archivist}>
        if @me.is_archivist {
          <NavLink href="/"><Icon name={icons.inbox}/>"Desk"</NavLink>
        } else {
          <NavLink href="/"><Icon name={icons.house}/>"Overview"</NavLink>
        }
        <NavLink href="/scores"><Icon name={icons.library_big}/>"Scores"</NavLink>
        if @me.is_archivist {
          <NavLink href="/companies"><Icon name={icons.drama}/>"Companies"</NavLink>
          <NavLink href="/receipts"><Icon name={icons.receipt}/>"Receipts"</NavLink>
          <NavLink href="/payouts"><Icon name={icons.hand_coins}/>"Payouts"</NavLink>
          <NavLink href="/people"><Icon name={icons.users}/>"People"</NavLink>
        }
      </nav>
      <div class="row">
        <a class="row account-link" href="/account" aria-label="Your account">
          <Avatar name={@me.name}/>
          <span class="wide-only">
            {@me.name}
            if @me.company is some(company) { <span class="muted">" · {company}"</span> }
          </span>
        </a>
        <button class="ghost small" on.click={Server.sign_out("/")}>"Sign out"</button>
      </div>
    </header>
    <main class="flow">children()</main>
  </div>
}

view NavLink(href: Href, children: view()) {
  live section: Text = "/{router.segments().first() else ""}"

  <a href={href} aria-current={if @section == "{href}" { "page" }}>
    children()
  </a>
}

// An input and its label. If what's typed is refused, Stet puts the reason after the label, inside
// the div.
pub view Field(label: Str, hint: Str = "", ...input) {
  <div class="field">
    <label>{label} <input .../></label>
    if not hint.is_empty() { <small class="muted">{hint}</small> }
  </div>
}
