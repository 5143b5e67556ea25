// What the screens share.
import avatar { Avatar }
import icons { Icon }
import widgets/dialog
import widgets/toasts
import widgets/tooltips
import ../../share/names
import ../../src/account
import ./how_to_play { RulesButton }
import ./sign_in { SignInAgain }

// Goes around every screen.
pub view Layout(children: view()) {
  <title>"Are You Still Holding On"</title>
  if Server.session_ended { <SignInAgain/> }

  // An invisible screen keeps its typing and its scroll position.
  <div class.signed-out={Server.session_ended}>children()</div>
  <dialog.ConfirmDialog/>
  <toasts.ToastList style.overflow-wrap="anywhere"/>
  <tooltips.Tooltips/>

  // The last title wins, and the screen's may be private.
  if Server.session_ended { <title>"Sign in again"</title> }
}

// Goes around the screens that need an account.
pub view Shell(children: view()) in Layout {
  live name = await Server.account.my_name()

  // Shows what friends have done meanwhile.
  task live { await Server.follow_changes() }

  <div class="shell">
    <header>
      <a class="brand" href="/"><Icon name={icons.bike}/>"Are You Still Holding On"</a>
      <div class="row end">
        <RulesButton/>
        <a class="account-link" href="/account" aria-label="Your account">
          <Avatar name={@name}/>
          <span class="wide-only">{names.shown(@name)}</span>
        </a>
        <button class="ghost small" aria-label="Sign out" on.click={Server.sign_out("/")}>
          <Icon name={icons.log_out}/>
          <span class="wide-only">"Sign out"</span>
        </button>
      </div>
    </header>
    <main class="flow">children()</main>
  </div>
}

// Goes around the small forms that a visitor can use.
pub view Doorway(children: view()) in Layout { <main class="flow narrow">children()</main> }

// An input and its label. If what's typed is refused, Stet puts the reason after the label, inside
// the div.
pub view Field(label: Str, ...input) {<div><label>{label} <input .../></label></div>}
