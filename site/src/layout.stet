// What the screens share.
import avatar { Avatar }
import drafts
import icons { Icon }
import locale
import router
import widgets/dialog
import widgets/toasts
import widgets/tooltips
import ../../share/dates
import ../../src/account
import ./sign_in { SignInAgain }

// Goes around every screen.
pub view Layout(children: view()) {
  <title>"Same Answer"</title>
  if Server.session_ended { <SignInAgain/> }

  // An invisible screen keeps its typing and its scroll position.
  <div class.signed-out={Server.session_ended}>children()</div>

  // The last title wins, and the screen's may be private.
  if Server.session_ended { <title>"Sign in again"</title> }
}

// Goes around the screens that need an account.
pub view Shell(children: view()) in Layout {
  live name = await Server.account.my_name()
  live is_buyer = await Server.account.is_buyer()
  live section = router.segments().first() else ""

  task live { await Server.follow_changes() }

  <div class="shell">
    <header>
      <a class="brand" href="/"><Icon name={icons.bean}/>"Same Answer"</a>
      <nav>
        <a
          href="/"
          aria-current={
            if @section is not ("suppliers" | "people" | "colleagues" | "account") { "page" }
          }
        >
          <Icon name={icons.messages_square}/>"Tenders"
        </a>
        if @is_buyer {
          <a href="/suppliers" aria-current={if @section == "suppliers" { "page" }}>
            <Icon name={icons.ship}/>"Suppliers"
          </a>
          <a href="/people" aria-current={if @section == "people" { "page" }}>
            <Icon name={icons.users}/>"Buyers"
          </a>
        } else {
          <a href="/colleagues" aria-current={if @section == "colleagues" { "page" }}>
            <Icon name={icons.users}/>"Colleagues"
          </a>
        }
      </nav>
      <div class="row">
        <a class="me" href="/account" aria-label="Your account">
          <Avatar name={@name}/>
          <span class="wide-only">{@name}</span>
        </a>
        <button class="ghost" on.click={Server.sign_out("/")}>"Sign out"</button>
      </div>
    </header>
    <main class="flow">
      children()
      <drafts.UnsavedDrafts/>
    </main>
  </div>
  <dialog.ConfirmDialog/>
  <toasts.ToastList/>
  <tooltips.Tooltips/>
}

// Goes around the screens for someone who isn't signed in yet.
pub view Entrance(children: view()) in Layout { <Welcome>children()</Welcome> }

pub view Welcome(children: view()) {
  <div class="welcome">
    <aside>
      <Icon name={icons.bean}/>
      <p class="motto">"The same answer for every bidder."</p>
      <ul>
        <li>"You ask in private."</li>
        <li>"Every supplier gets the answer at the same moment."</li>
        <li>"An answer that could change your bid leaves you at least five weekdays."</li>
      </ul>
    </aside>
    <main class="stack">children()</main>
  </div>
}

// An input and its label. If what's typed is refused, Stet puts the reason after the label, inside
// the div.
pub view Field(label: Str, ...input) {<div><label>{label} <input .../></label></div>}

// Everyone is shown Swiss time, since that decides which day an answer counts for.
pub view SwissTime(at: Moment) {
  <time datetime="{at}" data-tip="Swiss time">{swiss_time(at)}</time>
}

pub fn swiss_time(at: Moment) -> Text {
  "{swiss_day(at)}, {locale.moment_time(at, zone: dates.swiss_zone_name)}"
}

pub fn swiss_day(at: Moment) -> Text {
  date = locale.local_date(at, dates.swiss_zone_name) else return locale.moment_date(at)
  dates.short(date)
}
