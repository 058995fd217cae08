// What the screens share.
import avatar { Avatar }
import icons { Icon }
import router
import widgets/dialog
import widgets/toasts
import ../../src/account
import ../../src/moderation
import ../../src/news
import ./sign_in { SignInAgain }

// Goes around every screen, including the sign-in form.
pub view Layout(children: view()) {
  <title>"Pieced Together"</title>
  if Server.session_ended { <SignInAgain/> }

  // An invisible screen keeps its typing and its scroll position.
  <div class.signed-out={Server.session_ended}>children()</div>
  <dialog.ConfirmDialog/>
  <toasts.ToastList/>

  // The last title wins, and the screen's may be private.
  if Server.session_ended { <title>"Sign in again"</title> }
}

// Goes around the screens that need an account.
pub view Shell(children: view()) in Layout {
  live me = await Server.account.me()
  live section = router.segments().first() else ""

  task live { await Server.follow_changes() }

  <div class="shell">
    <header>
      <Brand/>
      <nav>
        <a href="/" aria-current={if @section is "" | "ask" | "questions" { "page" }}>
          <Icon name={icons.messages_square}/>
          "Questions"
        </a>
        <a href="/helpers" aria-current={if @section == "helpers" { "page" }}>
          <Icon name={icons.award}/>
          "Helpers"
        </a>
        <a
          href="/members/{@me.member.id}"
          aria-current={if router.segments().get(1) == @me.member.id { "page" }}
        >
          <Icon name={icons.wrench}/>
          "Your threads"
        </a>
        <a href="/complaints" aria-current={if @section == "complaints" { "page" }}>
          <Icon name={icons.flag}/>
          "Complaints"
        </a>
        if @me.is_moderator {
          <ModerationLink is_current={@section is "moderation" | "people"}/>
        }
      </nav>
      <div class="row">
        <NewsLink is_current={@section == "news"}/>
        <a class="person" href="/account" aria-label="Your account">
          <Avatar name={@me.member.name}/>
          <span class="wide-only">{@me.member.name}</span>
        </a>
        // This waits for unfinished saves itself, and holds even if the tab is closed meanwhile.
        <button class="ghost small" on.click={Server.sign_out("/")}>"Sign out"</button>
      </div>
    </header>
    children()
  </div>
}

// This isn't with the other links, since a phone has those at the bottom, with no room for more.
view NewsLink(is_current: Bool) {
  live fetched = Server.news.count()
  live count = @fetched else 0

  <a
    class="button ghost small news-link"
    href="/news"
    title="News"
    aria-label={if @count > 0 { "News, {@count} unread" } else { "News" }}
    aria-current={if is_current { "page" }}
  >
    <Icon name={icons.bell}/>
    if @count > 0 { <span class="badge">{@count}</span> }
  </a>
}

view ModerationLink(is_current: Bool) {
  live waiting = Server.moderation.waiting_count()

  <a href="/moderation" aria-current={if is_current { "page" }}>
    <Icon name={icons.scale}/>
    "Moderation"
    if @waiting is some(count) and count > 0 { <span class="badge warning">{count}</span> }
  </a>
}

// Goes around the screens that need no account.
pub view Lobby(children: view()) in Layout {
  <main class="flow narrow"><Brand/> children()</main>
}

pub view Brand() {
  <a class="brand" href="/" aria-label="Pieced Together">
    <Icon name={icons.puzzle}/><span>"Pieced Together"</span>
  </a>
}

// An input and its label. If what's typed is refused, Stet puts the reason after the label, inside
// the div.
pub view Field(label: Str, ...input) {<div><label>{label} <input .../></label></div>}
