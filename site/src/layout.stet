// What the screens share.
import avatar { Avatar }
import icons { Icon }
import router
import widgets/dialog
import ../../src/account
import ./sign_in { SignInAgain }

// Goes around every screen.
pub view Layout(children: view()) {
  <title>"Bigger or Smaller"</title>
  if Server.session_ended { <SignInAgain/> }

  // An invisible screen keeps its typing and its scroll position.
  <div class.signed-out={Server.session_ended}>children()</div>

  // The last title wins, and the screen's may be private.
  if Server.session_ended { <title>"Sign in again"</title> }
}

// Goes around the screens that need an account.
pub view Shell(children: view()) in Layout {
  live name = await Server.account.my_name()
  live is_lead = await Server.account.is_lead()

  // Keeps each screen up to date with what the rest of the team does.
  task live { await Server.follow_changes() }

  <div class="shell">
    <header>
      <a class="brand" href="/"><Icon name={icons.scale}/>"Bigger or Smaller"</a>
      <nav>
        <NavLink href="/" section="rounds"><Icon name={icons.arrow_left_right}/>"Rounds"</NavLink>
        <NavLink href="/plans" section="plans"><Icon name={icons.list_ordered}/>"Plans"</NavLink>
        <NavLink href="/history" section="history"><Icon name={icons.target}/>"History"</NavLink>
        <NavLink href="/shelf" section="shelf"><Icon name={icons.library}/>"Shelf"</NavLink>
        if @is_lead {
          <NavLink href="/people" section="people"><Icon name={icons.users}/>"People"</NavLink>
        }
      </nav>
      <div class="row">
        <a class="account" href="/account" aria-label="Your account">
          <Avatar name={@name}/>
          <span class="wide-only">{@name}</span>
        </a>
        <button class="ghost small" on.click={Server.sign_out("/")}>"Sign out"</button>
      </div>
    </header>
    <main class="flow">children()</main>
    <dialog.ConfirmDialog/>
  </div>
}

view NavLink(href: Href, section: Str, children: view()) {
  live is_current = (router.segments().first() else "rounds") == section

  <a href={href} aria-current={if @is_current { "page" }}>
    children()
  </a>
}

// Goes around the screens that a visitor can open.
pub view Doorway(children: view()) in Layout { <Entrance>children()</Entrance> }

// Says what the app is, beside a form or a message.
pub view Entrance(children: view()) {
  <main class="entrance">
    <div class="pitch">
      <Icon name={icons.scale} class="mark"/>
      <p class="name">"Bigger or Smaller"</p>
      <p class="muted">
        "Don't guess at days. Compare new work with tasks that your team has finished, and get a range from how long those really took."
      </p>
    </div>
    <div class="stack">children()</div>
  </main>
}

// An input and its label. If what's typed is refused, Stet puts the reason after the label, inside
// the div.
pub view Field(label: Str, ...input) {<div><label>{label} <input .../></label></div>}

// The same for several lines.
pub view LongField(label: Str, hint: Str, ...textarea) {
  <div><label>{label} <textarea ...></textarea> <small>{hint}</small></label></div>
}
