// The frames that go around the screens.
import avatar { Avatar }
import drafts
import icons { Icon }
import router
import widgets/dialog
import widgets/menus
import widgets/toasts
import widgets/tooltips
import ../../src/account
import ../../src/plan
import ../../src/review
import ./going_back { FollowHoldings }
import ./sign_in { SignInAgain }

// Goes around every screen.
pub view Layout(children: view()) {
  <title>"Primer Workshop"</title>
  <FollowHoldings/>
  if Server.session_ended { <SignInAgain/> }

  // An invisible screen keeps its typing and its scroll position.
  <div class.signed-out={Server.session_ended}>children()</div>

  // The last title wins, and the screen's may be private.
  if Server.session_ended { <title>"Sign in again"</title> }
}

// Goes around the screens that need no account.
pub view Doorway(children: view()) in Layout {
  <main class="flow narrow">children()</main>
}

// Goes around the screens for people who have signed in.
pub view Shell(children: view()) in Layout {
  live me = await Server.account.me()

  task live { await Server.follow_changes() }

  <div class="shell">
    <header>
      <a class="brand" href="/"><Icon name={icons.book_a}/>"Primer Workshop"</a>
      <nav>
        <a href="/" aria-current={current_if_in("books")}>
          <Icon name={icons.library_big}/>"Library"
        </a>
        <a href="/lessons" aria-current={current_if_in("lessons")}>
          <Icon name={icons.list_ordered}/>"Lessons"
        </a>
        if @me.is_author {
          <a href="/stories" aria-current={current_if_in("stories")}>
            <Icon name={icons.pencil_line}/>"My stories"
          </a>
        }
        if @me.is_on_committee {
          <ReviewLink/>
          <a href="/people" aria-current={current_if_in("people")}>
            <Icon name={icons.users}/>"People"
          </a>
        }
      </nav>
      <div class="row"><AccountMenu name={@me.name}/></div>
    </header>
    <main class="flow">
      if @me.is_on_committee and current_if_in("lessons") is none { <PlanReminder/> }
      children()
      <drafts.UnsavedDrafts/>
    </main>
  </div>
  <dialog.ConfirmDialog/>
  <toasts.ToastList/>
  <tooltips.Tooltips/>
}

fn current_if_in(section: Str) -> Literal? {
  first = router.segments().first() else "books"
  if first == section { "page" } else { none }
}

view ReviewLink() {
  live waiting = Server.review.waiting_count()

  <a href="/review" aria-current={current_if_in("review")}>
    <Icon name={icons.stamp}/>
    if @waiting is some(count) and count > 0 { "Review ({count})" } else { "Review" }
  </a>
}

// Lessons draws this for itself, since it isn't needed above the plan.
pub view PlanReminder() {
  live has_changes = Server.plan.has_changes()

  if @has_changes == true {
    <div class="notice attention plan-reminder">
      <p>"The committee's changes to the lessons aren't adopted yet."</p>
      <a href="/lessons">"See the plan"</a>
    </div>
  }
}

view AccountMenu(name: Str) {
  <menus.Menu class="ghost" aria-label="Your account">
    view label() {
      <Avatar name={name}/>
      <span class="wide-only">{name}</span>
    }
    <menus.MenuLink href="/account">"Change your password"</menus.MenuLink>
    <menus.MenuItem on.click={Server.sign_out("/")}>"Sign out"</menus.MenuItem>
  </menus.Menu>
}

// An input and its label. If what's typed is refused, Stet puts the reason after the label, inside
// the div.
pub view Field(label: Str, ...input) {<div><label>{label} <input .../></label></div>}
