// What the screens share.
import avatar { Avatar }
import drafts
import icons { Icon }
import router
import widgets/dialog
import widgets/toasts
import widgets/tooltips
import ../../src/account
import ../../src/reviews
import ./as_on { same_date }
import ./sign_in { SignInAgain }

// Goes around every screen, including the sign-in form.
pub view Layout(children: view()) {
  <title>"Still Standing"</title>
  if Server.session_ended { <SignInAgain/> }

  // An invisible screen keeps its typing and its scroll position.
  <div class.signed-out={Server.session_ended}>children()</div>
  <dialog.ConfirmDialog/>
  <toasts.ToastList/>
  <tooltips.Tooltips/>

  // The last title wins, and the screen's may be private.
  if Server.session_ended { <title>"Sign in again"</title> }
}

// Goes around the screens that a visitor can open.
pub view Plain(children: view()) in Layout { <main class="flow narrow">children()</main> }

// Goes around the screens that need an account.
pub view Shell(children: view()) in Layout {
  live me = await Server.account.me()

  // A note that loses its support says so on every screen that's already open.
  task live { await Server.follow_changes() }

  <div class="shell">
    <header>
      <a class="brand" href="/"><Icon name={icons.scale}/><span>"Still Standing"</span></a>
      <nav>
        <NavLink section="notes" href={same_date("/")}>
          <Icon name={icons.book_open}/>"Notes"
        </NavLink>
        <NavLink section="rulings" href={same_date("/rulings")}>
          <Icon name={icons.gavel}/>"Rulings"
        </NavLink>
        if @me.may.has(:review_notes) { <ReviewLink/> }
        if @me.may.has(:write_notes) {
          <NavLink section="drafts" href="/drafts"><Icon name={icons.pen_line}/>"Drafts"</NavLink>
        }
        if @me.may.has(:read_history) {
          <NavLink section="history" href="/history"><Icon name={icons.history}/>"History"</NavLink>
        }
        if @me.may.has(:manage_clients) {
          <NavLink section="people" href="/people"><Icon name={icons.users}/>"People"</NavLink>
        }
      </nav>
      <div class="row">
        <a class="button ghost" href="/account" aria-label="Your account">
          <Avatar name={@me.name}/>
          <span class="my-name">{@me.name}</span>
        </a>
        <button class="ghost" on.click={Server.sign_out("/")}>"Sign out"</button>
      </div>
    </header>
    <main class="flow">children() <drafts.UnsavedDrafts/></main>
  </div>
}

view NavLink(section: Str, children: view(), ...a) {
  live is_current = (router.segments().first() else "notes") == section

  <a aria-current={if @is_current { "page" }} ...>
    children()
  </a>
}

view ReviewLink() {
  live waiting = Server.reviews.count()

  <NavLink section="review" href="/review">
    <Icon name={icons.clipboard_check}/>
    "Review"
    if @waiting is some(count) and count > 0 { <span class="badge warning">"{count}"</span> }
  </NavLink>
}

// An input and its label. If what's typed is refused, Stet puts the reason after the label, inside
// the div.
pub view Field(label: Str, ...input) {<div><label>{label} <input .../></label></div>}
