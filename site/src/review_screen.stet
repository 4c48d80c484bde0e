// The notes that the consultant has to look at again.
import calls
import icons { Icon }
import widgets/toasts
import ../../src/reviews { Changes, Review }
import ./history_screen { Happenings }
import ./layout { Shell }
import ./note_parts { VerdictBadge }

view ReviewScreen() at "/review" in Shell {
  live waiting = await Server.reviews.list()

  <title>"To review"</title>
  <hgroup>
    <h1>"To review"</h1><p>"The rulings behind these notes have changed since you last looked."</p>
  </hgroup>
  if @waiting.is_empty() {
    <p class="empty">"Nothing needs your review."</p>
  }
  for review in @waiting key review.changes.id {
    text = review.changes.text
    <ReviewCard review={review}>
      <h2><a href="/notes/{review.changes.id}">{text.title}</a></h2>
      <p class="advice muted">{text.advice}</p>
    </ReviewCard>
  }
}

// For a note's own screen. It draws nothing unless the note needs a review.
pub view PendingReview(id: Text) {
  live pending = Server.reviews.of_note(id)

  if @pending is some(some(review)) { <ReviewCard review={review}/> }
}

table Kind | heading: Str               | tone: Literal | button: Str {
  returned | "Support returns"          | "warning"     | "Approve as current"
  lost     | "Support ends"             | "danger"      | "Mark as reviewed"
  touched  | "Its rulings were changed" | "muted"       | "Mark as reviewed"
}

fn kind_of(changes: Changes) -> Kind {
  if not changes.returned.is_empty() { return :returned }
  if changes.lost.is_empty() { :touched } else { :lost }
}

view ReviewCard(review: Review, children: view()) {
  live changes = review.changes
  live kind = kind_of(@changes)
  live decision = calls.deciding_on(@changes)

  <article class="card review" data-tone={@kind.tone}>
    <div class="stack">
      <p class="kind">{@kind.heading}</p>
      children()
      <ChangedDays changes={@changes}/>
      <div class="row">
        <button
          class.primary={@kind is :returned}
          aria-label="{@kind.button}: {@changes.text.title}"
          on.click={
            await Server.reviews.accept(@decision.seen)
            toasts.show("Your review has been saved.", kind: :success)
          }
        >
          <Icon name={icons.check}/>
          {@kind.button}
        </button>
        <a class="button ghost" href="/notes/{@changes.id}/edit">"Edit the note"</a>
      </div>
    </div>
    <aside>
      <p class="today">"Today clients see " <VerdictBadge verdict={review.verdict_today}/></p>
      if review.causes.is_empty() {
        <p class="muted">"The rulings that it rests on were changed when it was edited."</p>
      }
      <Happenings happenings={review.causes}/>
    </aside>
  </article>
}

view ChangedDays(changes: Changes) {
  <ul class="changed-days">
    if not changes.returned.is_empty() {
      <li>"Waiting for your approval: " <strong>{changes.returned.written()}</strong></li>
    }
    if not changes.lost.is_empty() {
      <li>"Not supported: " <strong>{changes.lost.written()}</strong></li>
    }
    if kind_of(changes) is :touched {
      <li>"It's supported on the same days as before. Check that the advice still fits."</li>
    }
  </ul>
}
