// One published note: whether it's safe on the chosen date, and why.
import time { Date }
import ../../share/dates
import ../../src/account
import ../../src/notes { NotePage }
import ../../src/stars
import ./as_on { Banner }
import ./history_screen { HistorySection }
import ./layout { Shell }
import ./note_editing { NoteButtons }
import ./note_parts { Basis }
import ./review_screen { PendingReview }
import ./star_parts { StarButton }
import ./timeline { Lane, Timeline, stretches }

view NoteScreen(id: Text, edit date: Date? = none) at "/notes/{id}" in Shell {
  live me = await Server.account.me()
  live page = await Server.notes.one(id, @date)
  live my_stars = await Server.stars.mine()
  live note = @page.note

  <title>{@note.text.title}</title>
  <header>
    <hgroup>
      <h1>{@note.text.title}</h1>
      <p>"{@note.text.topic.label} · Last reviewed on {dates.written(@page.reviewed_on)}"</p>
    </hgroup>
    <StarButton id={id} title={@note.text.title} is_starred={@my_stars.any(star => star.id == id)}/>
    if @me.may.has(:write_notes) { <NoteButtons id={id} text={@note.text}/> }
  </header>
  <Banner label={@note.verdict.label} tone={@note.verdict.tone} date={edit @date} day={@page.day}>
    {@note.verdict.meaning}
    if @note.ends is some(end) { " It stops being current on {dates.written(end)}." }
  </Banner>
  <p class="prose">{@note.text.advice}</p>
  if @me.may.has(:review_notes) { <PendingReview id={id}/> }
  <section><h2>"It rests on"</h2><Basis findings={@page.basis}/></section>
  <section>
    <h2>"Over time"</h2>
    <Timeline lanes={[note_lane(@page)] + @page.threads.map(timeline.ruling_lane)} day={@page.day}/>
  </section>
  if @me.may.has(:read_history) { <HistorySection id={id}/> }
}

fn note_lane(page: NotePage) -> Lane {
  verdicts = page.verdicts
  Lane {
    title: "This note",
    caption: if verdicts.current.is_empty() {
      "Not current on any date"
    } else {
      "Current for {verdicts.current.written()}"
    },
    stretches: stretches(verdicts.current, "Current", "success")
      + stretches(verdicts.awaiting_review, "Awaiting review", "warning")
      + stretches(verdicts.unsafe, "Unsafe", "danger"),
  }
}
