// Where the consultant writes a note, before any client sees it.
import calls
import drafts
import editing { Draft }
import icons { Icon }
import router
import time { Date }
import widgets/dialog
import ../../src/publishing
import ../../src/rulings
import ../../src/writing { NoteText, Proposal }
import ./layout { Shell }
import ./note_parts { Basis, NoteFields }
import ./timeline { Timeline }

view DraftsScreen() at "/drafts" in Shell {
  live listed = await Server.writing.list()

  <title>"Drafts"</title>
  <header>
    <hgroup><h1>"Drafts"</h1><p>"Clients and assistants can't see these."</p></hgroup>
    <a class="button primary" href="/drafts/new"><Icon name={icons.plus}/>"Write a note"</a>
  </header>
  if @listed.is_empty() { <p class="empty">"You have no drafts."</p> }
  <ul class="list">
    for draft in @listed {
      <li>
        <div>
          <a href="/drafts/{draft.id}">{draft.text.title}</a>
          <small>
            "{draft.text.topic.label} · {draft.text.rests_on.size.with_noun("ruling", "rulings")}"
          </small>
        </div>
        if draft.is_supported {
          <span class="badge success">"Supported today"</span>
        } else {
          <span class="badge warning">"Not supported today"</span>
        }
      </li>
    }
  </ul>
}

view NewDraftScreen() at "/drafts/new" in Shell {
  live choices = await Server.rulings.to_pick_from(:write_notes)
  var draft = Draft<NoteText>.blank()

  <title>"Write a note"</title>
  <h1>"Write a note"</h1>
  <form
    class="long-form"
    edits={edit @draft}
    key={1}
    on.submit={
      id = await Server.writing.start(form)
      form.reset()
      router.push("/drafts/{id}")
    }
  >
    <NoteFields text={edit @draft} rulings={@choices}/>
    <drafts.Autosave name="new note"/>
    <footer><button class="primary">"Save draft"</button></footer>
  </form>
}

view DraftEditor(id: Text) at "/drafts/{id}/edit" in Shell {
  live page = await Server.writing.one(id)
  live choices = await Server.rulings.to_pick_from(:write_notes)
  var draft = Draft.of(@page.proposal.text)

  <title>"Edit a draft"</title>
  <h1>"Edit a draft"</h1>
  <form
    class="long-form"
    edits={edit @draft}
    key={id}
    on.submit={
      await Server.writing.change(id, form)
      router.push("/drafts/{id}")
    }
  >
    <NoteFields text={edit @draft} rulings={@choices}/>
    <footer>
      <button class="primary">"Save draft"</button>
      <button type="button" on.click={router.push("/drafts/{id}")}>"Cancel"</button>
    </footer>
  </form>
}

view DraftScreen(id: Text) at "/drafts/{id}" in Shell {
  live page = await Server.writing.one(id)
  live proposal = @page.proposal
  live text = @proposal.text

  <title>{@text.title}</title>
  <header>
    <hgroup><h1>{@text.title}</h1><p>"Draft · {@text.topic.label}"</p></hgroup>
    <DraftButtons proposal={@proposal}/>
  </header>
  <div class="alert" class.warning={not @proposal.support.has(@page.day)}>
    {outlook(@proposal, @page.day)}
  </div>
  <p class="prose">{@text.advice}</p>
  if not @text.rests_on.is_empty() {
    <section><h2>"It rests on"</h2><Basis findings={@proposal.basis}/></section>
    <section>
      <h2>"Over time"</h2>
      <Timeline lanes={@proposal.threads.map(timeline.ruling_lane)} day={@page.day}/>
    </section>
  }
}

view DraftButtons(proposal: Proposal) {
  live id = proposal.id
  live discarding = calls.deciding_on(proposal.text)
  live decision = calls.deciding_on(proposal)

  action discard() {
    skip if running

    if await dialog.confirm("Delete this draft?", accept: "Delete it", is_destructive: true) {
      await Server.writing.discard(@id, @discarding.seen)
      router.push("/drafts")
    }
  }

  <button class="ghost" on.click={discard()}>"Delete"</button>
  <a class="button" href="/drafts/{@id}/edit">"Edit"</a>
  <button
    class="primary"
    disabled={proposal.text.rests_on.is_empty()}
    on.click={
      await Server.publishing.publish(@decision.seen)
      router.push("/notes/{@id}")
    }
  >
    "Publish"
  </button>
}

fn outlook(proposal: Proposal, today: Date) -> Text {
  if proposal.text.rests_on.is_empty() {
    return "Rest this note on at least one ruling before you publish it."
  }

  if proposal.support.is_empty() { return "There's no day on which all its rulings stand." }
  warning = if proposal.support.has(today) { "" } else { "It isn't supported today. " }
  "{warning}Once it's published, clients will see it as current for {proposal.support.written()}."
}
