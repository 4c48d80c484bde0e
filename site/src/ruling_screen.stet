// One ruling: how it stands, and what bears on it.
import time { Date }
import ../../share/links { Link }
import ../../src/account
import ../../src/notes { ListedNote }
import ../../src/rulings { Challenge }
import ./as_on { Banner, same_date }
import ./layout { Shell }
import ./note_parts { VerdictBadge }
import ./ruling_buttons { RulingButtons }
import ./ruling_history { RulingHistory }
import ./ruling_parts { RulingRow }
import ./timeline { Timeline }

view RulingScreen(id: Text, edit date: Date? = none) at "/rulings/{id}" in Shell {
  live me = await Server.account.me()
  live page = await Server.rulings.one(id, @date)
  live ruling = @page.finding.ruling

  <title>{@ruling.citation}</title>
  <header>
    <hgroup><h1>{@ruling.citation}</h1><p>{ruling_parts.rank_and_date(@ruling)}</p></hgroup>
    if @me.may.has(:keep_rulings) { <RulingButtons id={id}/> }
  </header>
  <Banner label={@ruling.status.label} tone={@ruling.status.tone} date={edit @date} day={@page.day}>
    {@page.finding.reason}
  </Banner>
  <p class="prose">{@ruling.holding}</p>
  <section>
    <h2>"Over time"</h2>
    <Timeline lanes={@page.threads.map(timeline.ruling_lane)} day={@page.day}/>
  </section>
  <div class="columns">
    <section id="names">
      <h2>"Earlier rulings that it names"</h2>
      <Challenges challenges={@page.names} are_later={false}/>
    </section>
    <section id="challenged-by">
      <h2>"Later rulings that name it"</h2>
      <Challenges challenges={@page.challenged_by} are_later={true}/>
    </section>
  </div>
  <RestingNotes notes={@page.notes}/>
  if @me.may.has(:read_history) { <RulingHistory id={id}/> }
}

view RestingNotes(notes: [ListedNote]) {
  <section id="notes">
    <h2>"Notes that rest on it"</h2>
    if notes.is_empty() { <p class="muted">"None."</p> }
    <ul class="list">
      for note in notes {
        <li>
          <div><a href={same_date("/notes/{note.id}")}>{note.text.title}</a></div>
          <VerdictBadge verdict={note.verdict}/>
        </li>
      }
    </ul>
  </section>
}

view Challenges(challenges: [Challenge], are_later: Bool) {
  if challenges.is_empty() { <p class="muted">"None."</p> }
  for link in Link.all if challenges.any(it => it.link == link) {
    <h3 class="link-kind">
      {if are_later { link.label_back } else { link.label }}
    </h3>
    <ul class="list">
      for challenge in challenges.filter(it => it.link == link) key challenge.other.id {
        <RulingRow ruling={challenge.other}>
          if not challenge.can_act {
            <small data-tone="warning">
              "No effect: a lower-ranked ruling can't {link.verb}{link.particle} a higher one."
            </small>
          }
        </RulingRow>
      }
    </ul>
  }
}
