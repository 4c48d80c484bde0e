// Who did what, for the office.
import avatar { Avatar }
import ../../share/dates
import ../../src/history { Happening }
import ./layout { Shell }

view HistoryScreen(before: Text? = none) at "/history" in Shell {
  live page = await Server.history.latest(before)

  <title>"History"</title>
  <hgroup>
    <h1>"History"</h1><p>"Every change to a ruling or a published note. Clients can't see this."</p>
  </hgroup>
  if @page.happenings.is_empty() { <p class="empty">"Nothing has happened yet."</p> }
  <Happenings happenings={@page.happenings}/>
  <nav class="row">
    if before is not none { <a href="/history">"Newest"</a> }
    if @page.next is some(next) {
      <a href="/history?before={next}" class="end">"Older"</a>
    }
  </nav>
}

// The history of one note.
pub view HistorySection(id: Text) {
  live happenings = Server.history.of_one(id)

  <section><h2>"History"</h2><Happenings happenings={@happenings else []}/></section>
}

pub view Happenings(happenings: [Happening]) {
  <ul class="list history">
    for happening in happenings { <HappeningRow happening={happening}/> }
  </ul>
}

// Its children go beside it.
pub view HappeningRow(happening: Happening, children: view()) {
  <li>
    <Avatar name={happening.who}/>
    <div>
      <p>
        "{happening.who} {happening.deed.verb} "
        <a href={link(happening)}>{happening.subject}</a>
      </p>
      if not happening.detail.is_empty() {
        <small class="detail">{happening.detail}</small>
      }
      <small>
        {dates.written_with_time(happening.at)}
        if happening.email is some(email) { " · {email}" }
      </small>
    </div>
    children()
  </li>
}

fn link(happening: Happening) -> Href {
  id = happening.subject_id
  if happening.deed.is_about_a_ruling { "/rulings/{id}" } else { "/notes/{id}" }
}
