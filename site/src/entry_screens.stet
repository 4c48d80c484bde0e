// The forms in which the office enters and corrects a ruling.
import editing { Draft }
import router
import ../../share/links { Link }
import ../../share/ranks { Rank }
import ../../src/entries
import ../../src/findings { ListedRuling }
import ../../src/rulings
import ../../src/shapes { Entry, Outline }
import ./impact_panel { EntryImpact }
import ./layout { Field, Shell }
import ./ruling_picker { RulingPicker }

view NewRulingScreen() at "/rulings/new" in Shell {
  live choices = await Server.rulings.to_pick_from(:keep_rulings)
  var draft = Draft<Entry>.blank()

  <title>"Enter a ruling"</title>
  <h1>"Enter a ruling"</h1>
  <div class="with-preview">
    <form
      edits={edit @draft}
      key={1}
      on.submit={
        id = await Server.entries.enter(form)
        form.reset()
        router.push("/rulings/{id}")
      }
    >
      <EntryFields entry={edit @draft} rulings={@choices}/>
      <footer><button class="primary">"Enter ruling"</button></footer>
    </form>
    <Preview id={none} entry={@draft}/>
  </div>
}

view CorrectionScreen(id: Text) at "/rulings/{id}/correct" in Shell {
  live saved = await Server.entries.saved(id)
  live choices = await Server.rulings.to_pick_from(:keep_rulings)
  var draft = Draft.of(@saved.entry)

  <title>"Correct a ruling"</title>
  <hgroup>
    <h1>"Correct a ruling"</h1>
    <p>
      "This is for mistakes in the entry. If the law has changed, enter the new ruling instead."
    </p>
  </hgroup>
  <div class="with-preview">
    <form
      edits={edit @draft}
      key={id}
      on.submit={
        await Server.entries.correct(id, form)
        router.push("/rulings/{id}")
      }
    >
      <EntryFields entry={edit @draft} rulings={@choices} own_id={id}/>
      <footer>
        <button class="primary">"Save correction"</button>
        <button type="button" on.click={router.push("/rulings/{id}")}>"Cancel"</button>
      </footer>
    </form>
    <Preview id={id} entry={@draft}/>
  </div>
}

view Preview(id: Text?, entry: Draft<Entry>) {
  <aside class="card stack">
    <h2>"What this will change"</h2>
    if entry.last_day.value() is none and not entry.last_day.text().is_empty() {
      <p class="muted">"Give a last day in 2100 at the latest, or clear it, to see."</p>
    } else if outline_so_far(entry) is some(outline) {
      <EntryImpact id={id} outline={outline}/>
    } else {
      <p class="muted">"Choose a rank and a starting date to see."</p>
    }
  </aside>
}

// A form that's half filled in isn't an Entry yet, so this reads its fields one by one.
fn outline_so_far(entry: Draft<Entry>) -> Outline? {
  Outline {
    rank: try entry.rank.value(),
    starts: try entry.starts.value(),
    sets_aside: entry.sets_aside.value() else [],
    replaces: entry.replaces.value() else [],
    stays: entry.stays.value() else [],
    last_day: entry.last_day.value(),
  }
}

view EntryFields(edit entry: Draft<Entry>, rulings: [ListedRuling], own_id: Text? = none) {
  <Field
    label="Citation"
    value={edit @entry.citation}
    placeholder="The case's name, or the circular's number"
    required
  />
  <div class="columns" style.--column-width="12rem">
    <div>
      <label>
        "Rank"
        <select value={edit @entry.rank} required>
          <option value="">"Choose…"</option>
          for rank in Rank.all {
            <option value={rank.name}>{rank.label}</option>
          }
        </select>
      </label>
    </div>
    <Field label="Starting date" type="date" value={edit @entry.starts} required/>
    <div>
      <Field
        label="Last day"
        type="date"
        value={edit @entry.last_day}
        aria-describedby="last-day-hint"
      />
      <small id="last-day-hint" class="muted">
        "Only if it runs out, as a relief or a stay may."
      </small>
    </div>
  </div>
  <div>
    <label>
      "What it holds" <textarea rows="3" value={edit @entry.holding} required></textarea>
    </label>
  </div>
  <RulingPicker
    label={Link.sets_aside.label}
    hint="Use this for earlier rulings that it overturns or quashes as wrong."
    field="sets-aside"
    ids={edit @entry.sets_aside}
    rulings={rulings}
    own_id={own_id}
  />
  <RulingPicker
    label={Link.replaces.label}
    hint="Use this for those that it takes over from, as a new circular does from last year's."
    field="replaces"
    ids={edit @entry.replaces}
    rulings={rulings}
    own_id={own_id}
  />
  <RulingPicker
    label={Link.stays.label}
    hint="Use this for those that it only puts on hold, until this order ends or is replaced."
    field="stays"
    ids={edit @entry.stays}
    rulings={rulings}
    own_id={own_id}
  />
}
