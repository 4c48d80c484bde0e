// A field for choosing several rulings by typing.
import editing { Draft }
import text_search
import widgets/combobox { Option }
import ../../share/citations { citation_key }
import ../../src/findings { ListedRuling }
import ./ruling_parts

const most_offered = 50

// `own_id` is that of the ruling that's being corrected, which can't name itself.
pub view RulingPicker(
  label: Str,
  hint: Str,
  field: HtmlName,
  edit ids: Draft<List<Text>>,
  rulings: [ListedRuling],
  own_id: Text? = none,
) {
  var typed = ""
  live chosen_ids = @ids.value() else []
  live chosen = @chosen_ids.map(id => option_for(rulings, id))
  live by_citation = Map.of(rulings, ruling => (citation_key(ruling.citation), ruling))
  live cited = if @typed.is_blank() { none } else { @by_citation.get(citation_key(@typed)) }

  // Enter takes the first that's offered. So if the ruling with just this citation can't be picked,
  // none is.
  live obstacle = if @cited is some(ruling) { why_not(ruling, @chosen_ids, own_id) } else { none }
  live found = matches(rulings, @typed, @cited?.id)
    .filter(ruling => @obstacle is none and why_not(ruling, @chosen_ids, own_id) is none)
  live offered = @found[..min(@found.size, most_offered)].map(it => option_for(rulings, it.id))

  <div class="picker" form-part={edit @ids}>
    <label for={field}>{label}</label>
    // Text that's left in the field looks like a choice, so the pattern has it stop the form.
    <combobox.MultiSelect
      id={field}
      placeholder="Search the rulings"
      pattern=" *"
      chosen={@chosen}
      options={@offered}
      no_options={@obstacle}
      on.search={@typed = value}
      on.change={@ids.set(value.map(option => option.value))}
    >
      view row(option) {
        ruling = rulings.first_where(it => it.id == option.value) else return
        <div>
          {ruling.citation}
          <small>"{ruling_parts.rank_and_date(ruling)} · {ruling.status.label}"</small>
        </div>
      }
    </combobox.MultiSelect>
    if @found.size > most_offered {
      <small class="more">"More match than are shown."</small>
    }
    <small class="muted">
      if @typed.is_blank() {
        {hint}
      } else {
        {@obstacle else "Pick a ruling from the list, or clear what you've typed."}
      }
    </small>
  </div>
}

fn option_for(rulings: [ListedRuling], id: Str) -> Option {
  Option { value: id, label: rulings.first_where(it => it.id == id)?.citation else "…" }
}

// The ruling that's cited comes first, even if it's spelled in another way, and then the newest.
fn matches(rulings: [ListedRuling], typed: Str, cited_id: Str?) -> List<ListedRuling> {
  var found = rulings.filter(ruling => {
    ruling.id == cited_id
      or typed.words().all(word => text_search.contains("{ruling.citation} {ruling.holding}", word))
  })

  found.sort_by(ruling => (ruling.id != cited_id, -ruling.starts.day_number()))
  found
}

// This is none if the ruling can be picked.
fn why_not(ruling: ListedRuling, chosen_ids: [Text], own_id: Str?) -> Text? {
  if ruling.id == own_id { return "“{ruling.citation}” is this ruling." }
  if chosen_ids.has(ruling.id) { return "“{ruling.citation}” is already picked." }
  if ruling.status is :struck_out { "“{ruling.citation}” is struck out." } else { none }
}
