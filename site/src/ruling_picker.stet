// A field for choosing several rulings by typing.
import editing { Draft }
import text_search
import widgets/combobox { Option }
import ../../src/findings { ListedRuling }
import ./ruling_parts

const most_offered = 50

pub view RulingPicker(
  label: Str,
  hint: Str,
  field: HtmlName,
  edit ids: Draft<List<Text>>,
  rulings: [ListedRuling],
) {
  var typed = ""
  live chosen = (@ids.value() else []).map(id => option_for(rulings, id))
  live offered = matches(rulings, @typed).map(ruling => option_for(rulings, ruling.id))

  <div class="picker" form-part={edit @ids}>
    <label for={field}>{label}</label>
    // Text that's left in the field looks like a choice, so the pattern has it stop the form.
    <combobox.MultiSelect
      id={field}
      placeholder="Search the rulings"
      pattern=" *"
      chosen={@chosen}
      options={@offered}
      on.search={@typed = value}
      on.change={@ids.set(value.map(option => option.value))}
    >
      view row(option) {
        ruling = rulings.first_where(it => it.id == option.value) else return
        <div>
          {ruling.citation}
          <small>"{ruling_parts.rank_and_date(ruling)} · {ruling.status.label}"</small>
        </div>
      }
    </combobox.MultiSelect>
    <small class="muted">
      if @typed.is_blank() {
        {hint}
      } else {
        "Pick a ruling from the list, or clear what you've typed."
      }
    </small>
  </div>
}

fn option_for(rulings: [ListedRuling], id: Str) -> Option {
  Option { value: id, label: rulings.first_where(it => it.id == id)?.citation else "…" }
}

fn matches(rulings: [ListedRuling], typed: Str) -> List<ListedRuling> {
  var found = rulings.filter(ruling => {
    ruling.status is not :struck_out
      and typed.words()
        .all(word => text_search.contains("{ruling.citation} {ruling.holding}", word))
  })

  found.sort_by(ruling => -ruling.starts.day_number())
  found.truncate(most_offered)
  found
}
