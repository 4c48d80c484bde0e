// Says what saving a change to a ruling will do.
import calls
import ../../share/days { Days }
import ../../src/impact { Impact, NoteShift, RulingShift }
import ../../src/shapes { Outline }

pub view EntryImpact(id: Text?, outline: Outline) {
  live latest = Server.impact.of_entry(id, outline)
  live shown = calls.keep_previous(@latest)

  if @shown.value is some(found) { <ImpactList found={found}/> }
}

pub view StrikingImpact(id: Text) {
  live latest = Server.impact.of_striking_out(id)

  if @latest is some(found) { <ImpactList found={found}/> }
}

view ImpactList(found: Impact) {
  <div class="stack impact">
    for i, warning in found.warnings key i { <p class="alert warning">{warning}</p> }
    if found.rulings.is_empty() and found.notes.is_empty() {
      <p class="muted">"No other ruling, and no published note, is affected."</p>
    }
    if not found.rulings.is_empty() {
      <Shifts heading="Rulings">
        for shift in found.rulings {
          <Shift name={shift.name} changes={ruling_changes(shift)}/>
        }
      </Shifts>
    }
    if not found.notes.is_empty() {
      <Shifts heading="Published notes">
        for shift in found.notes { <Shift name={shift.name} changes={note_changes(shift)}/> }
      </Shifts>
    }
  </div>
}

// A line under the name of a ruling or a note.
data Change { key label: Text, tone: Literal, days: Days }

fn ruling_changes(shift: RulingShift) -> List<Change> {
  shift.falls.map(fall => Change { label: fall.status.label, tone: "danger", days: fall.days })
    + [Change { label: "Restored", tone: "success", days: shift.gained }]
}

fn note_changes(shift: NoteShift) -> List<Change> {
  [
    Change { label: "Loses its support", tone: "danger", days: shift.lost },
    Change {
      label: "Supported, once the consultant has reviewed it",
      tone: "success",
      days: shift.gained,
    },
  ]
}

view Shifts(heading: Str, children: view()) {
  <div><h3>{heading}</h3><ul class="list">children()</ul></div>
}

view Shift(name: Str, changes: [Change]) {
  <li>
    <div>
      {name}
      for change in changes.filter(it => not it.days.is_empty()).sorted_by(it => it.days.first()) {
        <small data-tone={change.tone}>"{change.label}: {change.days.written()}"</small>
      }
    </div>
  </li>
}
