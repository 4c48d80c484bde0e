// Says what saving a change to a ruling will do.
import calls
import ../../src/impact { Impact, Outline, Shift }

pub view EntryImpact(id: Text?, outline: Outline) {
  live latest = Server.impact.of_entry(id, outline)
  live shown = calls.keep_previous(@latest)

  if @shown.value is some(found) { <ImpactList found={found}/> }
}

pub view StrikingImpact(id: Text) {
  live latest = Server.impact.of_striking_out(id)

  if @latest is some(found) { <ImpactList found={found}/> }
}

view ImpactList(found: Impact) {
  <div class="stack impact">
    for i, warning in found.warnings key i { <p class="alert warning">{warning}</p> }
    if found.rulings.is_empty() and found.notes.is_empty() {
      <p class="muted">"No other ruling, and no published note, is affected."</p>
    }
    <Shifts heading="Rulings" shifts={found.rulings} loss="Set aside" gain="Restored"/>
    <Shifts
      heading="Published notes"
      shifts={found.notes}
      loss="Loses its support"
      gain="Supported, once the consultant has reviewed it"
    />
  </div>
}

view Shifts(heading: Str, shifts: [Shift], loss: Str, gain: Str) {
  if shifts.is_empty() { return }

  <div>
    <h3>{heading}</h3>
    <ul class="list">
      for shift in shifts {
        <li>
          <div>
            {shift.name}
            if not shift.lost.is_empty() {
              <small data-tone="danger">"{loss}: {shift.lost.written()}"</small>
            }
            if not shift.gained.is_empty() {
              <small data-tone="success">"{gain}: {shift.gained.written()}"</small>
            }
          </div>
        </li>
      }
    </ul>
  </div>
}
