// Says what saving a change to a ruling will do.
import calls
import ../../share/days { Days }
import ../../src/impact { Impact, Outline }

pub view EntryImpact(id: Text?, outline: Outline) {
  live latest = Server.impact.of_entry(id, outline)
  live shown = calls.keep_previous(@latest)

  if @shown.value is some(found) { <ImpactList found={found}/> }
}

pub view StrikingImpact(id: Text) {
  live latest = Server.impact.of_striking_out(id)

  if @latest is some(found) { <ImpactList found={found}/> }
}

view ImpactList(found: Impact) {
  <div class="stack impact">
    for i, warning in found.warnings key i { <p class="alert warning">{warning}</p> }
    if found.rulings.is_empty() and found.notes.is_empty() {
      <p class="muted">"No other ruling, and no published note, is affected."</p>
    }
    if not found.rulings.is_empty() {
      <Shifts heading="Rulings">
        for shift in found.rulings {
          <Shift name={shift.name}>
            for fall in shift.falls {
              <Change label={fall.status.label} tone="danger" days={fall.days}/>
            }
            <Change label="Restored" tone="success" days={shift.gained}/>
          </Shift>
        }
      </Shifts>
    }
    if not found.notes.is_empty() {
      <Shifts heading="Published notes">
        for shift in found.notes {
          <Shift name={shift.name}>
            <Change label="Loses its support" tone="danger" days={shift.lost}/>
            <Change
              label="Supported, once the consultant has reviewed it"
              tone="success"
              days={shift.gained}
            />
          </Shift>
        }
      </Shifts>
    }
  </div>
}

view Shifts(heading: Str, children: view()) {
  <div><h3>{heading}</h3><ul class="list">children()</ul></div>
}

view Shift(name: Str, children: view()) { <li><div>{name} children()</div></li> }

view Change(label: Str, tone: Literal, days: Days) {
  if not days.is_empty() {
    <small data-tone={tone}>"{label}: {days.written()}"</small>
  }
}
