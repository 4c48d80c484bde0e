// Choosing the date that a screen answers for. It's kept in the address, and none means today.
import icons { Icon }
import router
import time { Date }
import ../../share/dates

// `day` is the one that the server answered for.
pub view DateChooser(edit date: Date?, day: Date) {
  live shown: Date? = @date else day

  <div class="as-on" class.chosen={@date is not none}>
    <label>
      <span><Icon name={icons.calendar_search}/>"As on"</span>
      <input type="date" value={@shown} on.change={if value is not none { @date = value }}/>
    </label>
    if @date is not none {
      <button class="ghost small" on.click={@date = none}>"Back to today"</button>
    }
  </div>
}

// Says how a note or a ruling stands on the chosen date. Its children say why.
pub view Banner(label: Str, tone: Literal, edit date: Date?, day: Date, children: view()) {
  <div class="verdict" data-tone={tone}>
    <div role="status">
      <strong>{label}</strong>
      <span class="muted">" as on {dates.written(day)}"</span>
      <p>children()</p>
    </div>
    <DateChooser date={edit @date} day={day}/>
  </div>
}

// A link that keeps to the chosen date.
pub fn same_date(to: Href) -> Href {
  date = router.query("date") else return to
  "{to}?date={date}"
}
