// The ways in which a ruling is shown on several screens.
import ../../share/dates
import ../../share/statuses { RulingStatus }
import ../../src/findings { ListedRuling }
import ./as_on { same_date }

pub view StatusBadge(status: RulingStatus) {
  <span class="badge {status.tone}">{status.label}</span>
}

pub fn rank_and_date(ruling: ListedRuling) -> Text {
  ending = ruling.last_day.map(last => " · Last day {dates.written(last)}") else ""
  "{ruling.rank.label} · {dates.written(ruling.starts)}{ending}"
}

// A row of a list. Its children go under the citation.
pub view RulingRow(ruling: ListedRuling, children: view()) {
  <li>
    <div>
      <a href={same_date("/rulings/{ruling.id}")}>{ruling.citation}</a>
      <small>{rank_and_date(ruling)}</small>
      children()
    </div>
    <StatusBadge status={ruling.status}/>
  </li>
}
