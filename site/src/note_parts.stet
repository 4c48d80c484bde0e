// The parts that a draft's screens and a published note's have in common.
import editing { Draft }
import ../../share/statuses { Verdict }
import ../../share/topics { Topic }
import ../../src/findings { Finding, ListedRuling }
import ../../src/writing { NoteText }
import ./layout { Field }
import ./ruling_parts { RulingRow }
import ./ruling_picker { RulingPicker }

pub view VerdictBadge(verdict: Verdict) {
  <span class="badge {verdict.tone}">{verdict.label}</span>
}

pub view Basis(findings: [Finding]) {
  <ul class="list basis">
    for finding in findings key finding.ruling.id {
      <RulingRow ruling={finding.ruling}>
        <p>{finding.ruling.holding}</p>
        <p class="reason {finding.ruling.status.tone}">{finding.reason}</p>
      </RulingRow>
    }
  </ul>
}

pub view NoteFields(edit text: Draft<NoteText>, rulings: [ListedRuling]) {
  <Field label="Title" value={edit @text.title} required/>
  <div>
    <label>
      "Topic"
      <select value={edit @text.topic} required>
        <option value="">"Choose…"</option>
        for topic in Topic.all {
          <option value={topic.name}>{topic.label}</option>
        }
      </select>
    </label>
  </div>
  <div>
    <label>"Advice" <textarea class="tall" value={edit @text.advice} required></textarea></label>
  </div>
  <RulingPicker
    label="Rests on"
    hint="The note is supported only while every one of these stands."
    field="rests-on"
    ids={edit @text.rests_on}
    rulings={rulings}
  />
}
