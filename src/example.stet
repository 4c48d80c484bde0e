// A made-up library, with which the consultant can try the app before she enters her own.
import calls
import server/backend { Tx }
import ../share/dates
import ./access
import ./advice { Wording }
import ./example_story
import ./law { Ruling }
import ./state { State }

// Each citation and title says that it's an example, so that nobody takes it for the law.
export mutation load(edit db: State, edit tx: Tx) {
  access.permit(tx.role, :write_notes)
  if db.rulings.size() > 0 {
    fail calls.invalid("The example only goes into an empty library.")
  }

  var ids = Map<Text, Text>()  // by citation
  for step in example_story.steps(dates.today(tx.now)) {
    invariant db.has_approved_nothing_since(old db) and db.has_recorded_changes_since(old db)

    id = tx.new_id()
    match step {
      :enter(ruling) => {
        sets_aside = ruling.sets_aside.map(citation => ids[citation])
        marked = Ruling { ..ruling, citation: "{ruling.citation} (example)", sets_aside }
        db.put_ruling(edit tx, id, marked, :entered)
        ids[ruling.citation] = id
      }
      :publish(wording) => {
        rests_on = wording.rests_on.map(citation => ids[citation])
        db.publish(edit tx, id, Wording { ..wording, title: "{wording.title} (example)", rests_on })
      }
    }
  }
}
