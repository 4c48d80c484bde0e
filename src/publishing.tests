import test_tabs { css }
import server/scenarios { becomes_true }
import ./helpers/accounts { assistant, consultant, joined }
import ./helpers/forms { pick }
import ./helpers/samples { note_text }
import ./helpers/work { drafted, entered, publish_call, published, strike_out_by, verdict_on }
import ./main { play }
import ./notes
import ./writing

test "a client sees a note from when it's published until it's withdrawn" with scenarios {
  play(() => {
    (meera, ravi) = (consultant(), joined("ravi"))
    a = entered(meera, "A", :circular, "2018-01-01")
    id = drafted(meera, "Sweets", [a])
    expect ravi.send(Server.notes.list(none)).notes.is_empty()
    meera.send(publish_call(meera, id))
    expect verdict_on(ravi, id, "2018-01-01") is :current
    expect meera.send(Server.writing.list()).is_empty()

    meera.send(Server.publishing.withdraw(id, Seen.of(note_text("Sweets", [a]))))
    expect verdict_on(ravi, id, "2018-01-01") fails e and e.kind is :not_found
    expect meera.send(Server.writing.list()).size == 1
  })
}

test "a published note rests on at least one ruling" with scenarios {
  play(() => {
    meera = consultant()
    expect published(meera, "Air", []) fails e and e.message.contains("at least one ruling")
    a = entered(meera, "A", :circular, "2018-01-01")
    emptying = Edit.of(note_text("Sweets", [a]), note_text("Sweets", []))
    expect meera.send(Server.publishing.reword(published(meera, "Sweets", [a]), emptying)) fails e
      and e.field == "rests_on"
  })
}

test "a draft isn't published if its support fell and returned while she was looking"
    with scenarios {
  play(() => {
    (meera, arjun) = (consultant(), assistant())
    a = entered(arjun, "A", :circular, "2018-01-01")
    publishing = publish_call(meera, drafted(meera, "Sweets", [a]))
    b = entered(arjun, "B", :tribunal, "2020-01-01", sets_aside: [a])
    _ = entered(arjun, "C", :high_court, "2022-01-01", sets_aside: [b])
    expect meera.send(publishing) fails e and e.code == "changed_elsewhere"
  })
}

test "a draft isn't published if the same days have come to rest on another ruling" with scenarios {
  play(() => {
    (meera, arjun) = (consultant(), assistant())
    a = entered(arjun, "A", :circular, "2018-01-01")
    b = entered(arjun, "B", :tribunal, "2020-01-01", sets_aside: [a])
    c = entered(arjun, "C", :high_court, "2022-01-01", sets_aside: [b])
    id = drafted(meera, "Sweets", [a])
    publishing = publish_call(meera, id)
    strike_out_by(arjun, c)
    _ = entered(arjun, "D", :high_court, "2022-01-01", sets_aside: [b])
    expect meera.send(publishing) fails e and e.code == "changed_elsewhere"

    // An entry that has nothing to do with the draft doesn't hold her up.
    after_looking_again = publish_call(meera, id)
    _ = entered(arjun, "X", :high_court, "2023-01-01")
    expect meera.send(after_looking_again) succeeds
  })
}

test "support that an entry restores isn't current, even after the note is reworded"
    with scenarios {
  play(() => {
    (meera, arjun, ravi) = (consultant(), assistant(), joined("ravi"))
    a = entered(arjun, "A", :circular, "2018-01-01")
    id = published(meera, "Sweets", [a])
    b = entered(arjun, "B", :tribunal, "2020-01-01", sets_aside: [a])
    expect verdict_on(ravi, id, "2023-01-01") is :unsafe
    _ = entered(arjun, "C", :high_court, "2022-01-01", sets_aside: [b])
    _ = meera.send(
      Server.publishing.reword(id, Edit.of(note_text("Sweets", [a]), note_text("Mithai", [a])))
    )
    asked = ["2019-12-31", "2020-01-01", "2021-12-31", "2022-01-01"]
    expect asked.map(date => verdict_on(ravi, id, date))
      == [:current, :unsafe, :unsafe, :awaiting_review]
  })
}

test "an edit that rests a note on a restored ruling doesn't approve the return" with scenarios {
  play(() => {
    meera = consultant()
    (x, a) =
      (entered(meera, "X", :circular, "2018-01-01"), entered(meera, "A", :circular, "2018-01-01"))
    id = published(meera, "Sweets", [x])
    b = entered(meera, "B", :tribunal, "2020-01-01", sets_aside: [a])
    _ = entered(meera, "C", :high_court, "2022-01-01", sets_aside: [b])
    _ = meera.send(
      Server.publishing.reword(id, Edit.of(note_text("Sweets", [x]), note_text("Sweets", [a])))
    )
    expect ["2019-12-31", "2020-01-01", "2022-01-01"].map(date => verdict_on(meera, id, date))
      == [:current, :unsafe, :awaiting_review]
  })
}

test "only the consultant publishes, rewords or withdraws a note" with scenarios {
  play(() => {
    meera = consultant()
    a = entered(meera, "A", :circular, "2018-01-01")
    (id, sweets) = (published(meera, "Sweets", [a]), note_text("Sweets", [a]))
    publishing = publish_call(meera, drafted(meera, "Savouries", [a]))
    for other in [assistant(), joined("ravi")] {
      expect other.send(publishing) fails e
        and e.message == "Only the consultant can work on notes."
      expect other.send(Server.publishing.reword(id, Edit.of(sweets, sweets))) fails e
        and e.kind is :forbidden
      expect other.send(Server.publishing.withdraw(id, Seen.of(sweets))) fails e
        and e.kind is :forbidden
    }
  })
}

// ## Through the page

test "the consultant publishes a note, edits it and withdraws it" with scenarios, test_tabs {
  play(() => {
    (meera, ravi) = (consultant(), joined("ravi"))
    id = drafted(meera, "Sweets", [entered(meera, "A", :circular, "2018-01-01")])
    _ = entered(meera, "Circular 2", :circular, "2019-01-01")
    tab = meera.open_tab("/drafts/{id}")
    tab.click("Publish")
    expect tab.address() == "/notes/{id}" and tab.texts(css(".verdict strong")) == ["Current"]
    theirs = ravi.open_tab("/notes/{id}")
    expect theirs.is_visible("Sweets") and not theirs.is_visible("Edit")

    tab.click("Edit")
    pick(tab, "Rests on", "Circular 2")
    tab.click("Save")
    expect tab.is_visible("Current for 1 Jan 2019 onwards")

    tab.click("Withdraw")
    tab.click("Withdraw it")
    expect tab.address() == "/drafts/{id}" and tab.is_visible("Publish")
    expect becomes_true(
      5s,
      () => theirs.is_visible("That note isn't published. It may have been withdrawn."),
    )
  })
}
