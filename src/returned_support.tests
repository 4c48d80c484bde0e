// Support that returns isn't current until the consultant has reviewed it.
import calls { Edit }
import test_tabs { css }
import server/scenarios { kill, start }
import ./helpers/office { Office }
import ./helpers/samples { day, note_text }
import ./helpers/work { correct_by, entered, published, put_back_by, strike_out_by, undo_by }
import ./main { play }
import ./publishing
import ./reviews

test "restored support is current once it's reviewed, and not before, even after a restart"
    with scenarios {
  play(() => {
    office = Office()
    note = office.unsafe_note()
    _ = office.restore(note)
    kill()
    start([])
    expect office.verdict(note.id) is :awaiting_review
    office.meera.send(office.accepting(note.id))
    expect office.verdict(note.id) is :current
      and office.verdict(note.id, date: "2021-12-31") is :unsafe
    expect office.meera.send(Server.reviews.count()) == 0
  })
}

test "reviewing a loss doesn't approve the support's return in advance" with scenarios {
  play(() => {
    office = Office()
    note = office.unsafe_note()
    office.meera.send(office.accepting(note.id))
    expect office.verdict(note.id) is :unsafe and office.meera.send(Server.reviews.count()) == 0
    _ = office.restore(note)
    expect office.verdict(note.id) is :awaiting_review
      and office.meera.send(Server.reviews.count()) == 1
  })
}

test "every way in which an assistant can bring support back needs a review" with scenarios {
  play(() => {
    office = Office()
    note = office.unsafe_note()
    (arjun, b) = (office.arjun, note.b)
    match each(0..5) {
      0 => strike_out_by(arjun, b)
      1 => correct_by(arjun, b, it => { it.rank = :advance })
      2 => correct_by(arjun, b, it => { it.sets_aside = [] })
      3 => correct_by(arjun, b, it => { it.starts = day("2030-01-01") })
      else => correct_by(arjun, note.a, it => { it.rank = :supreme_court })
    }

    expect office.verdict(note.id) is :awaiting_review
      and office.verdict(note.id, date: "2019-12-31") is :current
    expect office.meera.send(Server.reviews.count()) == 1
  })
}

// B has no effect on A until C is already there, so the days from 2022 are supported throughout.
test "a loss and a return that come in one change need a review too" with scenarios {
  play(() => {
    office = Office()
    arjun = office.arjun
    a = entered(arjun, "A", :circular, "2018-01-01")
    note = published(office.meera, "Sweets", [a])
    b = entered(arjun, "B", :advance, "2020-01-01")
    _ = entered(arjun, "C", :high_court, "2022-01-01", sets_aside: [b])
    match each(0..3) {
      0 => correct_by(arjun, b, it => { (it.rank, it.sets_aside) = (:tribunal, [a]) })
      1 => {
        correct_by(arjun, b, it => { it.sets_aside = [a] })
        correct_by(arjun, b, it => { it.rank = :tribunal })
      }
      else => {
        strike_out_by(arjun, b)
        correct_by(arjun, b, it => { (it.rank, it.sets_aside) = (:tribunal, [a]) })
        put_back_by(arjun, b)
      }
    }

    expect office.verdicts(note, ["2019-12-31", "2020-01-01", "2022-01-01"])
      == [:current, :unsafe, :awaiting_review]
    office.meera.send(office.accepting(note))
    expect office.verdict(note) is :current
  })
}

test "an approval doesn't outlast a second loss, however short" with scenarios {
  play(() => {
    office = Office()
    note = office.unsafe_note()
    c = office.restore(note)
    office.meera.send(office.accepting(note.id))
    strike_out_by(office.arjun, c)
    put_back_by(office.arjun, c)
    expect office.verdict(note.id) is :awaiting_review
  })
}

test "a return that's still to come can be approved now, and counts from its own date"
    with scenarios {
  play(() => {
    office = Office()
    note = office.unsafe_note()
    _ = office.restore(note, starts: "2027-04-01")
    expect office.verdict(note.id, date: "2027-04-01") is :awaiting_review
    office.meera.send(office.accepting(note.id))
    expect office.verdict(note.id, date: "2027-03-31") is :unsafe
      and office.verdict(note.id, date: "2027-04-01") is :current
  })
}

// ## Gaps in a note's support

fn days_on_her_cards(office: Office) -> List<Text> {
  office.meera.open_tab("/review").texts(css(".changed-days li"))
}

test "a gap on days that a corrected start has added holds back every later day"
    with scenarios, test_tabs {
  play(() => {
    office = Office()
    a = entered(office.arjun, "A", :circular, "2021-01-01")
    note = published(office.meera, "Sweets", [a])
    h = entered(office.arjun, "H", :high_court, "2018-01-01")
    _ = entered(office.arjun, "S", :supreme_court, "2019-01-01", sets_aside: [h])
    correct_by(office.arjun, a, it => { it.starts = day("2017-01-01") })
    expect office.told(note) == ("2021-01-01..", "2017-01-01..2021-01-01", "")

    kill()
    start([])
    correct_by(office.arjun, h, it => { it.sets_aside = [a] })
    expect office.told(note)
      == ("", "2017-01-01..2018-01-01 2019-01-01..", "2018-01-01..2019-01-01")
    expect office.ravi.open_tab("/notes/{note}").texts(css(".verdict strong"))
      == ["Awaiting review"]
    expect days_on_her_cards(office) == [
      "Waiting for your approval: 1 Jan 2017 to 31 Dec 2017, and 1 Jan 2019 onwards",
      "Not supported: 1 Jan 2018 to 31 Dec 2018",
    ]

    office.meera.send(office.accepting(note))
    expect office.told(note)
      == ("2017-01-01..2018-01-01 2019-01-01..", "", "2018-01-01..2019-01-01")
  })
}

test "an old stay holds a note back, whether it's entered before or after the start is corrected"
    with scenarios, test_tabs {
  play(() => {
    (office, is_stay_first) = (Office(), each(true, false))
    b = entered(office.arjun, "B", :circular, "2017-01-01")
    if is_stay_first { stay_in_2019(office, b) }
    a = entered(office.arjun, "A", :circular, "2021-01-01")
    note = published(office.meera, "Sweets", [a, b])
    expect office.told(note) == ("2021-01-01..", "", "")

    correct_by(office.arjun, a, it => { it.starts = day("2018-01-01") })
    if not is_stay_first { stay_in_2019(office, each(a, b)) }
    expect office.told(note)
      == ("", "2018-01-01..2019-03-01 2019-04-16..", "2019-03-01..2019-04-16")
    expect days_on_her_cards(office).last() == "Not supported: 1 Mar 2019 to 15 Apr 2019"
  })
}

fn stay_in_2019(office: Office, id: Text) {
  _ = entered(office.arjun, "Stay", :high_court, "2019-03-01", stays: [id], last_day: "2019-04-15")
}

test "a gap that she has reviewed takes nothing away when it comes back" with scenarios {
  play(() => {
    office = Office()
    (note, _, h) = office.note_with_a_reviewed_gap()
    (around, gap) = ("2018-01-01..2020-01-01 2022-01-01..", "2020-01-01..2022-01-01")
    correct_by(office.arjun, h, it => { it.rank = :advance })
    expect office.told(note) == (around, gap, "")
    undo_by(office.arjun, h)
    expect office.told(note) == (around, "", gap)
  })
}

test "publishing reviews a gap, even one before the first day that's supported"
    with scenarios, test_tabs {
  play(() => {
    office = Office()
    b = entered(office.arjun, "B", :circular, "2017-01-01")
    stay_in_2019(office, b)
    a = entered(office.arjun, "A", :circular, "2019-04-01")
    note = published(office.meera, "Sweets", [a, b])
    correct_by(office.arjun, a, it => { it.holding = "Something else." })
    expect office.told(note) == ("2019-04-16..", "", "2019-04-01..2019-04-16")

    // She hasn't seen the note unsafe in March, though B was stayed then.
    correct_by(office.arjun, a, it => { it.starts = day("2019-03-31") })
    expect office.told(note) == ("", "2019-04-16..", "2019-03-31..2019-04-16")
    expect days_on_her_cards(office).last() == "Not supported: 31 Mar 2019"
  })
}

test "an edit that brings in a gap holds a note back, even once it's edited out again"
    with scenarios, test_tabs {
  play(() => {
    office = Office()
    b = entered(office.arjun, "B", :circular, "2017-01-01")
    stay_in_2019(office, b)
    a = entered(office.arjun, "A", :circular, "2018-01-01")
    note = published(office.meera, "Sweets", [a])
    (on_a, on_both) = (note_text("Sweets", [a]), note_text("Sweets", [a, b]))
    _ = office.meera.send(Server.publishing.reword(note, Edit.of(on_a, on_both)))
    expect office.told(note) == ("2018-01-01..2019-03-01", "2019-04-16..", "2019-03-01..2019-04-16")
    expect office.meera.open_tab("/review").texts(css(".changed-days li, .history p")) == [
      "Waiting for your approval: 16 Apr 2019 onwards",
      "Not supported: 1 Mar 2019 to 15 Apr 2019",
    ]

    _ = office.meera.send(Server.publishing.reword(note, Edit.of(on_both, on_a)))
    expect office.told(note) == ("2018-01-01..2019-03-01", "2019-03-01..", "")
    expect days_on_her_cards(office) == ["Waiting for your approval: 1 Mar 2019 onwards"]
  })
}
