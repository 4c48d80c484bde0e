// The consultant's own cases of what waits for her review, and of what her card says.
import calls { Edit }
import test_tabs { css }
import server/scenarios { kill, start }
import ./helpers/office { Office }
import ./helpers/samples { day, note_text }
import ./helpers/work { correct_by, entered, published, put_back_by, strike_out_by, undo_by }
import ./main { play }
import ./publishing
import ./reviews

fn days_on_her_cards(office: Office) -> List<Text> {
  office.meera.open_tab("/review").texts(css(".changed-days li"))
}

// ## Gaps in a note's support

test "a gap on days that a corrected start has added holds back every later day"
    with scenarios, test_tabs {
  play(() => {
    office = Office()
    a = entered(office.arjun, "A", :circular, "2021-01-01")
    note = published(office.meera, "Sweets", [a])
    h = entered(office.arjun, "H", :high_court, "2018-01-01")
    _ = entered(office.arjun, "S", :supreme_court, "2019-01-01", sets_aside: [h])
    correct_by(office.arjun, a, it => { it.starts = day("2017-01-01") })
    expect office.told(note) == ("2021-01-01..", "2017-01-01..2021-01-01", "")

    kill()
    start([])
    correct_by(office.arjun, h, it => { it.sets_aside = [a] })
    expect office.told(note)
      == ("", "2017-01-01..2018-01-01 2019-01-01..", "2018-01-01..2019-01-01")
    expect office.ravi.open_tab("/notes/{note}").texts(css(".verdict strong"))
      == ["Awaiting review"]
    expect days_on_her_cards(office) == [
      "Waiting for your approval: 1 Jan 2017 to 31 Dec 2017, and 1 Jan 2019 onwards",
      "Not supported: 1 Jan 2018 to 31 Dec 2018",
    ]

    office.meera.send(office.accepting(note))
    expect office.told(note)
      == ("2017-01-01..2018-01-01 2019-01-01..", "", "2018-01-01..2019-01-01")
  })
}

test "an old stay holds a note back, whether it's entered before or after the start is corrected"
    with scenarios, test_tabs {
  play(() => {
    (office, is_stay_first) = (Office(), each(true, false))
    b = entered(office.arjun, "B", :circular, "2017-01-01")
    if is_stay_first { stay_in_2019(office, b) }
    a = entered(office.arjun, "A", :circular, "2021-01-01")
    note = published(office.meera, "Sweets", [a, b])
    expect office.told(note) == ("2021-01-01..", "", "")

    correct_by(office.arjun, a, it => { it.starts = day("2018-01-01") })
    if not is_stay_first { stay_in_2019(office, each(a, b)) }
    expect office.told(note)
      == ("", "2018-01-01..2019-03-01 2019-04-16..", "2019-03-01..2019-04-16")
    expect days_on_her_cards(office).last() == "Not supported: 1 Mar 2019 to 15 Apr 2019"
  })
}

fn stay_in_2019(office: Office, id: Text) {
  _ = entered(office.arjun, "Stay", :high_court, "2019-03-01", stays: [id], last_day: "2019-04-15")
}

test "a gap that she has reviewed takes nothing away when it comes back" with scenarios {
  play(() => {
    office = Office()
    (note, _, h) = office.note_with_a_reviewed_gap()
    (around, gap) = ("2018-01-01..2020-01-01 2022-01-01..", "2020-01-01..2022-01-01")
    correct_by(office.arjun, h, it => { it.rank = :advance })
    expect office.told(note) == (around, gap, "")
    undo_by(office.arjun, h)
    expect office.told(note) == (around, "", gap)
  })
}

test "publishing reviews a gap, even one before the first day that's supported"
    with scenarios, test_tabs {
  play(() => {
    office = Office()
    b = entered(office.arjun, "B", :circular, "2017-01-01")
    stay_in_2019(office, b)
    a = entered(office.arjun, "A", :circular, "2019-04-01")
    note = published(office.meera, "Sweets", [a, b])
    correct_by(office.arjun, a, it => { it.holding = "Something else." })
    expect office.told(note) == ("2019-04-16..", "", "2019-04-01..2019-04-16")

    // She hasn't seen the note unsafe in March, though B was stayed then.
    correct_by(office.arjun, a, it => { it.starts = day("2019-03-31") })
    expect office.told(note) == ("", "2019-04-16..", "2019-03-31..2019-04-16")
    expect days_on_her_cards(office).last() == "Not supported: 31 Mar 2019"
  })
}

test "days that a later start takes away are on her card, and hold nothing back"
    with scenarios, test_tabs {
  play(() => {
    office = Office()
    a = entered(office.arjun, "A", :circular, "2018-01-01")
    note = published(office.meera, "Sweets", [a])
    correct_by(office.arjun, a, it => { it.starts = day("2019-01-01") })
    expect office.verdicts(note, ["2018-12-31"]) == [:not_started]
    expect office.told(note) == ("2019-01-01..", "", "")
    expect office.meera.open_tab("/review").texts(css(".changed-days li, .history p"))
      == ["Not supported: 1 Jan 2018 to 31 Dec 2018", "arjun corrected A"]
  })
}

test "an edit that brings in a gap holds a note back, even once it's edited out again"
    with scenarios, test_tabs {
  play(() => {
    office = Office()
    b = entered(office.arjun, "B", :circular, "2017-01-01")
    stay_in_2019(office, b)
    a = entered(office.arjun, "A", :circular, "2018-01-01")
    note = published(office.meera, "Sweets", [a])
    (on_a, on_both) = (note_text("Sweets", [a]), note_text("Sweets", [a, b]))
    _ = office.meera.send(Server.publishing.reword(note, Edit.of(on_a, on_both)))
    expect office.told(note) == ("2018-01-01..2019-03-01", "2019-04-16..", "2019-03-01..2019-04-16")
    expect office.meera.open_tab("/review").texts(css(".changed-days li, .history p")) == [
      "Waiting for your approval: 16 Apr 2019 onwards",
      "Not supported: 1 Mar 2019 to 15 Apr 2019",
    ]

    _ = office.meera.send(Server.publishing.reword(note, Edit.of(on_both, on_a)))
    expect office.told(note) == ("2018-01-01..2019-03-01", "2019-03-01..", "")
    expect days_on_her_cards(office) == ["Waiting for your approval: 1 Mar 2019 onwards"]
  })
}

// ## What her card lists

test "a putting back that changes no day is on her card, and she has to look again"
    with scenarios, test_tabs {
  play(() => {
    office = Office()
    a = entered(office.arjun, "A", :circular, "2018-01-01")
    note = published(office.meera, "Sweets", [a])
    h = entered(office.arjun, "H", :high_court, "2020-01-01", sets_aside: [a])
    j = entered(office.arjun, "J", :high_court, "2021-01-01", sets_aside: [a])
    _ = entered(office.arjun, "S", :supreme_court, "2022-01-01", sets_aside: [h])
    _ = entered(office.arjun, "K", :supreme_court, "2022-01-01", sets_aside: [j])
    strike_out_by(office.arjun, j)
    as_first_seen = office.accepting(note)
    put_back_by(office.arjun, j)
    expect office.meera.send(as_first_seen) fails e and e.code == "changed_elsewhere"
    expect office.told(note).1 == "2022-01-01.."

    tab = office.meera.open_tab("/review")
    expect tab.texts(css(".history p")).last() == "arjun put back J"
    tab.click("Approve as current: Sweets")
    expect office.told(note).0 == "2018-01-01..2020-01-01 2022-01-01.."
  })
}

test "a correction that brings a ruling into the timeline is listed, though no day changes"
    with scenarios, test_tabs {
  play(() => {
    office = Office()
    (note, a, _) = office.note_with_a_reviewed_gap()
    j = entered(office.arjun, "J", :high_court, "2021-01-01")
    _ = entered(office.arjun, "K", :supreme_court, "2022-01-01", sets_aside: [j])
    expect office.meera.send(Server.reviews.list()).is_empty()

    correct_by(office.arjun, j, it => { it.sets_aside = [a] })
    expect office.meera.open_tab("/review").texts(css(".review h2, .history p"))
      == ["Sweets", "arjun corrected J"]
    expect office.told(note).0 == "2018-01-01..2020-01-01 2022-01-01.."
  })
}
