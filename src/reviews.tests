import tasks
import test_tabs { css }
import server/scenarios { TestClient, becomes_true }
import ./entries
import ./helpers/office { Office, UnsafeNote, today }
import ./helpers/samples { day, entry }
import ./helpers/work { correct_by, entered, published, put_back_by, strike_out_by }
import ./main { play }
import ./rulings

// ## What's on her list

test "an entry that makes no difference to a note doesn't put it on the list" with scenarios {
  play(() => {
    office = Office()
    note = office.unsafe_note()
    office.meera.send(office.accepting(note.id))
    _ = entered(office.arjun, "Too low", :advance, "2022-01-01", sets_aside: [note.b])
    _ = entered(office.arjun, "Agrees with B", :high_court, "2023-01-01", sets_aside: [note.a])
    expect office.meera.send(Server.reviews.list()).is_empty()
      and office.verdict(note.id) is :unsafe
  })
}

test "a correction that brings a ruling into the timeline is listed, though no day changes"
    with scenarios, test_tabs {
  play(() => {
    office = Office()
    (note, a, _) = office.note_with_a_reviewed_gap()
    j = entered(office.arjun, "J", :high_court, "2021-01-01")
    _ = entered(office.arjun, "K", :supreme_court, "2022-01-01", sets_aside: [j])
    expect office.meera.send(Server.reviews.list()).is_empty()

    correct_by(office.arjun, j, it => { it.sets_aside = [a] })
    expect office.meera.open_tab("/review").texts(css(".review h2, .history p"))
      == ["Sweets", "arjun corrected J"]
    expect office.told(note).0 == "2018-01-01..2020-01-01 2022-01-01.."
  })
}

test "days that a later start takes away are on her card, and hold nothing back"
    with scenarios, test_tabs {
  play(() => {
    office = Office()
    a = entered(office.arjun, "A", :circular, "2018-01-01")
    note = published(office.meera, "Sweets", [a])
    correct_by(office.arjun, a, it => { it.starts = day("2019-01-01") })
    expect office.verdicts(note, ["2018-12-31"]) == [:not_started]
    expect office.told(note) == ("2019-01-01..", "", "")
    expect office.meera.open_tab("/review").texts(css(".changed-days li, .history p"))
      == ["Not supported: 1 Jan 2018 to 31 Dec 2018", "arjun corrected A"]
  })
}

// Each of these undoes or alters C, which restored the note, and leaves the same days supported.
fn undermine(arjun: TestClient, note: UnsafeNote, c: Str) {
  _ = entered(arjun, "D", :high_court, "2022-01-01", sets_aside: [note.b])
  match each(0..4) {
    0 => strike_out_by(arjun, c)
    1 => _ = entered(arjun, "E", :supreme_court, "2024-01-01", sets_aside: [c])
    2 => correct_by(arjun, c, it => { it.sets_aside = [] })
    else => correct_by(arjun, c, it => { it.holding = "Something else." })
  }
}

test "a note goes back on the list if the ruling that restored it has changed" with scenarios {
  play(() => {
    office = Office()
    note = office.unsafe_note()
    c = office.restore(note)
    office.meera.send(office.accepting(note.id))
    undermine(office.arjun, note, c)
    expect office.meera.send(Server.reviews.list()).map(it => it.causes.size) == [1]
  })
}

test "only the consultant sees the list, or reviews a note" with scenarios {
  play(() => {
    office = Office()
    note = office.unsafe_note()
    _ = office.restore(note)
    for other in [copy office.arjun, copy office.ravi] {
      expect other.send(office.accepting(note.id)) fails e
        and e.message == "Only the consultant can review a note."
      expect other.send(Server.reviews.list()) fails e and e.kind is :forbidden
      expect other.send(Server.reviews.of_note(note.id)) fails e and e.kind is :forbidden
    }

    expect office.verdict(note.id) is :awaiting_review
  })
}

// ## She only approves what she saw

test "a putting back that changes no day is on her card, and she has to look again"
    with scenarios, test_tabs {
  play(() => {
    office = Office()
    a = entered(office.arjun, "A", :circular, "2018-01-01")
    note = published(office.meera, "Sweets", [a])
    h = entered(office.arjun, "H", :high_court, "2020-01-01", sets_aside: [a])
    j = entered(office.arjun, "J", :high_court, "2021-01-01", sets_aside: [a])
    _ = entered(office.arjun, "S", :supreme_court, "2022-01-01", sets_aside: [h])
    _ = entered(office.arjun, "K", :supreme_court, "2022-01-01", sets_aside: [j])
    strike_out_by(office.arjun, j)
    as_first_seen = office.accepting(note)
    put_back_by(office.arjun, j)
    expect office.meera.send(as_first_seen) fails e and e.code == "changed_elsewhere"
    expect office.told(note).1 == "2022-01-01.."

    tab = office.meera.open_tab("/review")
    expect tab.texts(css(".history p")).last() == "arjun put back J"
    tab.click("Approve as current: Sweets")
    expect office.told(note).0 == "2018-01-01..2020-01-01 2022-01-01.."
  })
}

test "a review is refused if the same days have come to rest on another ruling" with scenarios {
  play(() => {
    office = Office()
    note = office.unsafe_note()
    c = office.restore(note)
    accepting = office.accepting(note.id)
    strike_out_by(office.arjun, c)
    _ = entered(office.arjun, "D", :high_court, "2022-01-01", sets_aside: [note.b])
    expect office.meera.send(accepting) fails e and e.code == "changed_elsewhere"
    expect office.verdict(note.id) is :awaiting_review
  })
}

test "a review is refused if the ruling that restored the note has changed" with scenarios {
  play(() => {
    office = Office()
    note = office.unsafe_note()
    c = office.restore(note)
    accepting = office.accepting(note.id)
    undermine(office.arjun, note, c)
    expect office.meera.send(accepting) fails e and e.code == "changed_elsewhere"
    expect office.verdict(note.id) is :awaiting_review
  })
}

// Each input is run in another order, so this tries many more than `simulate` does by itself.
test "a review that races an entry never approves what that entry restores" (_order: u32)
    with scenarios {
  play(() => {
    office = Office()
    note = office.unsafe_note()
    accepting = office.accepting(note.id)
    restoring = Server.entries.enter(entry("C", :high_court, "2022-01-01", sets_aside: [note.b]))
    simulate(only: [], () => {
      replies = tasks.map_index(2, i => if i == 0 {
        office.meera.post_call(accepting)
      } else {
        office.arjun.post_call(restoring)
      })

      expect replies[0].status() == 200 or replies[0].contains("changed_elsewhere")
      expect replies[1].status() == 200
    })

    expect office.verdict(note.id) is :awaiting_review
      and office.meera.send(Server.reviews.count()) == 1
  })
}

// Each input is run in another order.
test "a review that races a correction of a stay never approves the days after it unseen" (
  _order: u32,
) with scenarios {
  play(() => {
    office = Office()
    t = entered(office.arjun, "T", :tribunal, "2020-01-01")
    note = published(office.meera, "Sweets", [t])
    s = entered(office.arjun, "S", :high_court, "2027-02-01", stays: [t], last_day: "2027-08-31")
    accepting = office.accepting(note)
    simulate(only: [], () => tasks.map_index(2, i => if i == 0 {
      reply = office.meera.post_call(accepting)
      expect reply.status() == 200 or reply.contains("changed_elsewhere")
    } else {
      correct_by(office.arjun, s, it => { it.last_day = day("2027-11-30") })
    }))

    expect office.verdicts(note, ["2027-11-30", "2027-12-01"]) == [:unsafe, :awaiting_review]
    office.meera.send(office.accepting(note))
    expect office.verdicts(note, [today, "2027-12-01"]) == [:unsafe, :current]
  })
}

test "an entry and its effect on the notes are saved together, whatever goes wrong" with scenarios {
  play(() => {
    office = Office()
    note = office.unsafe_note()
    c = office.restore(note)
    office.meera.send(office.accepting(note.id))
    overturning = Server.entries.enter(entry("D", :supreme_court, "2024-01-01", sets_aside: [c]))
    _ = simulate(() => office.arjun.post_call(overturning))
    is_saved = office.ravi.send(Server.rulings.list(none)).rulings.size == 4
    expect office.verdict(note.id) == if is_saved { :unsafe } else { :current }
    expect (office.meera.send(Server.reviews.count()) == 1) == is_saved
  })
}

// ## Through the page

test "the list says what has changed and why, with returned support first"
    with scenarios, test_tabs {
  play(() => {
    office = Office()
    note = office.unsafe_note()
    x = entered(office.arjun, "X", :circular, "2019-01-01")
    _ = (published(office.meera, "Flour", [x]), published(office.meera, "Savouries", [note.b]))
    correct_by(office.arjun, x, it => { it.holding = "Something else." })
    _ = office.restore(note)

    tab = office.meera.open_tab("/review")
    expect tab.texts(css(".review h2")) == ["Sweets", "Savouries", "Flour"]
      and tab.texts(css("nav .badge")) == ["3"]
    expect tab.texts(css(".today .badge")) == ["Awaiting review", "Unsafe", "Current"]
    expect tab.texts(css(".changed-days li")) == [
      "Waiting for your approval: 1 Jan 2022 onwards",
      "Not supported: 1 Jan 2020 to 31 Dec 2021",
      "Not supported: 1 Jan 2022 onwards",
      "It's supported on the same days as before. Check that the advice still fits.",
    ]
    expect tab.texts(css(".history p"))
      == ["arjun entered B", "arjun entered C", "arjun entered C", "arjun corrected X"]

    tab.click("Mark as reviewed: Savouries")
    expect tab.texts(css(".review h2")) == ["Sweets", "Flour"]
      and tab.texts(css("nav .badge")) == ["2"]
  })
}

test "the consultant approves a note on its own screen, once, though the reply is lost"
    with scenarios, test_tabs {
  play(() => {
    office = Office()
    note = office.unsafe_note()
    _ = office.restore(note)
    (hers, theirs) = (office.meera.open_tab("/notes/{note.id}"), office.ravi.open_tab("/"))
    hers.set_network(:lost_reply(1))
    hers.click("Approve as current: Sweets")
    expect becomes_true(45s, () => hers.count(css(".review")) == 0)
    expect hers.texts(css(".detail")) == ["Approved for 1 Jan 2022 onwards."]
    expect theirs.texts(css(".note-card .badge")) == ["Current"]
  })
}
