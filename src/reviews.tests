import tasks
import test_tabs { css }
import server/scenarios { TestClient, becomes_true, kill, start }
import ./entries
import ./helpers/office { Office, UnsafeNote }
import ./helpers/samples { day, entry }
import ./helpers/work { correct_by, entered, published, put_back_by, strike_out_by }
import ./main { play }
import ./rulings

test "restored support is current once it's reviewed, and not before, even after a restart"
    with scenarios {
  play(() => {
    office = Office()
    note = office.unsafe_note()
    _ = office.restore(note)
    kill()
    start([])
    expect office.verdict(note.id) is :awaiting_review
    office.meera.send(office.accepting(note.id))
    expect office.verdict(note.id) is :current
      and office.verdict(note.id, date: "2021-12-31") is :unsafe
    expect office.meera.send(Server.reviews.count()) == 0
  })
}

test "reviewing a loss doesn't approve the support's return in advance" with scenarios {
  play(() => {
    office = Office()
    note = office.unsafe_note()
    office.meera.send(office.accepting(note.id))
    expect office.verdict(note.id) is :unsafe and office.meera.send(Server.reviews.count()) == 0
    _ = office.restore(note)
    expect office.verdict(note.id) is :awaiting_review
      and office.meera.send(Server.reviews.count()) == 1
  })
}

test "every way in which an assistant can bring support back needs a review" with scenarios {
  play(() => {
    office = Office()
    note = office.unsafe_note()
    (arjun, b) = (office.arjun, note.b)
    match each(0..5) {
      0 => strike_out_by(arjun, b)
      1 => correct_by(arjun, b, it => { it.rank = :advance })
      2 => correct_by(arjun, b, it => { it.sets_aside = [] })
      3 => correct_by(arjun, b, it => { it.starts = day("2030-01-01") })
      else => correct_by(arjun, note.a, it => { it.rank = :supreme_court })
    }

    expect office.verdict(note.id) is :awaiting_review
      and office.verdict(note.id, date: "2019-12-31") is :current
    expect office.meera.send(Server.reviews.count()) == 1
  })
}

// B has no effect on A until C is already there, so the days from 2022 are supported throughout.
test "a loss and a return that come in one change need a review too" with scenarios {
  play(() => {
    office = Office()
    arjun = office.arjun
    a = entered(arjun, "A", :circular, "2018-01-01")
    note = published(office.meera, "Sweets", [a])
    b = entered(arjun, "B", :advance, "2020-01-01")
    _ = entered(arjun, "C", :high_court, "2022-01-01", sets_aside: [b])
    match each(0..3) {
      0 => correct_by(arjun, b, it => { (it.rank, it.sets_aside) = (:tribunal, [a]) })
      1 => {
        correct_by(arjun, b, it => { it.sets_aside = [a] })
        correct_by(arjun, b, it => { it.rank = :tribunal })
      }
      else => {
        strike_out_by(arjun, b)
        correct_by(arjun, b, it => { (it.rank, it.sets_aside) = (:tribunal, [a]) })
        put_back_by(arjun, b)
      }
    }

    expect office.verdicts(note, ["2019-12-31", "2020-01-01", "2022-01-01"])
      == [:current, :unsafe, :awaiting_review]
    office.meera.send(office.accepting(note))
    expect office.verdict(note) is :current
  })
}

test "an approval doesn't outlast a second loss, however short" with scenarios {
  play(() => {
    office = Office()
    note = office.unsafe_note()
    c = office.restore(note)
    office.meera.send(office.accepting(note.id))
    strike_out_by(office.arjun, c)
    put_back_by(office.arjun, c)
    expect office.verdict(note.id) is :awaiting_review
  })
}

test "a return that's still to come can be approved now, and counts from its own date"
    with scenarios {
  play(() => {
    office = Office()
    note = office.unsafe_note()
    _ = office.restore(note, starts: "2027-04-01")
    expect office.verdict(note.id, date: "2027-04-01") is :awaiting_review
    office.meera.send(office.accepting(note.id))
    expect office.verdict(note.id, date: "2027-03-31") is :unsafe
      and office.verdict(note.id, date: "2027-04-01") is :current
  })
}

test "an entry that makes no difference to a note doesn't put it on the list" with scenarios {
  play(() => {
    office = Office()
    note = office.unsafe_note()
    office.meera.send(office.accepting(note.id))
    _ = entered(office.arjun, "Too low", :advance, "2022-01-01", sets_aside: [note.b])
    _ = entered(office.arjun, "Agrees with B", :high_court, "2023-01-01", sets_aside: [note.a])
    expect office.meera.send(Server.reviews.list()).is_empty()
      and office.verdict(note.id) is :unsafe
  })
}

test "only the consultant sees the list, or reviews a note" with scenarios {
  play(() => {
    office = Office()
    note = office.unsafe_note()
    _ = office.restore(note)
    for other in [copy office.arjun, copy office.ravi] {
      expect other.send(office.accepting(note.id)) fails e
        and e.message == "Only the consultant can review a note."
      expect other.send(Server.reviews.list()) fails e and e.kind is :forbidden
      expect other.send(Server.reviews.of_note(note.id)) fails e and e.kind is :forbidden
    }

    expect office.verdict(note.id) is :awaiting_review
  })
}

// ## Between people

test "a review is refused if the same days have come to rest on another ruling" with scenarios {
  play(() => {
    office = Office()
    note = office.unsafe_note()
    c = office.restore(note)
    accepting = office.accepting(note.id)
    strike_out_by(office.arjun, c)
    _ = entered(office.arjun, "D", :high_court, "2022-01-01", sets_aside: [note.b])
    expect office.meera.send(accepting) fails e and e.code == "changed_elsewhere"
    expect office.verdict(note.id) is :awaiting_review
  })
}

// Each of these undoes or alters C, which restored the note, and leaves the same days supported.
fn undermine(arjun: TestClient, note: UnsafeNote, c: Str) {
  _ = entered(arjun, "D", :high_court, "2022-01-01", sets_aside: [note.b])
  match each(0..4) {
    0 => strike_out_by(arjun, c)
    1 => _ = entered(arjun, "E", :supreme_court, "2024-01-01", sets_aside: [c])
    2 => correct_by(arjun, c, it => { it.sets_aside = [] })
    else => correct_by(arjun, c, it => { it.holding = "Something else." })
  }
}

test "a review is refused if the ruling that restored the note has changed" with scenarios {
  play(() => {
    office = Office()
    note = office.unsafe_note()
    c = office.restore(note)
    accepting = office.accepting(note.id)
    undermine(office.arjun, note, c)
    expect office.meera.send(accepting) fails e and e.code == "changed_elsewhere"
    expect office.verdict(note.id) is :awaiting_review
  })
}

test "a note goes back on the list if the ruling that restored it has changed" with scenarios {
  play(() => {
    office = Office()
    note = office.unsafe_note()
    c = office.restore(note)
    office.meera.send(office.accepting(note.id))
    undermine(office.arjun, note, c)
    expect office.meera.send(Server.reviews.list()).map(it => it.causes.size) == [1]
  })
}

// Each input is run in another order, so this tries many more than `simulate` does by itself.
test "a review that races an entry never approves what that entry restores" (_order: u32)
    with scenarios {
  play(() => {
    office = Office()
    note = office.unsafe_note()
    accepting = office.accepting(note.id)
    restoring = Server.entries.enter(entry("C", :high_court, "2022-01-01", sets_aside: [note.b]))
    simulate(only: [], () => {
      replies = tasks.map_index(2, i => if i == 0 {
        office.meera.post_call(accepting)
      } else {
        office.arjun.post_call(restoring)
      })

      expect replies[0].status() == 200 or replies[0].contains("changed_elsewhere")
      expect replies[1].status() == 200
    })

    expect office.verdict(note.id) is :awaiting_review
      and office.meera.send(Server.reviews.count()) == 1
  })
}

test "an entry and its effect on the notes are saved together, whatever goes wrong" with scenarios {
  play(() => {
    office = Office()
    note = office.unsafe_note()
    c = office.restore(note)
    office.meera.send(office.accepting(note.id))
    overturning = Server.entries.enter(entry("D", :supreme_court, "2024-01-01", sets_aside: [c]))
    _ = simulate(() => office.arjun.post_call(overturning))
    is_saved = office.ravi.send(Server.rulings.list(none)).rulings.size == 4
    expect office.verdict(note.id) == if is_saved { :unsafe } else { :current }
    expect (office.meera.send(Server.reviews.count()) == 1) == is_saved
  })
}

// ## Through the page

test "the list says what has changed and why, with returned support first"
    with scenarios, test_tabs {
  play(() => {
    office = Office()
    note = office.unsafe_note()
    x = entered(office.arjun, "X", :circular, "2019-01-01")
    _ = (published(office.meera, "Flour", [x]), published(office.meera, "Savouries", [note.b]))
    correct_by(office.arjun, x, it => { it.holding = "Something else." })
    _ = office.restore(note)

    tab = office.meera.open_tab("/review")
    expect tab.texts(css(".review h2")) == ["Sweets", "Savouries", "Flour"]
      and tab.texts(css("nav .badge")) == ["3"]
    expect tab.texts(css(".today .badge")) == ["Awaiting review", "Unsafe", "Current"]
    expect tab.texts(css(".changed-days li")) == [
      "Waiting for your approval: 1 Jan 2022 onwards",
      "Not supported: 1 Jan 2020 to 31 Dec 2021",
      "Not supported: 1 Jan 2022 onwards",
      "It's supported on the same days as before. Check that the advice still fits.",
    ]
    expect tab.texts(css(".history p"))
      == ["arjun entered B", "arjun entered C", "arjun entered C", "arjun corrected X"]

    tab.click("Mark as reviewed: Savouries")
    expect tab.texts(css(".review h2")) == ["Sweets", "Flour"]
      and tab.texts(css("nav .badge")) == ["2"]
  })
}

test "the consultant approves a note on its own screen, once, though the reply is lost"
    with scenarios, test_tabs {
  play(() => {
    office = Office()
    note = office.unsafe_note()
    _ = office.restore(note)
    (hers, theirs) = (office.meera.open_tab("/notes/{note.id}"), office.ravi.open_tab("/"))
    hers.set_network(:lost_reply(1))
    hers.click("Approve as current: Sweets")
    expect becomes_true(45s, () => hers.count(css(".review")) == 0)
    expect hers.texts(css(".detail")) == ["Approved for 1 Jan 2022 onwards."]
    expect theirs.texts(css(".note-card .badge")) == ["Current"]
  })
}
