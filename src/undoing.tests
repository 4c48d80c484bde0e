// Undoing a ruling's latest correction.
import tasks
import test_tabs { BrowserTab, css }
import server/scenarios { TestClient, anonymous, wait }
import ./entries
import ./helpers/accounts { assistant, consultant }
import ./helpers/office { Office }
import ./helpers/samples { day, entry }
import ./helpers/work {
  correct_by, entered, published, put_back_by, strike_out_by, undo_by, undo_call, verdict_on,
}
import ./history
import ./main { play }
import ./reviews
import ./rulings

fn circular_holding(office: Office, holding: Str) -> Text {
  office.arjun.send(Server.entries.enter(Entry { ..entry("A", :circular, "2018-01-01"), holding }))
}

fn saved_entry(office: Office, id: Str) -> Entry {
  office.arjun.send(Server.entries.saved(id)).entry
}

// Each line of the history, followed by any button that's beside it.
fn lines(tab: BrowserTab) -> List<Text> { tab.texts(css(".history p, .history button")) }

// ## What's put back

test "an undo asks first, and then clients read the old holding" with scenarios, test_tabs {
  play(() => {
    office = Office()
    a = circular_holding(office, "Sweets are taxed at 5%")
    note = published(office.meera, "Sweets", [a])
    correct_by(office.arjun, a, it => { it.holding = "Sweets are taxed at 50%" })
    tab = office.arjun.open_tab("/rulings/{a}")
    tab.click("Undo")
    put_back = "What it holds: “Sweets are taxed at 50%” → “Sweets are taxed at 5%”"
    expect tab.texts(css(".put-back p")) == [put_back]
    tab.click("Cancel")
    expect saved_entry(office, a).holding == "Sweets are taxed at 50%"
    expect lines(tab) == ["arjun corrected A", "Undo", "arjun entered A"]
    expect office.verdicts(note, ["2027-03-01"]) == [:current]

    tab.click("Undo")
    tab.click("Undo the correction")
    expect tab.count(css("dialog")) == 0
    expect office.ravi.open_tab("/rulings/{a}").texts(css(".prose")) == ["Sweets are taxed at 5%"]
    expect office.verdicts(note, ["2027-03-01"]) == [:current]
    list = office.meera.open_tab("/review")
    expect lines(list) == ["arjun corrected A", "arjun undid a correction to A"]
    expect list.texts(css(".detail")).last() == put_back
  })
}

test "a second assistant's undo puts back every field, and leaves a later entry alone"
    with scenarios, test_tabs {
  play(() => {
    office = Office()
    [a, b, c] =
      ["A", "B", "C"].map(it => entered(office.arjun, it, :circular, "2018-01-01")) else never
    t = entered(office.arjun, "T", :tribunal, "2020-01-01", sets_aside: [a], replaces: [b], stays: [
      c,
    ])
    first = saved_entry(office, t)
    correct_by(office.arjun, t, it => {
      it = Entry { ..entry("U", :high_court, "2021-06-01"), last_day: day("2021-12-31") }
    })

    d = entered(office.arjun, "D", :circular, "2018-01-01")
    tab = assistant("divya").open_tab("/rulings/{t}")
    tab.click("Undo")
    put_back = [
      "Citation: “U” → “T”",
      "Rank: High Court → Appellate Tribunal.",
      "Starting date: 1 Jun 2021 → 1 Jan 2020.",
      "Last day: 31 Dec 2021 → none.",
      "Sets aside: none → “A”.",
      "Replaces: none → “B”.",
      "Stays: none → “C”.",
      "What it holds: “What U holds.” → “What T holds.”",
    ].join(" ")
    expect tab.texts(css(".put-back p")) == [put_back]

    tab.click("Undo the correction")
    expect saved_entry(office, t) == first
      and saved_entry(office, d) == entry("D", :circular, "2018-01-01")
    expect lines(tab) == ["divya undid a correction to T", "arjun corrected U", "arjun entered T"]
    expect tab.texts(css(".detail"))[0] == put_back
    expect office.statuses("2020-01-01") == [:set_aside, :replaced, :stayed, :stands, :stands]
  })
}

test "the history gives a correction's old words, and an undo's words before and after"
    with scenarios {
  play(() => {
    office = Office()
    a = circular_holding(office, "One")
    correct_by(office.arjun, a, it => {
      (it.citation, it.rank, it.holding) = ("B", :tribunal, "Two")
    })

    undo_by(office.arjun, a)
    [undo, correction, _] =
      office.arjun.send(Server.history.of_one(a)) else panic("not three lines")
    expect correction.detail.lines() == [
      "It was cited as “A”.",
      "Rank: Board circular → Appellate Tribunal.",
      "It used to read: One",
    ]
    expect undo.detail.lines() == [
      "Citation: “B” → “A”",
      "Rank: Appellate Tribunal → Board circular.",
      "What it holds: “Two” → “One”",
    ]
  })
}

test "a ruling that was corrected while struck out stays so when that's undone" with scenarios {
  play(() => {
    arjun = assistant()
    a = entered(arjun, "A", :circular, "2018-01-01")
    strike_out_by(arjun, a)
    correct_by(arjun, a, it => { it.rank = :tribunal })
    undo_by(arjun, a)
    expect arjun.send(Server.entries.saved(a))
      == SavedEntry { entry: entry("A", :circular, "2018-01-01"), is_struck_out: true }
  })
}

test "a list's order is put back, and a correction that changes nothing doesn't count"
    with scenarios {
  play(() => {
    arjun = assistant()
    both = ["A", "B"].map(citation => entered(arjun, citation, :circular, "2018-01-01"))
    t = entered(arjun, "T", :tribunal, "2020-01-01", sets_aside: both)
    for _ in 0..2 {
      correct_by(arjun, t, it => { it.sets_aside = both.reversed() })
    }

    expect arjun.send(Server.entries.to_undo(t))?.detail == "Sets aside: “B”, “A” → “A”, “B”."
    undo_by(arjun, t)
    expect arjun.send(Server.entries.saved(t)).entry.sets_aside == both
  })
}

// ## What can't be undone

test "only a correction that's a ruling's latest change has Undo" with scenarios, test_tabs {
  play(() => {
    office = Office()
    a = entered(office.arjun, "A", :circular, "2020-01-01", last_day: "2020-06-30")
    tab = office.arjun.open_tab("/rulings/{a}")
    expect lines(tab) == ["arjun entered A"]
    for last in ["2020-09-30", "2020-12-31"] {
      correct_by(office.arjun, a, it => { it.last_day = day(last) })
    }

    tab.reload()
    expect lines(tab) == ["arjun corrected A", "Undo", "arjun corrected A", "arjun entered A"]
    tab.click("Undo")
    tab.click("Undo the correction")
    expect saved_entry(office, a).last_day == day("2020-09-30") and not tab.is_visible("Undo")

    b = entered(office.arjun, "B", :circular, "2020-01-01")
    correct_by(office.arjun, b, it => { it.rank = :tribunal })
    strike_out_by(office.arjun, b)
    tab.visit("/rulings/{b}")
    expect lines(tab) == ["arjun struck out B", "arjun corrected B", "arjun entered B"]
    tab.click("Put back")
    expect lines(tab)[0] == "arjun put back B" and not tab.is_visible("Undo")
  })
}

// Every ruling's entry, and the history.
fn all_entered(by: TestClient) -> (List<SavedEntry>, history.HistoryPage) {
  listed = by.send(Server.rulings.list(none)).rulings
  (listed.map(it => by.send(Server.entries.saved(it.id))), by.send(Server.history.latest(none)))
}

test "an undo is refused if the ruling has changed since, even if it has changed back"
    with scenarios {
  play(() => {
    (arjun, divya) = (assistant(), assistant("divya"))
    a = entered(arjun, "A", :circular, "2018-01-01")
    correct_by(arjun, a, it => { it.holding = "Two" })
    undoing = undo_call(arjun, a)
    match each(0..4) {
      0 => strike_out_by(divya, a)
      1 => {
        strike_out_by(divya, a)
        put_back_by(divya, a)
      }
      2 => {
        correct_by(divya, a, it => { it.holding = "Three" })
        correct_by(divya, a, it => { it.holding = "Two" })
      }
      else => {
        undo_by(divya, a)
        correct_by(divya, a, it => { it.holding = "Two" })
      }
    }

    before = all_entered(arjun)
    expect arjun.send(undoing) fails e and e.message.contains("has changed since")
    expect all_entered(arjun) == before
  })
}

test "an undo is refused while the old entry doesn't fit the other rulings" with scenarios {
  play(() => {
    arjun = assistant()
    a = entered(arjun, "A", :circular, "2018-01-01")
    b = entered(arjun, "B", :tribunal, "2020-01-01", stays: [a])
    correct_by(arjun, b, it => { it = entry("Z", :tribunal, "2017-01-01") })
    (clashing, why) = each(
      (entry("b.", :circular, "2018-01-01"), "“b.” is already in the library."),
      (
        entry("A", :circular, "2020-01-01"),
        "“A” starts on 1 Jan 2020. A ruling can only stay one that starts earlier.",
      ),
      (
        entry("A", :circular, "2018-01-01", sets_aside: [b]),
        "“A” names this ruling under “Sets aside” and starts on 1 Jan 2018, so this one has to start before then. That's so even though “A” is too low in rank to count.",
      ),
    )
    correct_by(arjun, a, it => { it = clashing })
    before = all_entered(arjun)
    expect undo_by(arjun, b) fails e
      and e.message == "This can't be undone as the library now stands. {why}"
    expect all_entered(arjun) == before

    undo_by(arjun, a)
    undo_by(arjun, b)
    expect arjun.send(Server.rulings.list(none)).rulings.map(it => it.status) == [:stayed, :stands]
  })
}

// ## What it does to the notes

test "undoing a slip in a rank is previewed, and the note is then as it was"
    with scenarios, test_tabs {
  play(() => {
    office = Office()
    a = entered(office.arjun, "A", :circular, "2018-01-01")
    note = published(office.meera, "Sweets", [a])
    h = entered(office.arjun, "H", :high_court, "2020-01-01", sets_aside: [a])
    office.meera.send(office.accepting(note))
    correct_by(office.arjun, h, it => { it.rank = :advance })
    expect office.verdicts(note, ["2019-12-31", "2020-01-01"]) == [:current, :awaiting_review]

    tab = office.arjun.open_tab("/rulings/{h}")
    tab.click("Undo")
    expect tab.texts(css(".put-back p, .impact li")) == [
      "Rank: Advance ruling → High Court.",
      "A Set aside: 1 Jan 2020 onwards",
      "Sweets Loses its support: 1 Jan 2020 onwards",
    ]

    tab.click("Undo the correction")
    expect office.verdicts(note, ["2019-12-31", "2020-01-01"]) == [:current, :unsafe]
  })
}

test "support that a slip took away waits for a review once it's undone, whoever undoes it"
    with scenarios {
  play(() => {
    office = Office()
    (meera, arjun) = (office.meera, office.arjun)
    a = entered(arjun, "A", :circular, "2018-01-01")
    note = published(meera, "Sweets", [a])
    correct_by(arjun, a, it => { it.last_day = day("2019-12-31") })
    undo_by(if each(true, false) { meera } else { arjun }, a)
    expect verdict_on(arjun, note, "2019-12-31") is :current
    expect verdict_on(arjun, note, "2020-01-01") is :awaiting_review
    meera.send(office.accepting(note))
    expect verdict_on(arjun, note, "2020-01-01") is :current
  })
}

test "an undo that brings a ruling back into a note's timeline is listed, though no day changes"
    with scenarios {
  play(() => {
    (meera, arjun) = (consultant(), assistant())
    a = entered(arjun, "A", :circular, "2018-01-01")
    _ = entered(arjun, "T", :tribunal, "2020-01-01", sets_aside: [a])
    h = entered(arjun, "H", :high_court, "2021-01-01", sets_aside: [a])
    note = published(meera, "Sweets", [a])
    _ = published(meera, "Flour", [entered(arjun, "Unrelated", :circular, "2018-01-01")])
    correct_by(arjun, h, it => { it.sets_aside = [] })
    undo_by(arjun, h)
    listed = meera.send(Server.reviews.list())
    expect listed.map(it => it.changes.id) == [note]
    expect listed[0].causes.map(it => it.deed) == [:corrected, :undid]
  })
}

// ## Between people

test "a confirmation that's out of date is refused, whether or not the page has heard"
    with scenarios, test_tabs {
  play(() => {
    office = Office()
    a = circular_holding(office, "One")
    correct_by(office.arjun, a, it => { it.holding = "Two" })
    tab = office.arjun.open_tab("/rulings/{a}")
    tab.click("Undo")
    if each(true, false) {
      tab.set_network(:late_request(5s))
      tab.click("Undo the correction")
      correct_by(office.meera, a, it => { it.holding = "Three" })
      wait(20s)
    } else {
      correct_by(office.meera, a, it => { it.holding = "Three" })
      wait(20s)
      tab.click("Undo the correction")
    }

    expect tab.has_text(css("dialog"), "This ruling has changed since you pressed “Undo”")
    tab.set_network(:ok)
    tab.click("Undo the correction")
    expect saved_entry(office, a).holding == "Three"

    tab.click("Cancel")
    tab.click("Undo")
    expect tab.texts(css(".put-back p")) == ["What it holds: “Three” → “Two”"]
    undo_by(office.meera, a)
    wait(20s)
    tab.click("Undo the correction")
    expect tab.has_text(css("dialog"), "nothing was undone")
      and saved_entry(office, a).holding == "Two"
  })
}

test "a client has no Undo, and neither a client nor a visitor can send one"
    with scenarios, test_tabs {
  play(() => {
    office = Office()
    a = circular_holding(office, "One")
    correct_by(office.arjun, a, it => { it.holding = "Two" })
    tab = office.ravi.open_tab("/rulings/{a}")
    expect tab.is_visible("Two") and not tab.is_visible("Undo")

    undoing = undo_call(office.arjun, a)
    expect office.ravi.send(Server.entries.to_undo(a)) fails e and e.kind is :forbidden
    expect office.ravi.send(undoing) fails e and e.kind is :forbidden
    expect anonymous().send(undoing) fails e and e.kind is :signed_out
    expect saved_entry(office, a).holding == "Two"
    office.meera.send(undoing)
    expect saved_entry(office, a).holding == "One"
  })
}

// Each input is run in another order.
test "of two assistants who undo a correction at once, one succeeds" (_order: u32) with scenarios {
  play(() => {
    office = [assistant(), assistant("divya")]
    a = office[0].send(Server.entries.enter(Entry {
      ..entry("A", :circular, "2018-01-01"),
      holding: "One",
    }))

    correct_by(office[0], a, it => { it.holding = "Two" })
    correct_by(consultant(), a, it => { it.holding = "Three" })
    undoing = undo_call(office[0], a)
    simulate(only: [], () => {
      replies = tasks.map_index(office.size, i => office[i].post_call(undoing))
      expect replies.count(reply => reply.status() == 200) == 1
      expect replies.count(reply => reply.contains("has changed since")) == 1
    })

    expect office[0].send(Server.entries.saved(a)).entry.holding == "Two"
  })
}
