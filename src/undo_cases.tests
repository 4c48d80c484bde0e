// The consultant's own cases of undoing a correction. entries.tests has the race between two
// assistants.
import test_tabs { BrowserTab, css }
import server/scenarios { anonymous, wait }
import ./entries { Entry }
import ./helpers/accounts { assistant }
import ./helpers/office { Office }
import ./helpers/samples { day, entry }
import ./helpers/work { correct_by, entered, published, strike_out_by, undo_by, undo_call }
import ./history
import ./main { play }

fn circular_holding(office: Office, holding: Str) -> Text {
  office.arjun.send(Server.entries.enter(Entry { ..entry("A", :circular, "2018-01-01"), holding }))
}

fn saved(office: Office, id: Str) -> Entry { office.arjun.send(Server.entries.saved(id)).entry }

// Each line of the history, followed by any button that's beside it.
fn lines(tab: BrowserTab) -> List<Text> { tab.texts(css(".history p, .history button")) }

test "an undo asks first, and then clients read the old holding" with scenarios, test_tabs {
  play(() => {
    office = Office()
    a = circular_holding(office, "Sweets are taxed at 5%")
    note = published(office.meera, "Sweets", [a])
    correct_by(office.arjun, a, it => { it.holding = "Sweets are taxed at 50%" })
    tab = office.arjun.open_tab("/rulings/{a}")
    tab.click("Undo")
    put_back = "What it holds: “Sweets are taxed at 50%” → “Sweets are taxed at 5%”"
    expect tab.texts(css(".put-back p")) == [put_back]
    tab.click("Cancel")
    expect saved(office, a).holding == "Sweets are taxed at 50%"
    expect lines(tab) == ["arjun corrected A", "Undo", "arjun entered A"]
    expect office.verdicts(note, ["2027-03-01"]) == [:current]

    tab.click("Undo")
    tab.click("Undo the correction")
    expect tab.count(css("dialog")) == 0
    expect office.ravi.open_tab("/rulings/{a}").texts(css(".prose")) == ["Sweets are taxed at 5%"]
    expect office.verdicts(note, ["2027-03-01"]) == [:current]
    list = office.meera.open_tab("/review")
    expect lines(list) == ["arjun corrected A", "arjun undid a correction to A"]
    expect list.texts(css(".detail")).last() == put_back
  })
}

test "undoing a slip in a rank is previewed, and the note is then as it was"
    with scenarios, test_tabs {
  play(() => {
    office = Office()
    a = entered(office.arjun, "A", :circular, "2018-01-01")
    note = published(office.meera, "Sweets", [a])
    h = entered(office.arjun, "H", :high_court, "2020-01-01", sets_aside: [a])
    office.meera.send(office.accepting(note))
    correct_by(office.arjun, h, it => { it.rank = :advance })
    expect office.verdicts(note, ["2019-12-31", "2020-01-01"]) == [:current, :awaiting_review]

    tab = office.arjun.open_tab("/rulings/{h}")
    tab.click("Undo")
    expect tab.texts(css(".put-back p, .impact li")) == [
      "Rank: Advance ruling → High Court.",
      "A Set aside: 1 Jan 2020 onwards",
      "Sweets Loses its support: 1 Jan 2020 onwards",
    ]

    tab.click("Undo the correction")
    expect office.verdicts(note, ["2019-12-31", "2020-01-01"]) == [:current, :unsafe]
  })
}

test "a second assistant's undo puts back every field, and leaves a later entry alone"
    with scenarios, test_tabs {
  play(() => {
    office = Office()
    [a, b, c] =
      ["A", "B", "C"].map(it => entered(office.arjun, it, :circular, "2018-01-01")) else never
    t = entered(office.arjun, "T", :tribunal, "2020-01-01", sets_aside: [a], replaces: [b], stays: [
      c,
    ])
    first = saved(office, t)
    correct_by(office.arjun, t, it => {
      it = Entry { ..entry("U", :high_court, "2021-06-01"), last_day: day("2021-12-31") }
    })

    d = entered(office.arjun, "D", :circular, "2018-01-01")
    tab = assistant("divya").open_tab("/rulings/{t}")
    tab.click("Undo")
    put_back = [
      "Citation: “U” → “T”",
      "Rank: High Court → Appellate Tribunal.",
      "Starting date: 1 Jun 2021 → 1 Jan 2020.",
      "Last day: 31 Dec 2021 → none.",
      "Sets aside: none → “A”.",
      "Replaces: none → “B”.",
      "Stays: none → “C”.",
      "What it holds: “What U holds.” → “What T holds.”",
    ].join(" ")
    expect tab.texts(css(".put-back p")) == [put_back]

    tab.click("Undo the correction")
    expect saved(office, t) == first and saved(office, d) == entry("D", :circular, "2018-01-01")
    expect lines(tab) == ["divya undid a correction to T", "arjun corrected U", "arjun entered T"]
    expect tab.texts(css(".detail"))[0] == put_back
    expect office.statuses("2020-01-01") == [:set_aside, :replaced, :stayed, :stands, :stands]
  })
}

test "only a correction that's a ruling's latest change has Undo" with scenarios, test_tabs {
  play(() => {
    office = Office()
    a = entered(office.arjun, "A", :circular, "2020-01-01", last_day: "2020-06-30")
    tab = office.arjun.open_tab("/rulings/{a}")
    expect lines(tab) == ["arjun entered A"]
    for last in ["2020-09-30", "2020-12-31"] {
      correct_by(office.arjun, a, it => { it.last_day = day(last) })
    }

    tab.reload()
    expect lines(tab) == ["arjun corrected A", "Undo", "arjun corrected A", "arjun entered A"]
    tab.click("Undo")
    tab.click("Undo the correction")
    expect saved(office, a).last_day == day("2020-09-30") and not tab.is_visible("Undo")

    b = entered(office.arjun, "B", :circular, "2020-01-01")
    correct_by(office.arjun, b, it => { it.rank = :tribunal })
    strike_out_by(office.arjun, b)
    tab.visit("/rulings/{b}")
    expect lines(tab) == ["arjun struck out B", "arjun corrected B", "arjun entered B"]
    tab.click("Put back")
    expect lines(tab)[0] == "arjun put back B" and not tab.is_visible("Undo")
  })
}

test "a confirmation that's out of date is refused, whether or not the page has heard"
    with scenarios, test_tabs {
  play(() => {
    office = Office()
    a = circular_holding(office, "One")
    correct_by(office.arjun, a, it => { it.holding = "Two" })
    tab = office.arjun.open_tab("/rulings/{a}")
    tab.click("Undo")
    if each(true, false) {
      tab.set_network(:late_request(5s))
      tab.click("Undo the correction")
      correct_by(office.meera, a, it => { it.holding = "Three" })
      wait(20s)
    } else {
      correct_by(office.meera, a, it => { it.holding = "Three" })
      wait(20s)
      tab.click("Undo the correction")
    }

    expect tab.has_text(css("dialog"), "This ruling has changed since you pressed “Undo”")
    tab.set_network(:ok)
    tab.click("Undo the correction")
    expect saved(office, a).holding == "Three"

    tab.click("Cancel")
    tab.click("Undo")
    expect tab.texts(css(".put-back p")) == ["What it holds: “Three” → “Two”"]
    undo_by(office.meera, a)
    wait(20s)
    tab.click("Undo the correction")
    expect tab.has_text(css("dialog"), "nothing was undone") and saved(office, a).holding == "Two"
  })
}

test "a client has no Undo, and neither a client nor a visitor can send one"
    with scenarios, test_tabs {
  play(() => {
    office = Office()
    a = circular_holding(office, "One")
    correct_by(office.arjun, a, it => { it.holding = "Two" })
    tab = office.ravi.open_tab("/rulings/{a}")
    expect tab.is_visible("Two") and not tab.is_visible("Undo")

    undoing = undo_call(office.arjun, a)
    expect office.ravi.send(Server.entries.to_undo(a)) fails e and e.kind is :forbidden
    expect office.ravi.send(undoing) fails e and e.kind is :forbidden
    expect anonymous().send(undoing) fails e and e.kind is :signed_out
    expect saved(office, a).holding == "Two"
    office.meera.send(undoing)
    expect saved(office, a).holding == "One"
  })
}

test "the history gives a correction's old words, and an undo's words before and after"
    with scenarios {
  play(() => {
    office = Office()
    a = circular_holding(office, "One")
    correct_by(office.arjun, a, it => {
      (it.citation, it.rank, it.holding) = ("B", :tribunal, "Two")
    })

    undo_by(office.arjun, a)
    [undo, correction, _] =
      office.arjun.send(Server.history.of_one(a)) else panic("not three lines")
    expect correction.detail.lines() == [
      "It was cited as “A”.",
      "Rank: Board circular → Appellate Tribunal.",
      "It used to read: One",
    ]
    expect undo.detail.lines() == [
      "Citation: “B” → “A”",
      "Rank: Appellate Tribunal → Board circular.",
      "What it holds: “Two” → “One”",
    ]
  })
}
