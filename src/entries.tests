import tasks
import test_tabs { css }
import server/scenarios { anonymous, kill, start, wait }
import ./helpers/accounts { assistant, joined }
import ./helpers/forms { fill_in, pick }
import ./helpers/samples { day, entry, naming }
import ./helpers/work { correct_by, entered, strike_out_by }
import ./main { play }
import ./rulings

test "a ruling is entered once, even if it's sent again after a crash" with scenarios {
  play(() => {
    same_call = assistant().with_header("idempotency-key", "k1")
    id = entered(same_call, "Circular 1", :circular, "2018-01-01")
    kill()
    start([])
    expect entered(same_call, "Circular 1", :circular, "2018-01-01") == id
  })
}

test "only the office enters rulings" with scenarios {
  play(() => {
    entering = Server.entries.enter(entry("Circular 1", :circular, "2018-01-01"))
    expect anonymous().send(entering) fails e and e.kind is :signed_out
    expect joined("ravi").send(entering) fails e
      and e.message == "Only the office can enter or change a ruling."
  })
}

test "an assistant enters a ruling, and is stopped from entering it again"
    with scenarios, test_tabs {
  play(() => {
    tab = assistant().open_tab("/rulings")
    for citation in ["Circular No. 1", "circular no 1"] {
      tab.visit("/rulings")
      tab.click("Enter a ruling")
      fill_in(tab, citation, :circular, "2018-01-26")
      tab.click("Enter ruling")
    }

    expect tab.is_visible("“Circular No. 1” is already in the library.")
    tab.visit("/rulings")
    expect tab.count(css("tbody tr")) == 1
    expect tab.is_visible("Board circular") and tab.is_visible("26 Jan 2018")
  })
}

test "a citation that's pasted with another kind of space is still a copy" with scenarios {
  play(() => {
    arjun = assistant()
    _ = entered(arjun, "Circular 1/2018", :circular, "2018-01-01")
    other = entered(arjun, "Circular 2/2018", :circular, "2018-01-01")
    for pasted in ["Circular\u{a0}1/2018", "Circular\t1/2018", "Circular \u{200b}1/2018"] {
      expect entered(arjun, pasted, :circular, "2018-01-01") fails e
        and e.message == "“Circular 1/2018” is already in the library."
      expect correct_by(arjun, other, it => { it.citation = pasted }) fails e
        and e.message == "“Circular 1/2018” is already in the library."
    }
  })
}

test "a citation that's pasted with another dash, quotation mark or digit is still a copy"
    with scenarios {
  play(() => {
    arjun = assistant()
    _ = entered(arjun, "Raju's case, 1/2018-GST", :circular, "2018-01-01")
    pasted = each(
      "Raju's case, 1/2018–GST",
      "Raju's case, 1/2018\u{2011}GST",
      "Raju’s case, 1/2018-GST",
      "Raju's case, १/2018-GST",
      "Raju's case， 1/2018-ＧＳＴ",
      "Raju's case, 1/2018-GST\u{2}",
    )
    expect entered(arjun, pasted, :circular, "2018-01-01") fails e
      and e.message == "“Raju's case, 1/2018-GST” is already in the library."
  })
}

test "a ruling can only set aside one that's there, and that starts earlier" with scenarios {
  play(() => {
    arjun = assistant()
    first = entered(arjun, "A", :circular, "2018-01-01")
    expect entered(arjun, "B", :high_court, each("2017-12-31", "2018-01-01"), sets_aside: [
      first,
    ]) fails e
      and e.message
        == "“A” starts on 1 Jan 2018. A ruling can only set aside one that starts earlier."
    expect entered(arjun, "B", :high_court, "2019-01-01", sets_aside: ["nothing"]) fails e
      and e.message == "One of those rulings isn't in the library."
    _ = entered(arjun, "B", :high_court, "2018-01-02", sets_aside: [first])
  })
}

test "an assistant picks the rulings that a new one sets aside" with scenarios, test_tabs {
  play(() => {
    arjun = assistant()
    for citation in ["Circular 1", "Circular 2"] {
      _ = entered(arjun, citation, :circular, "2018-01-01")
    }

    tab = arjun.open_tab("/rulings/new")
    fill_in(tab, "Sharma v. State", :high_court, "2020-01-01")
    pick(tab, "Sets aside", "Circular 2")
    tab.click("Enter ruling")
    expect arjun.send(Server.rulings.list(none)).rulings.map(it => it.status)
      == [:stands, :set_aside, :stands]
  })
}

test "an entry isn't saved while a ruling is typed under Sets aside, but not picked"
    with scenarios, test_tabs {
  play(() => {
    arjun = assistant()
    _ = entered(arjun, "Circular 1", :circular, "2018-01-01")
    tab = arjun.open_tab("/rulings/new")
    tab.type("Sets aside", "Circular 1")
    fill_in(tab, "Sharma v. State", :high_court, "2020-01-01")
    tab.click("Enter ruling")
    expect arjun.send(Server.rulings.list(none)).rulings.map(it => it.status) == [:stands]

    pick(tab, "Sets aside", "Circular 1")
    tab.click("Enter ruling")
    expect arjun.send(Server.rulings.list(none)).rulings.map(it => it.status)
      == [:set_aside, :stands]
  })
}

test "the new lists only name earlier rulings, in an entry or a correction" with scenarios {
  play(() => {
    (arjun, link) = (assistant(), each(Link.replaces, :stays))
    a = entered(arjun, "A", :circular, "2018-01-01")
    too_soon = Entry(naming("B", :high_court, "2018-01-01", link, a))
    expect arjun.send(Server.entries.enter(too_soon)) fails e
      and e.field == link.name
      and e.message
        == "“A” starts on 1 Jan 2018. A ruling can only {link.verb} one that starts earlier."
    expect arjun.send(
      Server.entries.enter(Entry(naming("B", :high_court, "2019-01-01", link, "nothing")))
    ) fails e and e.field == link.name

    b = arjun.send(Server.entries.enter(Entry { ..too_soon, starts: day("2018-01-02") }))
    expect correct_by(arjun, b, it => { it.starts = day("2018-01-01") }) fails e
      and e.field == link.name
    expect correct_by(arjun, b, it => {
      it = Entry(naming("B", :high_court, "2019-01-01", link, b))
    }) fails e and e.message == "A ruling can't {link.verb} itself."

    expect correct_by(arjun, a, it => { it.starts = day("2018-01-02") }) fails e
      and e.message
        == "“B” names this ruling under “{link.label}” and starts on 2 Jan 2018, so this one has to start before then."
    expect correct_by(arjun, b, it => { it.sets_aside = [a] }) fails e
      and e.field == link.name
      and e.message == "“A” is in two lists. Keep it in just one."

    // Naming one twice in the same list is harmless.
    correct_by(arjun, b, it => {
      (it.replaces, it.stays) = (it.replaces + it.replaces, it.stays + it.stays)
    })

    saved = arjun.send(Server.entries.saved(b)).entry
    expect saved.replaces + saved.stays == [a]
  })
}

test "an assistant enters each new field, then changes and clears it, and the history says how"
    with scenarios, test_tabs {
  play(() => {
    arjun = assistant()
    for citation in ["Circular 1", "Circular 2"] {
      _ = entered(arjun, citation, :circular, "2018-01-01")
    }

    tab = arjun.open_tab("/rulings/new")
    fill_in(tab, "Order", :high_court, "2020-01-01")
    tab.type("Last day", "2020-06-30")
    pick(tab, "Replaces", "Circular 1")
    pick(tab, "Stays", "Circular 2")
    tab.click("Enter ruling")
    listed = arjun.send(Server.rulings.list(day("2020-06-30"))).rulings
    expect listed.map(it => it.status) == [:replaced, :stayed, :stands]

    for last_day in ["2020-09-30", "", "2100-12-31"] {
      tab.click("Correct")
      tab.type("Last day", last_day)
      tab.click("Save correction")
    }

    correct_by(arjun, listed[2].id, it => { (it.replaces, it.stays) = (copy it.stays, []) })
    tab.reload()
    expect tab.texts(css(".detail")) == [
      "It now replaces “Circular 2”. It no longer replaces “Circular 1”. It no longer stays “Circular 2”.",
      "Last day: none → 31 Dec 2100.",
      "Last day: 30 Sep 2020 → none.",
      "Last day: 30 Jun 2020 → 30 Sep 2020.",
    ]
  })
}

// ## Mistakes

test "a correction can't put rulings out of order, or make one a copy" with scenarios {
  play(() => {
    arjun = assistant()
    a = entered(arjun, "A", :circular, "2018-01-01")
    b = entered(arjun, "B", :tribunal, "2020-01-01", sets_aside: [a])
    expect correct_by(arjun, a, it => { it.starts = day("2020-01-01") }) fails e
      and e.message
        == "“B” names this ruling under “Sets aside” and starts on 1 Jan 2020, so this one has to start before then."
    expect correct_by(arjun, b, it => { it.starts = day("2018-01-01") }) fails e
      and e.field == "sets_aside"
    expect correct_by(arjun, b, it => { it.sets_aside.push(b) }) fails e
      and e.message.contains("itself")
    expect correct_by(arjun, b, it => { it.citation = "a." }) fails e and e.field == "citation"
    correct_by(arjun, a, it => { it.citation = "a." })
  })
}

test "a ruling that's struck out stays so when it's corrected" with scenarios {
  play(() => {
    arjun = assistant()
    a = entered(arjun, "A", :circular, "2018-01-01")
    strike_out_by(arjun, a)
    correct_by(arjun, a, it => { it.rank = :tribunal })
    expect arjun.send(Server.entries.saved(a)).is_struck_out
    expect entered(arjun, "A", :circular, "2018-01-01") fails e
      and e.message.contains("can be put back")
  })
}

test "a ruling isn't changed from a screen that's out of date, or by a client" with scenarios {
  play(() => {
    (arjun, ravi) = (assistant(), joined("ravi"))
    a = entered(arjun, "A", :circular, "2018-01-01")
    seen = arjun.send(Server.entries.saved(a))
    correcting = Server.entries.correct(a, Edit.of(seen.entry, entry("Z", :circular, "2018-01-01")))
    striking = Server.entries.strike_out(a, Seen.of(seen), "A mistake.")
    expect ravi.send(correcting) fails e and e.kind is :forbidden
    expect ravi.send(striking) fails e and e.kind is :forbidden
    expect ravi.send(Server.entries.put_back(a, Seen.of(seen))) fails e and e.kind is :forbidden

    correct_by(assistant("divya"), a, it => { it.rank = :tribunal })
    expect arjun.send(correcting) fails e and e.code == "changed_elsewhere"
    expect arjun.send(striking) fails e and e.code == "changed_elsewhere"
  })
}

test "an assistant corrects a ruling, strikes it out and puts it back" with scenarios, test_tabs {
  play(() => {
    (arjun, ravi) = (assistant(), joined("ravi"))
    a = entered(arjun, "A", :circular, "2018-01-01")
    tab = arjun.open_tab("/rulings/{entered(arjun, "B", :advance, "2020-01-01")}")
    tab.click("Correct")
    tab.type("Rank", "tribunal")
    tab.type("Starting date", "2020-02-01")
    pick(tab, "Sets aside", "A")
    tab.click("Save correction")
    expect tab.texts(css(".detail")) == [
      "Rank: Advance ruling → Appellate Tribunal. Starting date: 1 Jan 2020 → 1 Feb 2020. It now sets aside “A”.",
    ]

    tab.click("Strike out")
    tab.type("Reason", "It's about customs.")
    tab.click("Strike it out")
    expect tab.texts(css(".verdict strong")) == ["Struck out"]
      and tab.is_visible("It's about customs.")
    expect ravi.send(Server.rulings.list(none)).rulings.map(it => it.status) == [:stands]
    expect ravi.send(Server.rulings.one(a, none)).challenged_by.is_empty()

    tab.click("Put back")
    expect ravi.send(Server.rulings.list(none)).rulings.map(it => it.status)
      == [:set_aside, :stands]
  })
}

// ## Between people

test "a form is only shown to those who could send it" with scenarios, test_tabs {
  play(() => {
    expect joined("ravi")
      .open_tab("/rulings/new")
      .is_visible("Only the office can enter or change a ruling.")
    expect assistant().open_tab("/drafts/new").is_visible("Only the consultant can work on notes.")
  })
}

// Each input is run in another order, so this tries many more than `simulate` does by itself.
test "of three assistants who enter the same ruling at once, one succeeds" (_order: u32)
    with scenarios {
  play(() => {
    office = ["arjun", "divya", "farah"].map(name => assistant(name))
    entering = Server.entries.enter(entry("Circular 1", :circular, "2018-01-01"))
    simulate(only: [], () => {
      replies = tasks.map_index(office.size, i => office[i].post_call(entering))
      expect replies.count(reply => reply.status() == 200) == 1
      expect replies.count(reply => reply.contains("is already in the library")) == 2
    })
  })
}

test "one assistant's correction doesn't silently undo another's" with scenarios, test_tabs {
  play(() => {
    (arjun, divya) = (assistant(), assistant("divya"))
    a = entered(arjun, "A", :circular, "2018-01-01")
    tab = arjun.open_tab("/rulings/{a}/correct")
    tab.type("What it holds", "Sweets are goods.")
    correct_by(divya, a, it => { it.rank = :tribunal })
    wait(2s)
    tab.click("Save correction")
    expect tab.address() == "/rulings/{a}/correct" and tab.value("Rank") == "tribunal"
    tab.click("Save correction")
    ruling = arjun.send(Server.entries.saved(a)).entry
    expect ruling.rank is :tribunal and ruling.holding == "Sweets are goods."
  })
}
