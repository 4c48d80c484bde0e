import tasks
import test_tabs { css }
import server/scenarios { anonymous, kill, start, wait }
import ./helpers/accounts { assistant, joined }
import ./helpers/forms { fill_in, pick }
import ./helpers/samples { day, entry }
import ./helpers/work { correct_by, entered, strike_out_by }
import ./main { play }
import ./rulings

test "a ruling is entered once, even if it's sent again after a crash" with scenarios {
  play(() => {
    same_call = assistant().with_header("idempotency-key", "k1")
    id = entered(same_call, "Circular 1", :circular, "2018-01-01")
    kill()
    start([])
    expect entered(same_call, "Circular 1", :circular, "2018-01-01") == id
  })
}

test "only the office enters rulings" with scenarios {
  play(() => {
    entering = Server.entries.enter(entry("Circular 1", :circular, "2018-01-01"))
    expect anonymous().send(entering) fails e and e.kind is :signed_out
    expect joined("ravi").send(entering) fails e
      and e.message == "Only the office can enter or change a ruling."
  })
}

test "an assistant enters, changes and clears links and a last day, and the history says how"
    with scenarios, test_tabs {
  play(() => {
    arjun = assistant()
    for citation in ["Circular 1", "Circular 2"] {
      _ = entered(arjun, citation, :circular, "2018-01-01")
    }

    tab = arjun.open_tab("/rulings/new")
    fill_in(tab, "Order", :high_court, "2020-01-01")
    tab.type("Last day", "2020-06-30")
    pick(tab, "Replaces", "Circular 1")
    pick(tab, "Stays", "Circular 2")
    tab.click("Enter ruling")
    listed = arjun.send(Server.rulings.list(day("2020-06-30"))).rulings
    expect listed.map(it => it.status) == [:replaced, :stayed, :stands]

    for last_day in ["2020-09-30", "", "2100-12-31"] {
      tab.click("Correct")
      tab.type("Last day", last_day)
      tab.click("Save correction")
    }

    correct_by(arjun, listed[2].id, it => { (it.replaces, it.stays) = (copy it.stays, []) })
    tab.reload()
    expect tab.texts(css(".detail")) == [
      "It now replaces “Circular 2”. It no longer replaces “Circular 1”. It no longer stays “Circular 2”.",
      "Last day: none → 31 Dec 2100.",
      "Last day: 30 Sep 2020 → none.",
      "Last day: 30 Jun 2020 → 30 Sep 2020.",
    ]
  })
}

// ## Mistakes

test "a ruling that's struck out stays so when it's corrected" with scenarios {
  play(() => {
    arjun = assistant()
    a = entered(arjun, "A", :circular, "2018-01-01")
    strike_out_by(arjun, a)
    correct_by(arjun, a, it => { it.rank = :tribunal })
    expect arjun.send(Server.entries.saved(a)).is_struck_out
    expect entered(arjun, "A", :circular, "2018-01-01") fails e
      and e.message.contains("can be put back")
  })
}

test "a ruling isn't changed from a screen that's out of date, or by a client" with scenarios {
  play(() => {
    (arjun, ravi) = (assistant(), joined("ravi"))
    a = entered(arjun, "A", :circular, "2018-01-01")
    seen = arjun.send(Server.entries.saved(a))
    correcting = Server.entries.correct(a, Edit.of(seen.entry, entry("Z", :circular, "2018-01-01")))
    striking = Server.entries.strike_out(a, Seen.of(seen), "A mistake.")
    expect ravi.send(correcting) fails e and e.kind is :forbidden
    expect ravi.send(striking) fails e and e.kind is :forbidden
    expect ravi.send(Server.entries.put_back(a, Seen.of(seen))) fails e and e.kind is :forbidden

    correct_by(assistant("divya"), a, it => { it.rank = :tribunal })
    expect arjun.send(correcting) fails e and e.code == "changed_elsewhere"
    expect arjun.send(striking) fails e and e.code == "changed_elsewhere"
  })
}

test "an assistant corrects a ruling, strikes it out and puts it back" with scenarios, test_tabs {
  play(() => {
    (arjun, ravi) = (assistant(), joined("ravi"))
    a = entered(arjun, "A", :circular, "2018-01-01")
    tab = arjun.open_tab("/rulings/{entered(arjun, "B", :advance, "2020-01-01")}")
    tab.click("Correct")
    tab.type("Rank", "tribunal")
    tab.type("Starting date", "2020-02-01")
    pick(tab, "Sets aside", "A")
    tab.click("Save correction")
    expect tab.texts(css(".detail")) == [
      "Rank: Advance ruling → Appellate Tribunal. Starting date: 1 Jan 2020 → 1 Feb 2020. It now sets aside “A”.",
    ]

    tab.click("Strike out")
    tab.type("Reason", "It's about customs.")
    tab.click("Strike it out")
    expect tab.texts(css(".verdict strong")) == ["Struck out"]
      and tab.is_visible("It's about customs.")
    expect ravi.send(Server.rulings.list(none)).rulings.map(it => it.status) == [:stands]
    expect ravi.send(Server.rulings.one(a, none)).challenged_by.is_empty()

    tab.click("Put back")
    expect ravi.send(Server.rulings.list(none)).rulings.map(it => it.status)
      == [:set_aside, :stands]
  })
}

// ## Between people

test "a form is only shown to those who could send it" with scenarios, test_tabs {
  play(() => {
    expect joined("ravi")
      .open_tab("/rulings/new")
      .is_visible("Only the office can enter or change a ruling.")
    expect assistant().open_tab("/drafts/new").is_visible("Only the consultant can work on notes.")
  })
}

// Each input is run in another order, so this tries many more than `simulate` does by itself.
test "of three assistants who enter the same ruling at once, one succeeds" (_order: u32)
    with scenarios {
  play(() => {
    office = ["arjun", "divya", "farah"].map(name => assistant(name))
    entering = Server.entries.enter(entry("Circular 1", :circular, "2018-01-01"))
    simulate(only: [], () => {
      replies = tasks.map_index(office.size, i => office[i].post_call(entering))
      expect replies.count(reply => reply.status() == 200) == 1
      expect replies.count(reply => reply.contains("is already in the library")) == 2
    })
  })
}

test "one assistant's correction doesn't silently undo another's" with scenarios, test_tabs {
  play(() => {
    (arjun, divya) = (assistant(), assistant("divya"))
    a = entered(arjun, "A", :circular, "2018-01-01")
    tab = arjun.open_tab("/rulings/{a}/correct")
    tab.type("What it holds", "Sweets are goods.")
    correct_by(divya, a, it => { it.rank = :tribunal })
    wait(2s)
    tab.click("Save correction")
    expect tab.address() == "/rulings/{a}/correct" and tab.value("Rank") == "tribunal"
    tab.click("Save correction")
    ruling = arjun.send(Server.entries.saved(a)).entry
    expect ruling.rank is :tribunal and ruling.holding == "Sweets are goods."
  })
}
