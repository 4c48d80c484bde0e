// Whether an entry fits the library, and what's said if it doesn't.
import test_tabs { css }
import server/scenarios { TestClient }
import ../share/links { Link }
import ../share/ranks { Rank }
import ./entries
import ./helpers/accounts { assistant }
import ./helpers/forms { fill_in, pick }
import ./helpers/office { Office }
import ./helpers/samples { day, entry, naming }
import ./helpers/work { correct_by, entered, strike_out_by, undo_by }
import ./history
import ./law { Ruling }
import ./main { play }
import ./shapes { Entry }

// ## No ruling is there twice

test "an assistant enters a ruling, and is stopped from entering it again"
    with scenarios, test_tabs {
  play(() => {
    tab = assistant().open_tab("/rulings")
    for citation in ["Circular No. 1", "circular no 1"] {
      tab.visit("/rulings")
      tab.click("Enter a ruling")
      fill_in(tab, citation, :circular, "2018-01-26")
      tab.click("Enter ruling")
    }

    expect tab.is_visible("“Circular No. 1” is already in the library.")
    tab.visit("/rulings")
    expect tab.count(css("tbody tr")) == 1
    expect tab.is_visible("Board circular") and tab.is_visible("26 Jan 2018")
  })
}

test "a citation that's pasted with another kind of space is still a copy" with scenarios {
  play(() => {
    arjun = assistant()
    _ = entered(arjun, "Circular 1/2018", :circular, "2018-01-01")
    other = entered(arjun, "Circular 2/2018", :circular, "2018-01-01")
    for pasted in ["Circular\u{a0}1/2018", "Circular\t1/2018", "Circular \u{200b}1/2018"] {
      expect entered(arjun, pasted, :circular, "2018-01-01") fails e
        and e.message == "“Circular 1/2018” is already in the library."
      expect correct_by(arjun, other, it => { it.citation = pasted }) fails e
        and e.message == "“Circular 1/2018” is already in the library."
    }
  })
}

test "a citation that's pasted with another dash, quotation mark or digit is still a copy"
    with scenarios {
  play(() => {
    arjun = assistant()
    _ = entered(arjun, "Raju's case, 1/2018-GST", :circular, "2018-01-01")
    pasted = each(
      "Raju's case, 1/2018–GST",
      "Raju's case, 1/2018\u{2011}GST",
      "Raju’s case, 1/2018-GST",
      "Raju's case, १/2018-GST",
      "Raju's case， 1/2018-ＧＳＴ",
      "Raju's case, 1/2018-GST\u{2}",
    )
    expect entered(arjun, pasted, :circular, "2018-01-01") fails e
      and e.message == "“Raju's case, 1/2018-GST” is already in the library."
  })
}

// ## A ruling only names earlier ones

test "a ruling can only set aside one that's there, and that starts earlier" with scenarios {
  play(() => {
    arjun = assistant()
    first = entered(arjun, "A", :circular, "2018-01-01")
    expect entered(arjun, "B", :high_court, each("2017-12-31", "2018-01-01"), sets_aside: [
      first,
    ]) fails e
      and e.message
        == "“A” starts on 1 Jan 2018. A ruling can only set aside one that starts earlier."
    expect entered(arjun, "B", :high_court, "2019-01-01", sets_aside: ["nothing"]) fails e
      and e.message == "One of those rulings isn't in the library."
    _ = entered(arjun, "B", :high_court, "2018-01-02", sets_aside: [first])
  })
}

test "a ruling only replaces or stays earlier ones, in an entry or a correction" with scenarios {
  play(() => {
    (arjun, link) = (assistant(), each(Link.replaces, :stays))
    a = entered(arjun, "A", :circular, "2018-01-01")
    too_soon = Entry(naming("B", :high_court, "2018-01-01", link, a))
    expect arjun.send(Server.entries.enter(too_soon)) fails e
      and e.field == link.name
      and e.message
        == "“A” starts on 1 Jan 2018. A ruling can only {link.verb} one that starts earlier."
    expect arjun.send(
      Server.entries.enter(Entry(naming("B", :high_court, "2019-01-01", link, "nothing")))
    ) fails e and e.field == link.name

    b = arjun.send(Server.entries.enter(Entry { ..too_soon, starts: day("2018-01-02") }))
    expect correct_by(arjun, b, it => { it.starts = day("2018-01-01") }) fails e
      and e.field == link.name
    expect correct_by(arjun, b, it => {
      it = Entry(naming("B", :high_court, "2019-01-01", link, b))
    }) fails e and e.message == "A ruling can't {link.verb} itself."

    expect correct_by(arjun, a, it => { it.starts = day("2018-01-02") }) fails e
      and e.message
        == "“B” names this ruling under “{link.label}” and starts on 2 Jan 2018, so this one has to start before then."
    expect correct_by(arjun, b, it => { it.sets_aside = [a] }) fails e
      and e.field == link.name
      and e.message == "“A” is in two lists. Keep it in just one."

    // Naming one twice in the same list is harmless.
    correct_by(arjun, b, it => {
      (it.replaces, it.stays) = (it.replaces + it.replaces, it.stays + it.stays)
    })

    saved = arjun.send(Server.entries.saved(b)).entry
    expect saved.replaces + saved.stays == [a]
  })
}

test "a correction can't put rulings out of order, or make one a copy" with scenarios {
  play(() => {
    arjun = assistant()
    a = entered(arjun, "A", :circular, "2018-01-01")
    b = entered(arjun, "B", :tribunal, "2020-01-01", sets_aside: [a])
    expect correct_by(arjun, a, it => { it.starts = day("2020-01-01") }) fails e
      and e.message
        == "“B” names this ruling under “Sets aside” and starts on 1 Jan 2020, so this one has to start before then."
    expect correct_by(arjun, b, it => { it.starts = day("2018-01-01") }) fails e
      and e.field == "sets_aside"
    expect correct_by(arjun, b, it => { it.sets_aside.push(b) }) fails e
      and e.message.contains("itself")
    expect correct_by(arjun, b, it => { it.citation = "a." }) fails e and e.field == "citation"
    correct_by(arjun, a, it => { it.citation = "a." })
  })
}

test "a start that's moved past a ruling with no effect is refused, in words that are true"
    with scenarios, test_tabs {
  play(() => {
    arjun = assistant()
    a = entered(arjun, "A", :circular, "2018-01-01")
    message = if each(true, false) {
      strike_out_by(arjun, entered(arjun, "H", :high_court, "2020-01-01", sets_aside: [a]))
      "“H” names this ruling under “Sets aside” and starts on 1 Jan 2020, so this one has to start before then. That's so even though “H” is struck out."
    } else {
      _ = entered(arjun, "H", :advance, "2020-01-01", stays: [a])
      "“H” names this ruling under “Stays” and starts on 1 Jan 2020, so this one has to start before then. That's so even though “H” is too low in rank to count."
    }

    before = arjun.send(Server.entries.saved(a))
    tab = arjun.open_tab("/rulings/{a}/correct")
    tab.type("Starting date", "2021-01-01")
    tab.click("Save correction")
    expect tab.texts(css("label:has(+ .field-error), .field-error")) == ["Starting date", message]
    expect arjun.send(Server.entries.saved(a)) == before
  })
}

fn go_back(by: TestClient, id: Str, was: Entry, is_undo: Bool) {
  if is_undo {
    undo_by(by, id)
  } else {
    correct_by(by, id, it => { it = was })
  }
}

// A has some other rank until the change that's refused, which would make it a tribunal's.
test "the refusal gives the list and the date, and each reason why the other ruling doesn't count"
    with scenarios {
  play(() => {
    arjun = assistant()
    (link, list) = each((Link.sets_aside, "Sets aside"), (:replaces, "Replaces"), (:stays, "Stays"))
    (rank, is_too_low) =
      each((Rank.high_court, false), (Rank.tribunal, false), (Rank.circular, true))
    (is_struck_out, is_undo) = (each(false, true), each(false, true))
    late = entry("A", :tribunal, each("2020-01-01", "2021-01-01"))
    a = arjun.send(Server.entries.enter(late))
    early = entry("A", if is_too_low { :advance } else { :supreme_court }, "2018-01-01")
    correct_by(arjun, a, it => { it = early })
    Ruling { sets_aside, replaces, stays, .. } = naming("H", rank, "2020-01-01", link, a)
    h = entered(
      arjun,
      "H",
      rank,
      "2020-01-01",
      sets_aside: sets_aside,
      replaces: replaces,
      stays: stays,
    )
    if is_struck_out { strike_out_by(arjun, h) }

    expect go_back(arjun, a, late, is_undo) fails e
      and e.message.contains("“H” names this ruling under “{list}” and starts on 1 Jan 2020,")
      and e.message.contains("struck out") == is_struck_out
      and e.message.contains("too low") == is_too_low
    expect arjun.send(Server.entries.saved(a)).entry == early
  })
}

// ## On the form

test "a bad entry is refused at its field, and changes nothing" with scenarios, test_tabs {
  play(() => {
    office = Office()
    a = entered(office.arjun, "Circular A", :circular, "2020-01-01")
    _ = entered(office.arjun, "Circular B", :circular, "2021-01-01", replaces: [a])
    tab = office.new_entry("New", :high_court, "2022-01-01")
    (field, message) = match each(0..5) {
      0 => {
        tab.type("Last day", "2021-12-31")
        ("Last day", "The last day can't be before the starting date.")
      }
      1 => {
        tab.type("Last day", "2101-01-01")
        ("Last day", "Enter a date in 2100 at the latest.")
      }
      2 => {
        pick(tab, "Sets aside", "Circular A")
        pick(tab, "Stays", "Circular A")
        ("Stays", "“Circular A” is in two lists.")
      }
      3 => {
        tab.type("Starting date", "2020-01-01")
        pick(tab, "Stays", "Circular A")
        ("Stays", "A ruling can only stay one that starts earlier.")
      }
      else => {
        tab.visit("/rulings/{a}/correct")
        tab.type("Starting date", "2021-01-01")
        (
          "Starting date",
          "“Circular B” names this ruling under “Replaces” and starts on 1 Jan 2021",
        )
      }
    }

    tab.click(css("form button.primary"))
    expect tab.has_text(css(".field-error"), message)
    expect tab.texts(css("label:has(+ .field-error), .picker:has(+ .field-error) label")) == [field]
    expect office.statuses("2020-01-01") == [:stands, :not_started]
    expect office.arjun.send(Server.history.latest(none)).happenings.size == 2
  })
}

test "an entry with several faults is warned of them together, and refused for one at a time"
    with scenarios, test_tabs {
  play(() => {
    arjun = assistant()
    _ = entered(arjun, "A", :circular, "2018-01-01")
    tab = arjun.open_tab("/rulings/new")
    fill_in(tab, "a.", :high_court, "2018-01-01")
    tab.type("Last day", "2017-12-31")
    pick(tab, "Replaces", "A")
    pick(tab, "Stays", "A")
    expect tab.texts(css(".impact .alert")) == [
      "“A” doesn't start before this ruling, so it can't be replaced by it.",
      "“A” doesn't start before this ruling, so it can't be stayed by it.",
      "“A” is in two lists, so this can't be saved.",
      "The last day is before the starting date, so this can't be saved.",
    ]

    refused = css("label:has(+ .field-error), .picker:has(+ .field-error) label")
    tab.click("Enter ruling")
    expect tab.texts(refused) == ["Citation"]
    tab.type("Citation", "H")
    tab.click("Enter ruling")
    expect tab.texts(refused) == ["Last day"]
    tab.type("Last day", "")
    tab.click("Enter ruling")
    expect tab.texts(refused) == ["Replaces"]
    tab.type("Starting date", "2019-01-01")
    tab.click("Enter ruling")
    expect tab.texts(refused) == ["Stays"]
    tab.click(css(`.picker:has(#stays) [aria-label="Remove: A"]`))
    tab.click("Enter ruling")
    expect tab.texts(css("h1, #names h3, #names li a")) == ["H", "Replaces", "A"]
  })
}
