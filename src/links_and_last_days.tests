// What everyone is told when a ruling is replaced or stayed, or comes to an end.
import test_tabs { css }
import server/scenarios
import ./helpers/forms { pick }
import ./helpers/office { Office, today }
import ./helpers/samples { day }
import ./helpers/work { correct_by, entered, published, verdict_on }
import ./history
import ./main { play }
import ./rulings

test "of yearly circulars, only one whose successor is overturned comes back"
    with scenarios, test_tabs {
  play(() => {
    office = Office()
    a = entered(office.arjun, "A", :circular, "2019-04-01")
    on_a = published(office.meera, "On A", [a])
    b = entered(office.arjun, "B", :circular, "2020-04-01", replaces: [a])
    on_b = published(office.meera, "On B", [b])
    office.meera.send(office.accepting(on_a))
    c = entered(office.arjun, "C", :circular, "2021-04-01", replaces: [b])
    on_c = published(office.meera, "On C", [c])
    expect office.verdicts(on_a, ["2020-03-31"]) == [:current]
    for date in ["2021-04-01", today] {
      expect office.ravi.open_tab("/rulings?date={date}").texts(css("td .badge"))
        == ["Stands", "Replaced", "Replaced"]
      expect [on_a, on_b, on_c].map(note => verdict_on(office.ravi, note, date))
        == [:unsafe, :unsafe, :current]
    }

    expect office.to_review() == [on_b]
    expect office.ravi.open_tab("/notes/{on_a}").texts(css(".lane-name a")) == ["A", "B"]

    _ = entered(office.arjun, "H", :high_court, "2022-06-01", sets_aside: [c])
    expect office.statuses("2022-06-01") == [:replaced, :restored, :set_aside, :stands]
    expect office.verdicts(on_b, ["2022-05-31", "2022-06-01"]) == [:unsafe, :awaiting_review]
    expect office.to_review() == [on_b, on_c]

    _ = entered(office.arjun, "J", :high_court, "2023-01-01", sets_aside: [b])
    expect office.statuses("2023-01-01") == [:restored, :set_aside, :set_aside, :stands, :stands]
    expect office.verdicts(on_a, ["2022-12-31", "2023-01-01"]) == [:unsafe, :awaiting_review]
  })
}

test "a relief runs out, and the days that a correction adds to it wait" with scenarios, test_tabs {
  play(() => {
    office = Office()
    v = entered(office.arjun, "V", :advance, "2019-01-01")
    a = entered(office.arjun, "A", :circular, "2020-01-01", sets_aside: [v], last_day: "2020-06-30")
    note = published(office.meera, "Relief", [a])
    tab = office.ravi.open_tab("/notes/{note}?date=2020-06-30")
    expect tab.texts(css(".verdict strong")) == ["Current"]
    expect tab.has_text(css(".verdict p"), "It stops being current on 1 Jul 2020.")
    tab.type("As on", "2020-07-01")
    expect tab.texts(css(".verdict strong, .basis .badge")) == ["Unsafe", "Ended"]
    expect office.statuses("2020-07-01") == [:set_aside, :ended]

    correct_by(office.arjun, a, it => { it.last_day = day("2020-09-30") })
    expect office.arjun.send(Server.history.of_one(a))[0].detail
      == "Last day: 30 Jun 2020 → 30 Sep 2020."
    expect office.verdicts(note, ["2020-06-30", "2020-07-01", "2020-09-30", "2020-10-01"])
      == [:current, :awaiting_review, :awaiting_review, :unsafe]
  })
}

test "a note waits when a stay runs out, and again when the stay is lengthened"
    with scenarios, test_tabs {
  play(() => {
    office = Office()
    note = published(office.meera, "Sweets", [entered(office.arjun, "T", :tribunal, "2020-01-01")])
    form = office.new_entry("S", :high_court, "2021-03-01")
    form.type("Last day", "2021-08-31")
    pick(form, "Stays", "T")
    expect form.texts(css(".impact li small")) == [
      "Stayed: 1 Mar 2021 to 31 Aug 2021",
      "Loses its support: 1 Mar 2021 to 31 Aug 2021",
      "Supported, once the consultant has reviewed it: 1 Sep 2021 onwards",
    ]

    form.click("Enter ruling")
    expect office.verdicts(note, ["2021-02-28", "2021-03-01", "2021-08-31", "2021-09-01"])
      == [:current, :unsafe, :unsafe, :awaiting_review]
    tab = office.ravi.open_tab("/notes/{note}?date=2021-03-01")
    expect tab.texts(css(".basis .reason, .basis .badge"))
      == ["It hasn't stood since 1 Mar 2021. It's stayed by “S” (last day 31 Aug 2021).", "Stayed"]
    expect office.statuses("2021-09-01") == [:restored, :ended]

    office.meera.send(office.accepting(note))
    expect office.verdicts(note, ["2021-09-01"]) == [:current]
    s = office.ravi.send(Server.rulings.list(none)).rulings[1].id
    correct_by(office.arjun, s, it => { it.last_day = day("2021-11-30") })
    expect office.verdicts(note, ["2021-02-28", "2021-03-01", "2021-11-30", "2021-12-01"])
      == [:current, :unsafe, :unsafe, :awaiting_review]
  })
}

test "a stay of an overturning restores a note until its order is replaced" with scenarios {
  play(() => {
    office = Office()
    a = entered(office.arjun, "A", :circular, "2018-01-01")
    note = published(office.meera, "Sweets", [a])
    h = entered(office.arjun, "H", :high_court, "2020-01-01", sets_aside: [a])
    s = entered(office.arjun, "S", :supreme_court, "2022-01-01", stays: [h])
    expect office.statuses("2022-01-01") == [:restored, :stayed, :stands]
    expect office.verdicts(note, ["2021-12-31", "2022-01-01"]) == [:unsafe, :awaiting_review]

    _ = entered(office.arjun, "F", :supreme_court, "2024-01-01", replaces: [s])
    expect office.statuses("2024-01-01") == [:set_aside, :restored, :replaced, :stands]
    expect office.verdicts(note, ["2022-01-01", "2023-12-31", "2024-01-01"])
      == [:awaiting_review, :awaiting_review, :unsafe]
  })
}

test "a lower ruling that replaces or stays a higher one is saved, with no effect"
    with scenarios, test_tabs {
  play(() => {
    office = Office()
    both = ["Circular 1", "Circular 2"].map(citation => {
      published(office.meera, citation, [entered(office.arjun, citation, :circular, "2020-01-01")])
    })

    form = office.new_entry("Too low", :advance, "2021-01-01")
    pick(form, "Replaces", "Circular 1")
    pick(form, "Stays", "Circular 2")
    expect form.texts(css(".impact p")) == [
      "“Circular 1” ranks higher, so this will be recorded but won't replace it.",
      "“Circular 2” ranks higher, so this will be recorded but won't stay it.",
      "No other ruling, and no published note, is affected.",
    ]

    form.click("Enter ruling")
    expect office.statuses(today) == [:stands, :stands, :stands] and office.to_review().is_empty()
    expect both.map(note => verdict_on(office.ravi, note, today)) == [:current, :current]
  })
}

test "a ruling whose last day is its first stands on that day alone" with scenarios {
  play(() => {
    office = Office()
    _ = entered(office.arjun, "Leap", :circular, "2024-02-29", last_day: "2024-02-29")
    expect ["2024-02-28", "2024-02-29", "2024-03-01"].flat_map(date => office.statuses(date))
      == [:not_started, :stands, :ended]
  })
}
