import test_tabs { css }
import server/scenarios
import ./helpers/accounts { assistant, consultant, joined }
import ./helpers/forms { pick }
import ./helpers/samples { spans }
import ./helpers/work { entered, published }
import ./main { play }
import ./notes

// B sets A aside from 2020, and a note rests on each. Returns B's id.
fn two_rulings_and_their_notes() -> Text {
  meera = consultant()
  a = entered(meera, "Circular 1", :circular, "2018-01-01")
  b = entered(meera, "Kesar", :tribunal, "2020-01-01", sets_aside: [a])
  _ = (published(meera, "Sweets", [a]), published(meera, "Savouries", [b]))
  b
}

test "an assistant sees what an entry will do while they type it" with scenarios, test_tabs {
  play(() => {
    _ = two_rulings_and_their_notes()
    tab = assistant().open_tab("/rulings/new")
    tab.type("Rank", "advance")
    tab.type("Starting date", "2022-01-01")
    pick(tab, "Sets aside", "Kesar")
    expect tab.texts(css(".impact p")) == [
      "“Kesar” ranks higher, so this will be recorded but won't set it aside.",
      "No other ruling, and no published note, is affected.",
    ]

    tab.type("Rank", "high_court")
    expect tab.texts(css(".impact li")) == [
      "Circular 1 Restored: 1 Jan 2022 onwards",
      "Kesar Set aside: 1 Jan 2022 onwards",
      "Sweets Supported, once the consultant has reviewed it: 1 Jan 2022 onwards",
      "Savouries Loses its support: 1 Jan 2022 onwards",
    ]

    tab.type("Starting date", "2020-01-01")
    expect tab.texts(css(".impact .alert"))
      == ["“Kesar” doesn't start before this ruling, so it can't be set aside by it."]
  })
}

test "and what a correction or a striking out will do" with scenarios, test_tabs {
  play(() => {
    b = two_rulings_and_their_notes()
    tab = assistant().open_tab("/rulings/{b}/correct")
    tab.type("Starting date", "2020-02-01")
    expect tab.texts(css(".impact li small")) == [
      "Restored: 1 Jan 2020 to 31 Jan 2020",
      "Supported, once the consultant has reviewed it: 1 Jan 2020 to 31 Jan 2020",
      "Loses its support: 1 Jan 2020 to 31 Jan 2020",
    ]

    tab.click("Cancel")
    tab.click("Strike out")
    expect tab.texts(css(".impact li")).last() == "Savouries Loses its support: 1 Jan 2020 onwards"
    expect joined("ravi").send(Server.impact.of_striking_out(b)) fails e and e.kind is :forbidden
  })
}

test "the preview covers what's replaced or stayed, and the last day" with scenarios, test_tabs {
  play(() => {
    _ = two_rulings_and_their_notes()
    tab = assistant().open_tab("/rulings/new")
    tab.type("Rank", "high_court")
    tab.type("Starting date", "2022-01-01")
    pick(tab, "Replaces", "Kesar")
    expect tab.texts(css(".impact li"))
      == ["Kesar Replaced: 1 Jan 2022 onwards", "Savouries Loses its support: 1 Jan 2022 onwards"]

    pick(tab, "Stays", "Kesar")
    expect tab.texts(css(".impact .alert")) == ["“Kesar” is in two lists, so this can't be saved."]
    tab.click(css(`.picker:has(#replaces) [aria-label="Remove: Kesar"]`))
    tab.type("Last day", "2022-06-30")
    expect tab.texts(css(".impact li")) == [
      "Circular 1 Restored: 1 Jan 2022 to 30 Jun 2022",
      "Kesar Stayed: 1 Jan 2022 to 30 Jun 2022",
      "Sweets Supported, once the consultant has reviewed it: 1 Jan 2022 to 30 Jun 2022",
      "Savouries Loses its support: 1 Jan 2022 to 30 Jun 2022 Supported, once the consultant has reviewed it: 1 Jul 2022 onwards",
    ]

    tab.type("Last day", "2021-12-31")
    expect tab.texts(css(".impact .alert"))
      == ["The last day is before the starting date, so this can't be saved."]
    tab.type("Last day", "2101-01-01")
    expect tab.texts(css("aside p"))
      == ["Give a last day in 2100 at the latest, or clear it, to see."]
    tab.type("Last day", "")
    expect tab.texts(css(".impact li"))[1] == "Kesar Stayed: 1 Jan 2022 onwards"
  })
}

test "the preview shows a ruling that would only fall in another way" with scenarios, test_tabs {
  play(() => {
    b = two_rulings_and_their_notes()
    tab = assistant().open_tab("/rulings/{b}/correct")
    tab.click("Remove: Circular 1")
    pick(tab, "Replaces", "Circular 1")
    expect tab.texts(css(".impact li")) == ["Circular 1 Replaced: 1 Jan 2020 onwards"]
  })
}

test "a note's return comes before its loss in the preview, if it starts first"
    with scenarios, test_tabs {
  play(() => {
    meera = consultant()
    a = entered(meera, "A", :circular, "2018-01-01")
    stay = entered(meera, "S", :high_court, "2019-01-01", stays: [a], last_day: "2019-12-31")
    _ = published(meera, "Sweets", [a])
    tab = meera.open_tab("/rulings/{stay}/correct")
    tab.type("Last day", "2021-12-31")
    tab.type("Starting date", "2021-01-01")
    expect tab.texts(css(".impact li small")) == [
      "Restored: 1 Jan 2019 to 31 Dec 2019",
      "Stayed: 1 Jan 2021 to 31 Dec 2021",
      "Supported, once the consultant has reviewed it: 1 Jan 2019 to 31 Dec 2019, and 1 Jan 2022 onwards",
      "Loses its support: 1 Jan 2021 to 31 Dec 2021",
    ]
  })
}

test "the preview of an earlier start has the days after a gap as waiting, and saves nothing"
    with scenarios, test_tabs {
  play(() => {
    (meera, arjun) = (consultant(), assistant())
    b = entered(arjun, "B", :circular, "2017-01-01")
    _ = entered(arjun, "Stay", :high_court, "2019-03-01", stays: [b], last_day: "2019-04-15")
    a = entered(arjun, "A", :circular, "2021-01-01")
    note = published(meera, "Sweets", [a, b])
    tab = arjun.open_tab("/rulings/{a}/correct")
    tab.type("Starting date", "2018-01-01")
    expect tab.texts(css(".impact li")) == [
      "Sweets Supported, once the consultant has reviewed it: 1 Jan 2018 to 28 Feb 2019, and 16 Apr 2019 onwards",
    ]
    expect spans(joined("ravi").send(Server.notes.one(note, none)).verdicts.current)
      == "2021-01-01.."
  })
}

test "striking out has no warning, and a ruling that's struck out is previewed as staying so"
    with scenarios, test_tabs {
  play(() => {
    (meera, arjun) = (consultant(), assistant())
    a = entered(arjun, "A", :circular, "2018-01-01")
    _ = published(meera, "Sweets", [a])
    v = entered(arjun, "V", :advance, "2020-01-01", sets_aside: [a])
    (preview, nothing) =
      (css(".impact p, .impact li"), "No other ruling, and no published note, is affected.")
    tab = arjun.open_tab("/rulings/{v}/correct")
    expect tab.texts(preview)
      == ["“A” ranks higher, so this will be recorded but won't set it aside.", nothing]

    tab.click("Cancel")
    tab.click("Strike out")
    expect tab.texts(preview) == [nothing]
    tab.type("Reason", "A mistake.")
    tab.click("Strike it out")
    tab.click("Correct")
    tab.type("Rank", "high_court")
    expect tab.texts(preview) == [nothing]
  })
}
