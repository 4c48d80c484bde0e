import test_tabs { css }
import server/scenarios { TestClient, becomes_true }
import ./helpers/accounts { assistant, joined }
import ./helpers/forms { pick }
import ./helpers/office { Office }
import ./helpers/work { entered }
import ./main { play }

// A is set aside by B in 2020, and restored by C in 2022. D goes against C, but ranks below it.
// Returns their ids.
fn enter_a_dispute(by: TestClient) -> List<Text> {
  a = entered(by, "A", :circular, "2018-01-01")
  b = entered(by, "B", :tribunal, "2020-01-01", sets_aside: [a])
  c = entered(by, "C", :high_court, "2022-01-01", sets_aside: [b])
  [a, b, c, entered(by, "D", :advance, "2023-01-01", sets_aside: [c])]
}

test "the table shows how each ruling stands on the chosen date" with scenarios, test_tabs {
  play(() => {
    _ = enter_a_dispute(assistant())
    tab = joined("ravi").open_tab("/rulings")
    expect tab.value("As on") == "2027-03-01" and not tab.is_visible("Enter a ruling")
    expect tab.texts(css("td .badge")) == ["Stands", "Stands", "Set aside", "Restored"]

    tab.type("As on", "2021-12-31")
    expect tab.address() == "/rulings?date=2021-12-31"
    expect tab.texts(css("td .badge"))
      == ["Not yet in force", "Not yet in force", "Stands", "Set aside"]

    tab.click("Back to today")
    expect tab.value("As on") == "2027-03-01"
  })
}

test "a ruling's page says why it stands or doesn't" with scenarios, test_tabs {
  play(() => {
    ids = enter_a_dispute(assistant())
    tab = joined("ravi").open_tab("/rulings?date=2020-01-01")
    tab.click("A")
    reason = css(".verdict p")
    expect tab.texts(reason) == ["It hasn't stood since 1 Jan 2020. It's set aside by “B”."]
    tab.type("As on", "2019-12-31")
    expect tab.texts(reason) == ["It has stood since 1 Jan 2018."]
    tab.type("As on", "2017-12-31")
    expect tab.texts(reason) == ["It comes into force on 1 Jan 2018."]
    tab.click("Back to today")
    expect tab.texts(reason) == [
      "It has stood again since 1 Jan 2022. It was set aside by “B”, which has itself been overturned.",
    ]

    tab.visit("/rulings/{ids[2]}")
    expect tab.texts(css("#names li a")) == ["B"] and tab.texts(css("#challenged-by li a")) == ["D"]
    expect tab.has_text(css("#challenged-by"), "No effect")
    expect not tab.has_text(css("#names"), "No effect")
  })
}

test "a timeline draws each stretch, and the chosen date, in its place" with scenarios, test_tabs {
  play(() => {
    ids = enter_a_dispute(assistant())
    tab = joined("ravi").open_tab("/rulings/{ids[0]}?date=2021-01-01")
    expect tab.texts(css(".lane-name a")) == ["A", "B", "C"]
    expect tab.texts(css(".lane-name small"))
      == ["Board circular", "Appellate Tribunal, sets aside A", "High Court, sets aside B"]
    expect tab.texts(css(".stretch")) == [
      "Stands: 1 Jan 2018 to 31 Dec 2019",
      "Set aside: 1 Jan 2020 to 31 Dec 2021",
      "Stands: 1 Jan 2022 onwards",
      "Stands: 1 Jan 2020 to 31 Dec 2021",
      "Set aside: 1 Jan 2022 onwards",
      "Stands: 1 Jan 2022 onwards",
    ]

    // The axis has the 2,191 days of 2018 to 2023. B starts 730 days in, and stands for 731.
    expect tab.texts(css(".year")) == ["2018", "2019", "2020", "2021", "2022", "2023"]
    style =
      tab.attribute(css(".stretch", text: "Set aside: 1 Jan 2020 to 31 Dec 2021"), "style") else ""
    expect style.contains("left: 33.32%") and style.contains("width: 33.36%")
    expect (tab.attribute(css(".marker"), "style") else "").contains("left: 50.02%")

    tab.hover(css(".stretch", text: "Set aside: 1 Jan 2022 onwards"))
    expect becomes_true(
      1s,
      () => tab.texts(css("[role=tooltip]")) == ["Set aside: 1 Jan 2022 onwards"],
    )
  })
}

test "the keyboard can get at the dates of a stretch that's too short to show them"
    with scenarios, test_tabs {
  play(() => {
    arjun = assistant()
    a = entered(arjun, "A", :circular, "2018-01-01")
    _ = entered(arjun, "B", :tribunal, "2018-01-08", sets_aside: [a])
    tab = joined("ravi").open_tab("/rulings/{a}")
    tab.press_in(css(".lane-name a", text: "A"), "tab")
    expect becomes_true(
      1s,
      () => tab.texts(css("[role=tooltip]")) == ["Stands: 1 Jan 2018 to 7 Jan 2018"],
    )
  })
}

test "a timeline reaches the calendar's last day" with scenarios, test_tabs {
  play(() => {
    ids = enter_a_dispute(assistant())
    tab = joined("ravi").open_tab("/rulings/{ids[0]}?date=9999-12-31")
    expect tab.texts(css(".marker")) == ["31 Dec 9999"] and tab.count(css(".year")) == 8
  })
}

// A is stayed, stands again, ends, is replaced and is then set aside. Returns its id.
fn enter_every_fall(by: TestClient) -> Text {
  (u, v) = (entered(by, "U", :advance, "2016-01-01"), entered(by, "V", :advance, "2016-01-01"))
  w = entered(by, "W", :supreme_court, "2016-01-01")
  a = entered(
    by,
    "A",
    :circular,
    "2018-01-01",
    sets_aside: [u],
    replaces: [v],
    stays: [w],
    last_day: "2020-12-31",
  )
  _ = entered(by, "S", :high_court, "2019-01-01", stays: [a], last_day: "2019-01-07")
  _ = entered(by, "R", :circular, "2022-01-01", replaces: [a])
  _ = entered(by, "H", :high_court, "2023-01-01", sets_aside: [a])
  a
}

test "a ruling's page has its last day, and each kind of link in both directions"
    with scenarios, test_tabs {
  play(() => {
    a = enter_every_fall(assistant())
    tab = joined("ravi").open_tab("/rulings/{a}?date=2021-01-01")
    expect tab.texts(css("hgroup p")) == ["Board circular · 1 Jan 2018 · Last day 31 Dec 2020"]
    expect tab.texts(css(".verdict strong")) == ["Ended"]
    expect tab.texts(css("#names h3, #names li")) == [
      "Sets aside",
      "U Advance ruling · 1 Jan 2016 Set aside",
      "Replaces",
      "V Advance ruling · 1 Jan 2016 Replaced",
      "Stays",
      "W Supreme Court · 1 Jan 2016 No effect: a lower-ranked ruling can't stay a higher one. Stands",
    ]
    expect tab.texts(css("#challenged-by h3, #challenged-by li")) == [
      "Set aside by",
      "H High Court · 1 Jan 2023 Not yet in force",
      "Replaced by",
      "R Board circular · 1 Jan 2022 Not yet in force",
      "Stayed by",
      "S High Court · 1 Jan 2019 · Last day 7 Jan 2019 Ended",
    ]
  })
}

test "a timeline tells each kind of fall apart, by words and by pattern" with scenarios, test_tabs {
  play(() => {
    a = enter_every_fall(assistant())
    tab = joined("ravi").open_tab("/rulings/{a}")
    expect tab.texts(css(".lane-name small")) == [
      "Board circular",
      "High Court, stays A",
      "Board circular, replaces A",
      "High Court, sets aside A",
    ]
    falls: List<(Text, Text)> = [
      ("stayed", "Stayed: 1 Jan 2019 to 7 Jan 2019"),
      ("ended", "Ended: 1 Jan 2021 to 31 Dec 2021"),
      ("replaced", "Replaced: 1 Jan 2022 to 31 Dec 2022"),
      ("set_aside", "Set aside: 1 Jan 2023 onwards"),
    ]
    expect tab.texts(css(".key li")) == falls.map(it => it.1) + ["Ended: 8 Jan 2019 onwards"]
    for (pattern, words) in falls {
      expect tab.attribute(css(".stretch", text: words), "data-pattern") == pattern
    }
  })
}

test "a lane's key, and the lines under each name in a preview, go in order of their first dates"
    with scenarios, test_tabs {
  play(() => {
    office = Office()
    a = entered(office.arjun, "Circular A", :circular, "2018-01-01", last_day: "2026-03-31")
    _ = entered(office.arjun, "H", :high_court, "2019-03-01", stays: [a], last_day: "2019-04-15")
    _ = entered(office.arjun, "Circular B", :circular, "2025-04-01", replaces: [a])
    expect office.ravi.open_tab("/rulings/{a}").texts(css(".key")) == [
      "Stayed: 1 Mar 2019 to 15 Apr 2019 Replaced: 1 Apr 2025 onwards",
      "Ended: 16 Apr 2019 onwards",
    ]

    form = office.new_entry("S", :supreme_court, "2026-01-01")
    pick(form, "Stays", "Circular B")
    expect form.texts(css(".impact li")) == [
      "Circular A Restored: 1 Jan 2026 to 31 Mar 2026 Ended: 1 Apr 2026 onwards",
      "Circular B Stayed: 1 Jan 2026 onwards",
    ]
  })
}
