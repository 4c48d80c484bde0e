import test_tabs { css }
import server/scenarios { becomes_true, wait }
import ./helpers/accounts { assistant, consultant, joined }
import ./helpers/work { drafted, entered, published }
import ./main { play }

// Today, two notes are current, one is unsafe and one is awaiting review. Returns the last one's
// id.
fn publish_four_notes() -> Text {
  (meera, arjun) = (consultant(), assistant())
  a = entered(arjun, "A", :circular, "2018-01-01")
  x = entered(arjun, "X", :circular, "2019-01-01")
  sweets = published(meera, "Sweets", [a, x])
  b = entered(arjun, "B", :tribunal, "2020-01-01", sets_aside: [a])
  _ = (published(meera, "Savouries", [b]), published(meera, "Flour", [x]))
  c = entered(arjun, "C", :high_court, "2022-01-01", sets_aside: [b])
  _ = published(meera, "Rice", [c])
  sweets
}

test "the library shows each note's verdict on the chosen date, and counts them"
    with scenarios, test_tabs {
  play(() => {
    tab = joined("ravi").open_tab("/")
    expect tab.is_visible("The consultant hasn't published any notes yet.")
    _ = publish_four_notes()
    tab.reload()
    expect tab.texts(css(".note-card h2")) == ["Rice", "Flour", "Savouries", "Sweets"]
    expect tab.texts(css(".note-card .badge"))
      == ["Current", "Current", "Unsafe", "Awaiting review"]
    expect tab.texts(css(".tally strong")) == ["2", "1", "1", "0"]
    expect tab.count(css(".ends")) == 0

    tab.type("As on", "2019-06-01")
    expect tab.texts(css(".note-card .badge"))
      == ["Not yet in force", "Current", "Not yet in force", "Current"]
    expect tab.texts(css(".tally strong")) == ["2", "0", "0", "2"]
    expect tab.texts(css(".ends")) == ["Stops being current on 1 Jan 2020."]
    tab.click("Sweets")
    expect tab.value("As on") == "2019-06-01" and tab.texts(css(".verdict strong")) == ["Current"]
    expect tab.has_text(css(".verdict"), "It stops being current on 1 Jan 2020.")
    expect tab.is_visible("GST rates · Last reviewed on 1 Mar 2027")
  })
}

test "a client narrows the library by verdict, words and topic" with scenarios, test_tabs {
  play(() => {
    _ = publish_four_notes()
    (tab, titles) = (joined("ravi").open_tab("/"), css(".note-card h2"))
    tab.click(css(".tally", showing: "Current"))
    expect tab.texts(titles) == ["Rice", "Flour"]
    tab.type("Search", "FLOUR about")
    expect tab.texts(titles) == ["Flour"]
      and tab.texts(css(".tally strong")) == ["1", "0", "0", "0"]
    tab.type("Topic", "income_tax")
    expect tab.is_visible("No notes match.")
    tab.type("Topic", "rates")
    expect tab.texts(titles) == ["Flour"]
  })
}

test "a note's page shows which ruling has let it down, and when" with scenarios, test_tabs {
  play(() => {
    id = publish_four_notes()
    tab = joined("ravi").open_tab("/notes/{id}?date=2021-01-01")
    expect tab.texts(css(".verdict strong")) == ["Unsafe"]
    expect tab.texts(css(".basis .reason")) == [
      "It hasn't stood since 1 Jan 2020. It's set aside by “B”.",
      "It has stood since 1 Jan 2019.",
    ]
    expect tab.texts(css(".lane-name a")) == ["A", "X", "B", "C"]
    expect tab.texts(css(".stretch"))[..3] == [
      "Current: 1 Jan 2019 to 31 Dec 2019",
      "Unsafe: 1 Jan 2020 to 31 Dec 2021",
      "Awaiting review: 1 Jan 2022 onwards",
    ]

    tab.click(css(".basis a", text: "X"))
    expect tab.texts(css("#notes li")) == ["Sweets Unsafe", "Flour Current"]
  })
}

test "everything that has a tooltip can take the keyboard's focus" with scenarios, test_tabs {
  play(() => {
    (id, meera) = (publish_four_notes(), consultant())
    rests_on = meera.send(Server.notes.one(id, none)).note.text.rests_on
    draft = drafted(meera, "Mithai", rests_on)
    for path in ["/", "/notes/{id}", "/rulings/{rests_on[0]}", "/drafts/{draft}"] {
      tab = meera.open_tab(path)
      expect tab.count(css("[data-tip]")) > 0
      expect tab.count(css("[data-tip]"))
        == tab.count(css(`button[data-tip], [data-tip][tabindex="0"]`))
    }
  })
}

test "an open screen shows a note as unsafe as soon as its ruling is set aside"
    with scenarios, test_tabs {
  play(() => {
    meera = consultant()
    a = entered(meera, "A", :circular, "2018-01-01")
    _ = published(meera, "Sweets", [a])
    tab = joined("ravi").open_tab("/")
    _ = entered(assistant(), "B", :high_court, "2027-03-01", sets_aside: [a])
    expect becomes_true(5s, () => tab.texts(css(".note-card .badge")) == ["Unsafe"])
  })
}

test "a screen that's left open moves on to the new day at midnight in India"
    with scenarios, test_tabs {
  play(() => {
    meera = consultant()
    a = entered(meera, "A", :circular, "2018-01-01")
    _ = published(meera, "Sweets", [a])
    _ = entered(meera, "B", :high_court, "2027-03-02", sets_aside: [a])
    wait(9h + 20m)  // A scene starts at about half past two there.
    tab = joined("ravi").open_tab("/")
    expect tab.texts(css(".note-card .badge")) == ["Current"]
    wait(11m)
    expect tab.texts(css(".note-card .badge")) == ["Unsafe"]
  })
}
