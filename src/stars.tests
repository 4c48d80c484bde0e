import calls
import test_tabs { css }
import server/scenarios { becomes_true, checkpoint, wait }
import ../share/statuses { Verdict }
import ./helpers/accounts { consultant, joined }
import ./helpers/samples { day, note_text }
import ./helpers/work { correct_by, drafted, entered, published }
import ./main { play }
import ./publishing
import ./writing

test "a client is warned when a note that they've starred isn't safe" with scenarios, test_tabs {
  play(() => {
    meera = consultant()
    (a, x) =
      (entered(meera, "A", :circular, "2018-01-01"), entered(meera, "X", :circular, "2018-01-01"))
    _ = (
      published(meera, "Sweets", [a]),
      published(meera, "Savouries", [a]),
      published(meera, "Flour", [x]),
    )
    tab = joined("ravi").open_tab("/")
    for title in ["Sweets", "Savouries", "Flour", "Savouries"] { tab.click("Star {title}") }
    expect tab.count(css(".alert")) == 0
    tab.click("Starred")
    expect tab.texts(css(".note-card h2")) == ["Flour", "Sweets"]

    b = entered(meera, "B", :high_court, "2020-01-01", sets_aside: [a])
    expect becomes_true(5s, () => tab.texts(css(".alert a")) == ["Sweets"])
    _ = entered(meera, "C", :supreme_court, "2022-01-01", sets_aside: [b])
    expect becomes_true(
      5s,
      () => tab.texts(css(".note-card .badge")) == ["Current", "Awaiting review"],
    )
    expect tab.texts(css(".alert a")) == ["Sweets"]
    expect meera.send(Server.stars.mine()).is_empty()
  })
}

test "a client is warned when a starred note's ruling turns out not to have started"
    with scenarios, test_tabs {
  play(() => {
    (meera, ravi) = (consultant(), joined("ravi"))
    a = entered(meera, "A", :circular, "2018-01-01")
    ravi.send(Server.stars.set(published(meera, "Sweets", [a]), true))
    correct_by(meera, a, it => { it.starts = day("2028-01-01") })
    expect ravi.open_tab("/").texts(css(".alert a")) == ["Sweets"]
  })
}

test "a starred note has a warning with every verdict but current" with scenarios, test_tabs {
  play(() => {
    (meera, ravi) = (consultant(), joined("ravi"))
    a = entered(meera, "A", :circular, "2018-01-01")
    ravi.send(Server.stars.set(published(meera, "Sweets", [a]), true))
    b = entered(meera, "B", :tribunal, "2020-01-01", sets_aside: [a])
    _ = entered(meera, "C", :high_court, "2022-01-01", sets_aside: [b])
    for verdict in Verdict.all {
      year = match verdict {
        :not_started => 2017
        :current => 2019
        :unsafe => 2021
        :awaiting_review => 2023
      }

      tab = ravi.open_tab("/?date={year}-01-01")
      expect tab.texts(css(".note-card .badge")) == [verdict.label]
      expect (tab.count(css(".alert a")) == 1) == (verdict is not :current)
    }
  })
}

test "only a published note can be starred, and only once" with scenarios {
  play(() => {
    (meera, ravi) = (consultant(), joined("ravi"))
    expect ravi.send(Server.stars.set(drafted(meera, "Secret", []), true)) fails e
      and e.kind is :not_found
    id = published(meera, "Sweets", [entered(meera, "A", :circular, "2018-01-01")])
    for _ in 0..2 { ravi.send(Server.stars.set(id, true)) }
    expect ravi.send(Server.stars.mine()).map(it => it.id) == [id]
  })
}

test "the server's log doesn't say which note someone has starred" with scenarios {
  play(() => {
    (meera, ravi) = (consultant(), joined("ravi"))
    id = published(meera, "Sweets", [entered(meera, "A", :circular, "2018-01-01")])
    wait(1m)
    since = checkpoint()
    ravi.send(Server.stars.set(id, each(true, false)))
    wait(1m)
    expect since.was_logged("stars/set") and not since.was_logged(id)
  })
}

test "a client is told when a note that they've starred is withdrawn" with scenarios, test_tabs {
  play(() => {
    meera = consultant()
    a = entered(meera, "A", :circular, "2018-01-01")
    id = published(meera, "Sweets", [a])
    tab = joined("ravi").open_tab("/notes/{id}")
    tab.click("Star Sweets")
    meera.send(Server.publishing.withdraw(id, calls.Seen.of(note_text("Sweets", [a]))))
    _ = meera.send(
      Server.writing.change(id, calls.Edit.of(note_text("Sweets", [a]), note_text("Secret", [a])))
    )
    tab.visit("/")
    expect tab.texts(css(".alert p"))
      == ["“Sweets”, which you starred, has been withdrawn. Don't rely on it."]
    tab.click("Dismiss Sweets")
    expect tab.count(css(".alert")) == 0
  })
}
