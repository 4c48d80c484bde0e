import calls { Edit, Seen }
import test_tabs { css }
import server/scenarios { TestClient, wait }
import ./account
import ./helpers/accounts { assistant, consultant, joined }
import ./helpers/samples { note_text }
import ./helpers/work {
  correct_by, drafted, entered, published, put_back_by, strike_out_by, undo_by,
}
import ./main { play }
import ./publishing
import ./reviews

test "the office sees who did what and when, and a client doesn't" with scenarios, test_tabs {
  play(() => {
    (meera, arjun, ravi) = (consultant(), assistant(), joined("ravi"))
    a = entered(arjun, "A", :circular, "2018-01-01")
    wait(10h)
    _ = (published(meera, "Sweets", [a]), drafted(meera, "A secret", [a]))
    _ = entered(arjun, "B", :circular, "2019-01-01", sets_aside: [a])

    tab = arjun.open_tab("/history")
    lines = css(".history p")
    expect tab.texts(lines)
      == ["arjun entered B", "The consultant published Sweets", "arjun entered A"]
    expect tab.texts(css(".history small")) == [
      "2 Mar 2027, 12:30 am · arjun@example.com",
      "2 Mar 2027, 12:30 am · meera@example.com",
      "1 Mar 2027, 2:30 pm · arjun@example.com",
    ]
    tab.click("A")
    expect tab.texts(lines) == ["arjun entered A"]

    expect not ravi.open_tab("/rulings/{a}").is_visible("History")
    expect ravi.send(Server.history.latest(none)) fails e and e.kind is :forbidden
    expect ravi.send(Server.history.of_one(a)) fails e and e.kind is :forbidden
  })
}

test "an assistant who takes another's name doesn't pass for them in the history"
    with scenarios, test_tabs {
  play(() => {
    (meera, arjun) = (consultant(), assistant())
    _ = entered(arjun, "A", :circular, "2018-01-01")
    _ = arjun.send(Server.account.rename(Edit.of("arjun", "The consultant")))
    expect meera.open_tab("/history").has_text(css(".history li"), "arjun@example.com")
  })
}

test "every kind of line says whose account made it, on every screen, though all have one name"
    with scenarios, test_tabs {
  play(() => {
    (meera, arjun, divya) = (consultant(), assistant(), assistant("divya"))
    a = entered(arjun, "A", :circular, "2018-01-01")
    (withdrawn, kept) = (published(meera, "Sweets", [a]), published(meera, "Flour", [a]))
    correct_by(divya, a, it => { it.rank = :tribunal })
    undo_by(meera, a)
    strike_out_by(arjun, a)
    put_back_by(divya, a)
    (sweets, mithai) = (note_text("Sweets", [a]), note_text("Mithai", [a]))
    _ = meera.send(Server.publishing.reword(withdrawn, Edit.of(sweets, mithai)))
    meera.send(Server.reviews.accept(Seen.of(meera.send(Server.reviews.list())[0].changes)))
    meera.send(Server.publishing.withdraw(withdrawn, Seen.of(mithai)))
    for person in [copy meera, arjun, divya] {
      _ = person.send(Server.account.rename(Edit.of(person.send(Server.account.me()).name, "Sam")))
    }

    deeds = meera.send(Server.history.latest(none)).happenings.map(it => it.deed)
    expect Deed.all.all(deed => deeds.has(deed))
    expect accounts_shown(meera, "/history")
      == "meera meera meera divya arjun meera divya meera meera arjun"
    expect accounts_shown(meera, "/rulings/{a}") == "divya arjun meera divya arjun"
    expect accounts_shown(meera, "/review") == "divya meera arjun divya"
    expect accounts_shown(meera, "/notes/{kept}") == "divya meera arjun divya meera"
  })
}

// The first part of each email address in a screen's lines of history.
fn accounts_shown(reader: TestClient, path: Str) -> Text {
  words = reader.open_tab(path).texts(css(".history li")).join(" ").words().list()
  words.filter_map(word => word.strip_suffix("@example.com")).join(" ")
}

test "the second page of history starts where the first one ends" with scenarios {
  play(() => {
    arjun = assistant()
    for number in 1..=52 { _ = entered(arjun, "{number}", :circular, "2018-01-01") }
    first = arjun.send(Server.history.latest(none))
    expect first.happenings.size == 50 and first.happenings[0].subject == "52"
    second = arjun.send(Server.history.latest(first.next))
    expect second.happenings.map(it => it.subject) == ["2", "1"] and second.next is none
  })
}
