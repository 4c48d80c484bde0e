import calls
import test_tabs { css }
import server/scenarios { wait }
import ./account { joined }
import ./entries { entered }
import ./main { play }
import ./people { assistant, consultant }
import ./publishing { published }
import ./writing { drafted }

test "the office sees who did what and when, and a client doesn't" with scenarios, test_tabs {
  play(() => {
    (meera, arjun, ravi) = (consultant(), assistant(), joined("ravi"))
    a = entered(arjun, "A", :circular, "2018-01-01")
    wait(10h)
    _ = (published(meera, "Sweets", [a]), drafted(meera, "A secret", [a]))
    _ = entered(arjun, "B", :circular, "2019-01-01", sets_aside: [a])

    tab = arjun.open_tab("/history")
    lines = css(".history p")
    expect tab.texts(lines)
      == ["arjun entered B", "The consultant published Sweets", "arjun entered A"]
    expect tab.texts(css(".history small"))
      == ["2 Mar 2027, 12:30 am", "2 Mar 2027, 12:30 am", "1 Mar 2027, 2:30 pm"]
    tab.click("A")
    expect tab.texts(lines) == ["arjun entered A"]

    expect not ravi.open_tab("/rulings/{a}").is_visible("History")
    expect ravi.send(Server.history.latest(none)) fails e and e.kind is :forbidden
    expect ravi.send(Server.history.of_one(a)) fails e and e.kind is :forbidden
  })
}

test "an assistant who takes another's name doesn't pass for them in the history"
    with scenarios, test_tabs {
  play(() => {
    (meera, arjun) = (consultant(), assistant())
    _ = entered(arjun, "A", :circular, "2018-01-01")
    _ = arjun.send(Server.account.rename(calls.Edit.of("arjun", "The consultant")))
    expect meera.open_tab("/history").has_text(css(".history li"), "arjun@example.com")
  })
}

test "the second page of history starts where the first one ends" with scenarios {
  play(() => {
    arjun = assistant()
    for number in 1..=52 { _ = entered(arjun, "{number}", :circular, "2018-01-01") }
    first = arjun.send(Server.history.latest(none))
    expect first.happenings.size == 50 and first.happenings[0].subject == "52"
    second = arjun.send(Server.history.latest(first.next))
    expect second.happenings.map(it => it.subject) == ["2", "1"] and second.next is none
  })
}
