// What's said when a ruling can't start as late as one that names it.
import test_tabs { css }
import server/scenarios
import ./entries { entered, strike_out_by }
import ./main { play }
import ./people { assistant }

test "a start that's moved past a ruling with no effect is refused, in words that are true"
    with scenarios, test_tabs {
  play(() => {
    arjun = assistant()
    a = entered(arjun, "A", :circular, "2018-01-01")
    message = if each(true, false) {
      strike_out_by(arjun, entered(arjun, "H", :high_court, "2020-01-01", sets_aside: [a]))
      "“H” names this ruling under “Sets aside” and starts on 1 Jan 2020, so this one has to start before then. That's so even though “H” is struck out."
    } else {
      _ = entered(arjun, "H", :advance, "2020-01-01", stays: [a])
      "“H” names this ruling under “Stays” and starts on 1 Jan 2020, so this one has to start before then. That's so even though “H” is too low in rank to count."
    }

    before = arjun.send(Server.entries.saved(a))
    tab = arjun.open_tab("/rulings/{a}/correct")
    tab.type("Starting date", "2021-01-01")
    tab.click("Save correction")
    expect tab.texts(css("label:has(+ .field-error), .field-error")) == ["Starting date", message]
    expect arjun.send(Server.entries.saved(a)) == before
  })
}
