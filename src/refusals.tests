// What's said when a ruling can't start as late as one that names it.
import test_tabs { css }
import server/scenarios { TestClient }
import ../share/links { Link }
import ../share/ranks { Rank }
import ./entries { Entry }
import ./helpers/accounts { assistant }
import ./helpers/samples { entry, naming }
import ./helpers/work { correct_by, entered, strike_out_by, undo_by }
import ./law { Ruling }
import ./main { play }

test "a start that's moved past a ruling with no effect is refused, in words that are true"
    with scenarios, test_tabs {
  play(() => {
    arjun = assistant()
    a = entered(arjun, "A", :circular, "2018-01-01")
    message = if each(true, false) {
      strike_out_by(arjun, entered(arjun, "H", :high_court, "2020-01-01", sets_aside: [a]))
      "“H” names this ruling under “Sets aside” and starts on 1 Jan 2020, so this one has to start before then. That's so even though “H” is struck out."
    } else {
      _ = entered(arjun, "H", :advance, "2020-01-01", stays: [a])
      "“H” names this ruling under “Stays” and starts on 1 Jan 2020, so this one has to start before then. That's so even though “H” is too low in rank to count."
    }

    before = arjun.send(Server.entries.saved(a))
    tab = arjun.open_tab("/rulings/{a}/correct")
    tab.type("Starting date", "2021-01-01")
    tab.click("Save correction")
    expect tab.texts(css("label:has(+ .field-error), .field-error")) == ["Starting date", message]
    expect arjun.send(Server.entries.saved(a)) == before
  })
}

fn go_back(by: TestClient, id: Str, was: Entry, is_undo: Bool) {
  if is_undo {
    undo_by(by, id)
  } else {
    correct_by(by, id, it => { it = was })
  }
}

// A has some other rank until the change that's refused, which would make it a tribunal's.
test "the refusal gives the list and the date, and each reason why the other ruling doesn't count"
    with scenarios {
  play(() => {
    arjun = assistant()
    (link, list) = each((Link.sets_aside, "Sets aside"), (:replaces, "Replaces"), (:stays, "Stays"))
    (rank, is_too_low) =
      each((Rank.high_court, false), (Rank.tribunal, false), (Rank.circular, true))
    (is_struck_out, is_undo) = (each(false, true), each(false, true))
    late = entry("A", :tribunal, each("2020-01-01", "2021-01-01"))
    a = arjun.send(Server.entries.enter(late))
    early = entry("A", if is_too_low { :advance } else { :supreme_court }, "2018-01-01")
    correct_by(arjun, a, it => { it = early })
    Ruling { sets_aside, replaces, stays, .. } = naming("H", rank, "2020-01-01", link, a)
    h = entered(
      arjun,
      "H",
      rank,
      "2020-01-01",
      sets_aside: sets_aside,
      replaces: replaces,
      stays: stays,
    )
    if is_struck_out { strike_out_by(arjun, h) }

    expect go_back(arjun, a, late, is_undo) fails e
      and e.message.contains("“H” names this ruling under “{list}” and starts on 1 Jan 2020,")
      and e.message.contains("struck out") == is_struck_out
      and e.message.contains("too low") == is_too_low
    expect arjun.send(Server.entries.saved(a)).entry == early
  })
}
