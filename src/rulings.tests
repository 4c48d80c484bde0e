import test_tabs { css }
import server/scenarios { TestClient }
import ./account { joined }
import ./entries { entered }
import ./main { play }
import ./people { assistant }

// A is set aside by B in 2020, and restored by C in 2022. D goes against C, but ranks below it.
// Returns their ids.
fn enter_a_dispute(by: TestClient) -> List<Text> {
  a = entered(by, "A", :circular, "2018-01-01")
  b = entered(by, "B", :tribunal, "2020-01-01", sets_aside: [a])
  c = entered(by, "C", :high_court, "2022-01-01", sets_aside: [b])
  [a, b, c, entered(by, "D", :advance, "2023-01-01", sets_aside: [c])]
}

test "the table shows how each ruling stands on the chosen date" with scenarios, test_tabs {
  play(() => {
    _ = enter_a_dispute(assistant())
    tab = joined("ravi").open_tab("/rulings")
    expect tab.value("As on") == "2027-03-01" and not tab.is_visible("Enter a ruling")
    expect tab.texts(css("td .badge")) == ["Stands", "Stands", "Set aside", "Restored"]

    tab.type("As on", "2021-12-31")
    expect tab.address() == "/rulings?date=2021-12-31"
    expect tab.texts(css("td .badge"))
      == ["Not yet in force", "Not yet in force", "Stands", "Set aside"]

    tab.click("Back to today")
    expect tab.value("As on") == "2027-03-01"
  })
}
