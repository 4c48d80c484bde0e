import test_tabs { css }
import server/scenarios { TestClient, anonymous, kill, start }
import ./account { joined }
import ./law { day }
import ./main { play }
import ./people { assistant }

pub fn entry(citation: Str, rank: Rank, starts: Str) -> Entry {
  Entry { citation, holding: "What {citation} holds.", rank, starts: day(starts) }
}

// Enters a ruling, and returns its id.
pub fn entered(by: TestClient, citation: Str, rank: Rank, starts: Str) -> Text {
  by.send(Server.entries.enter(entry(citation, rank, starts)))
}

test "a ruling is entered once, even if it's sent again after a crash" with scenarios {
  play(() => {
    same_call = assistant().with_header("idempotency-key", "k1")
    id = entered(same_call, "Circular 1", :circular, "2018-01-01")
    kill()
    start([])
    expect entered(same_call, "Circular 1", :circular, "2018-01-01") == id
  })
}

test "only the office enters rulings" with scenarios {
  play(() => {
    entering = Server.entries.enter(entry("Circular 1", :circular, "2018-01-01"))
    expect anonymous().send(entering) fails e and e.kind is :signed_out
    expect joined("ravi").send(entering) fails e
      and e.message == "Only the office can enter or change a ruling."
  })
}

test "an assistant enters a ruling, and is stopped from entering it again"
    with scenarios, test_tabs {
  play(() => {
    tab = assistant().open_tab("/rulings")
    for citation in ["Circular No. 1", "circular no 1"] {
      tab.visit("/rulings")
      tab.click("Enter a ruling")
      tab.type("Citation", citation)
      tab.type("Rank", "circular")
      tab.type("Starting date", "2018-01-26")
      tab.type("What it holds", "Sweets are taxed at 5%.")
      tab.click("Enter ruling")
    }

    expect tab.is_visible("“Circular No. 1” is already in the library.")
    tab.visit("/rulings")
    expect tab.count(css("tbody tr")) == 1
    expect tab.is_visible("Board circular") and tab.is_visible("26 Jan 2018")
  })
}
