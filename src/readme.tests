// The example in README.md, step by step. Change the two together.
import test_tabs { BrowserTab, css, open_tab }
import server/scenarios { checkpoint, wait }
import ../share/ranks { Rank }
import ./helpers/accounts { mailed_code }
import ./helpers/forms { fill_in, pick, sign_in_by_form }
import ./main { play }

fn enter(tab: BrowserTab, citation: Str, rank: Rank, starts: Str, sets_aside: Str? = none) {
  tab.click("Rulings")
  tab.click("Enter a ruling")
  fill_in(tab, citation, rank, starts)
  if sets_aside is some(earlier) { pick(tab, "Sets aside", earlier) }
  tab.click("Enter ruling")
}

// An open page hears of a change by itself.
fn verdict(tab: BrowserTab) -> List<Text> {
  wait(5s)
  tab.texts(css(".verdict strong"))
}

test "the README's note loses its support, gets it back and is approved" with scenarios, test_tabs {
  play(() => {
    (hers, theirs) = (open_tab("/"), open_tab("/", browser: "private"))
    sign_in_by_form(hers, "meera", "a-password")
    theirs.click("Create an account")
    theirs.type("Email", "ravi@example.com")
    theirs.type("Name", "Ravi")
    theirs.type("Password", "a-password")
    since = checkpoint()
    theirs.click("Join")
    theirs.type("Code", mailed_code("ravi", since))
    theirs.click("Join")

    enter(hers, "Circular 1", :circular, "2018-01-01")
    hers.click("Drafts")
    hers.click("Write a note")
    hers.type("Title", "Sweets")
    hers.type("Topic", "rates")
    hers.type("Advice", "Charge 5%.")
    pick(hers, "Rests on", "Circular 1")
    hers.click("Save draft")
    hers.click("Publish")
    wait(5s)
    theirs.click("Sweets")
    expect verdict(theirs) == ["Current"]

    enter(hers, "Kesar Sweets", :high_court, "2020-01-01", sets_aside: "Circular 1")
    expect verdict(theirs) == ["Unsafe"]
    expect theirs.is_visible("It hasn't stood since 1 Jan 2020. It's set aside by “Kesar Sweets”.")
    theirs.type("As on", "2019-12-31")
    expect verdict(theirs) == ["Current"]
    theirs.click("Back to today")

    enter(hers, "Union v. Kesar", :supreme_court, "2022-01-01", sets_aside: "Kesar Sweets")
    expect verdict(theirs) == ["Awaiting review"]
    expect theirs.has_text(css(".verdict"), "Don't rely on it yet.")

    hers.click(css("nav a", showing: "Review"))
    hers.click("Approve as current: Sweets")
    expect verdict(theirs) == ["Current"]
    for date in ["2020-01-01", "2021-12-31"] {
      theirs.type("As on", date)
      expect verdict(theirs) == ["Unsafe"]
    }
  })
}
