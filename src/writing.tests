import test_tabs { css }
import server/scenarios
import ./helpers/accounts { assistant, consultant, joined }
import ./helpers/forms { pick }
import ./helpers/samples { note_text }
import ./helpers/work { drafted, entered }
import ./main { play }

test "the consultant writes a draft, rests it on a ruling, and deletes it"
    with scenarios, test_tabs {
  play(() => {
    meera = consultant()
    _ = entered(meera, "Circular 1", :circular, "2018-01-01")
    tab = meera.open_tab("/drafts")
    tab.click("Write a note")
    tab.type("Title", "Sweets")
    tab.type("Topic", "rates")
    tab.type("Advice", "Charge 5%.")
    tab.click("Save draft")
    expect tab.is_visible("Rest this note on at least one ruling before you publish it.")

    tab.click("Edit")
    pick(tab, "Rests on", "Circular 1")
    tab.click("Save draft")
    expect tab.is_visible(
      "Once it's published, clients will see it as current for 1 Jan 2018 onwards."
    )

    tab.click("Delete")
    tab.click("Delete it")
    expect tab.is_visible("You have no drafts.")
  })
}

test "the list of drafts says which are supported today" with scenarios, test_tabs {
  play(() => {
    meera = consultant()
    a = entered(meera, "A", :circular, "2018-01-01")
    b = entered(meera, "B", :circular, "2020-01-01", sets_aside: [a])
    _ = (drafted(meera, "Old", [a, b, a]), drafted(meera, "New", [b]))
    expect meera.open_tab("/drafts").texts(css(".list li")) == [
      "New GST rates · 1 ruling Supported today",
      "Old GST rates · 2 rulings Not supported today",
    ]
    expect drafted(meera, "Lost", ["nothing"]) fails e and e.field == "rests_on"
  })
}

test "a draft's screen warns her if it isn't supported today" with scenarios, test_tabs {
  play(() => {
    meera = consultant()
    a = entered(meera, "A", :circular, "2018-01-01")
    b = entered(meera, "B", :circular, "2020-01-01", sets_aside: [a])
    tab = meera.open_tab("/drafts/{drafted(meera, "Old", [a])}")
    expect tab.texts(css(".alert")) == [
      "It isn't supported today. Once it's published, clients will see it as current for 1 Jan 2018 to 31 Dec 2019.",
    ]
    tab.visit("/drafts/{drafted(meera, "Both", [a, b])}")
    expect tab.texts(css(".alert")) == ["There's no day on which all its rulings stand."]
  })
}

test "only the consultant reads or writes a draft" with scenarios {
  play(() => {
    (id, sweets) = (drafted(consultant(), "Sweets", []), note_text("Sweets", []))
    for other in [assistant(), joined("ravi")] {
      expect other.send(Server.writing.list()) fails e and e.kind is :forbidden
      expect other.send(Server.writing.one(id)) fails e and e.kind is :forbidden
      expect drafted(other, "Mine", []) fails e and e.kind is :forbidden
      expect other.send(Server.writing.change(id, Edit.of(sweets, sweets))) fails e
        and e.kind is :forbidden
      expect other.send(Server.writing.discard(id, Seen.of(sweets))) fails e
        and e.kind is :forbidden
    }
  })
}
