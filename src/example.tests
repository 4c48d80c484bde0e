import test_tabs { css }
import server/scenarios
import ./helpers/accounts { assistant, consultant }
import ./main { play }

test "the consultant loads the example, but only into an empty library" with scenarios, test_tabs {
  play(() => {
    expect assistant().send(Server.example.load()) fails e and e.kind is :forbidden
    meera = consultant()
    tab = meera.open_tab("/")
    tab.click("Load an example library")
    tab.click("Load it")
    expect tab.texts(css(".tally strong")) == ["4", "1", "1", "0"]
    expect tab.texts(css(".ends")) == ["Stops being current on 15 Apr 2027."]
    expect tab.texts(css("nav .badge")) == ["3"]
    expect meera.send(Server.example.load()) fails e and e.kind is :invalid
  })
}
