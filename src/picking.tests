// Picking a ruling by typing its citation, in each field that picks them.
import random
import test_tabs { BrowserTab, css }
import server/scenarios
import ./entries
import ./helpers/accounts { assistant, consultant }
import ./helpers/forms { fill_in, pick }
import ./helpers/office { Office }
import ./helpers/samples { day, entry }
import ./helpers/work { drafted, entered, published, strike_out_by }
import ./main { play }
import ./rulings
import ./shapes { Entry }

fn form_with(office: Office, field: Str) -> BrowserTab {
  if field == "Rests on" { return office.meera.open_tab("/drafts/new") }
  office.new_entry("New", :high_court, "2022-01-01")
}

fn type_and_enter(tab: BrowserTab, field: Str, typed: Str) {
  tab.type(field, typed)
  tab.press("enter")
}

fn chosen(tab: BrowserTab) -> List<Text> {
  tab.texts(css(".chip")).map(chip => Text(chip.cut_text("×").0.trim()))
}

fn says_there_are_more(tab: BrowserTab) -> Bool {
  tab.screen().contains("More match than are shown")
}

fn weekly_circulars(office: Office, count: Int) -> List<Text> {
  List.filled_by(count, week => {
    starts = day("2020-01-01").plus_days(7 * week) else never
    entered(office.arjun, "Circular No. {week + 1} of 2020", :circular, "{starts}")
  })
}

test "one circular of 52 is set aside by typing its whole citation" with scenarios, test_tabs {
  play(() => {
    office = Office()
    note = published(office.meera, "Sweets", [weekly_circulars(office, 52)[1]])
    tab = form_with(office, "Sets aside")
    tab.type("Sets aside", "Circular")
    expect tab.count(css("[role=option]")) == 50 and says_there_are_more(tab)

    tab.type("Sets aside", "circular no 2 of 2020")
    expect tab.texts(css("[role=option]"))[0].starts_with("Circular No. 2 of 2020")
    tab.press("enter")
    tab.click("Enter ruling")
    statuses = office.statuses("2022-01-01")
    expect statuses[1] is :set_aside and statuses[..52].count(it => it is :stands) == 51
    expect office.verdicts(note, ["2022-01-01"]) == [:unsafe]
  })
}

test "Enter picks the ruling with just that citation, or nothing once it's struck out"
    with scenarios, test_tabs {
  play(() => {
    (office, field) = (Office(), each("Sets aside", "Replaces", "Stays", "Rests on"))
    first = entered(office.arjun, "Circular 1/2019", :circular, "2019-01-01")
    _ = entered(office.arjun, "Circular 11/2019", :circular, "2019-11-01")
    is_struck_out = each(false, true)
    if is_struck_out { strike_out_by(office.arjun, first) }
    tab = form_with(office, field)
    type_and_enter(tab, field, "Circular 1/2019")
    expect chosen(tab) == if is_struck_out { [] } else { ["Circular 1/2019"] }
    expect tab.is_visible("“Circular 1/2019” is struck out.") == is_struck_out

    // Nor does that Enter save the form.
    expect tab.address().ends_with("/new")
  })
}

// Each is found by a search for some of the others, and has a second spelling that's refused as a
// copy of it.
const lookalikes: List<(Text, Text)> = [
  ("Circular 1/2019", "CIRCULAR१/2019."),
  ("Circular 11/2019", "circular\u{a0}11 / 2019"),
  ("Circular 1/2019-GST", "Circular 1/2019–ＧＳＴ"),
  ("Circular 1", "circular, 1"),
  ("Raju's case on Circular 1", "Raju’s case on circular 1"),
]

// A form that's stopped needs Chromium, so a run takes some seconds.
type Seed = u32 where it < 12

test "a whole citation and Enter pick that ruling if it can be picked, and never another" (
  seed: Seed,
) with scenarios, test_tabs {
  set_time_limit(5m)
  play(() => {
    var dice = random.new(seed), ids = List<Text>(), can_be_picked = List<Bool>()
    office = Office()
    for (citation, _) in lookalikes {
      ruling = Entry {
        ..entry(citation, :circular, "{2017 + dice.below(3)}-01-01"),
        holding: "It follows {lookalikes[dice.below(lookalikes.size)].0}.",
      }

      id = office.arjun.send(Server.entries.enter(ruling))
      is_struck_out = dice.below(4) == 0
      if is_struck_out { strike_out_by(office.arjun, id) }
      ids.push(id)
      can_be_picked.push(not is_struck_out)
    }

    field = ["Sets aside", "Replaces", "Stays", "Rests on"][dice.below(4)]
    tab = form_with(office, field)
    if field != "Rests on" and dice.below(2) == 0 {
      corrected = dice.below(ids.size)
      tab.visit("/rulings/{ids[corrected]}/correct")
      can_be_picked[corrected] = false
    }

    var expected = List<Text>()
    for _ in 0..8 {
      wanted = dice.below(lookalikes.size)
      (citation, respelled) = lookalikes[wanted]
      type_and_enter(tab, field, if dice.below(2) == 0 { citation } else { respelled })
      if can_be_picked[wanted] { expected.push(citation) }
      can_be_picked[wanted] = false
      expect chosen(tab) == expected
    }
  })
}

test "the list says that more match just when it leaves one out" with scenarios, test_tabs {
  play(() => {
    office = Office()
    strike_out_by(office.arjun, weekly_circulars(office, 52)[0])
    tab = form_with(office, "Stays")
    for left in [51, 50, 49] {
      tab.type("Stays", "Circular")
      expect tab.count(css("[role=option]")) == min(left, 50)
      expect says_there_are_more(tab) == (left > 50)
      tab.press("enter")
    }

    expect chosen(tab) == [52, 51, 50].map(number => "Circular No. {number} of 2020")
  })
}

test "the list says when the typed citation is already picked, or is the ruling's own"
    with scenarios, test_tabs {
  play(() => {
    office = Office()
    first = entered(office.arjun, "Circular 1", :circular, "2018-01-01")
    _ = entered(office.arjun, "Circular 11", :circular, "2018-01-01")
    _ = entered(office.arjun, "Order 77", :high_court, "2019-01-01")
    own = entered(office.arjun, "Order 7", :high_court, "2020-01-01", sets_aside: [first])
    (tab, offered) = (office.arjun.open_tab("/rulings/{own}/correct"), css("[role=option]"))
    tab.type("Sets aside", "circular 1")
    expect tab.count(offered) == 0 and tab.is_visible("“Circular 1” is already picked.")
    tab.type("Sets aside", "circular 11")
    expect tab.texts(offered) == ["Circular 11 Board circular · 1 Jan 2018 · Stands"]
    tab.type("Stays", "Order 7")
    expect tab.count(offered) == 0 and tab.is_visible("“Order 7” is this ruling.")
  })
}

test "an assistant picks the rulings that a new one sets aside" with scenarios, test_tabs {
  play(() => {
    arjun = assistant()
    for citation in ["Circular 1", "Circular 2"] {
      _ = entered(arjun, citation, :circular, "2018-01-01")
    }

    tab = arjun.open_tab("/rulings/new")
    fill_in(tab, "Sharma v. State", :high_court, "2020-01-01")
    pick(tab, "Sets aside", "Circular 2")
    tab.click("Enter ruling")
    expect arjun.send(Server.rulings.list(none)).rulings.map(it => it.status)
      == [:stands, :set_aside, :stands]
  })
}

test "an entry isn't saved while a ruling is typed under Sets aside, but not picked"
    with scenarios, test_tabs {
  play(() => {
    arjun = assistant()
    _ = entered(arjun, "Circular 1", :circular, "2018-01-01")
    tab = arjun.open_tab("/rulings/new")
    tab.type("Sets aside", "Circular 1")
    fill_in(tab, "Sharma v. State", :high_court, "2020-01-01")
    tab.click("Enter ruling")
    expect arjun.send(Server.rulings.list(none)).rulings.map(it => it.status) == [:stands]

    pick(tab, "Sets aside", "Circular 1")
    tab.click("Enter ruling")
    expect arjun.send(Server.rulings.list(none)).rulings.map(it => it.status)
      == [:set_aside, :stands]
  })
}

test "no form is saved while its list of rulings has text that wasn't picked"
    with scenarios, test_tabs {
  play(() => {
    meera = consultant()
    _ = entered(meera, "Circular 1", :circular, "2018-01-01")
    b = entered(meera, "B", :tribunal, "2020-01-01")
    (path, field, save) = match each(0..6) {
      0 => ("/rulings/{b}/correct", "Sets aside", "Save correction")
      1 => ("/drafts/{drafted(meera, "Sweets", [b])}/edit", "Rests on", "Save draft")
      2 => ("/notes/{published(meera, "Sweets", [b])}/edit", "Rests on", "Save")
      3 => ("/rulings/{b}/correct", "Replaces", "Save correction")
      4 => ("/rulings/{b}/correct", "Stays", "Save correction")
      else => ("/drafts/new", "Rests on", "Save draft")
    }

    tab = meera.open_tab(path)
    if path == "/drafts/new" {
      tab.type("Title", "Sweets")
      tab.type("Topic", "rates")
      tab.type("Advice", "Charge 5%.")
    }

    tab.type(field, each("Circular 1", "No such ruling"))
    tab.press("tab")
    tab.click(save)
    expect tab.address() == path
    expect tab.is_visible("Pick a ruling from the list, or clear what you've typed.")
    tab.type(field, "")
    tab.press("tab")
    tab.click(save)
    expect tab.address() != path
  })
}
