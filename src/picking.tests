// Picking a ruling by typing its citation, in each field that picks them.
import test_tabs { BrowserTab, css }
import server/scenarios
import ./entries { entered, fill_in, strike_out_by }
import ./law { day }
import ./main { play }
import ./publishing { published }
import ./worked_cases { Office }

fn form_with(office: Office, field: Str) -> BrowserTab {
  if field == "Rests on" { return office.meera.open_tab("/drafts/new") }
  tab = office.arjun.open_tab("/rulings/new")
  fill_in(tab, "New", :high_court, "2022-01-01")
  tab
}

fn type_and_enter(tab: BrowserTab, field: Str, typed: Str) {
  tab.type(field, typed)
  tab.press("enter")
}

fn chosen(tab: BrowserTab) -> List<Text> {
  tab.texts(css(".chip")).map(chip => Text(chip.cut_text("×").0.trim()))
}

fn says_there_are_more(tab: BrowserTab) -> Bool {
  tab.screen().contains("more match than are shown")
}

fn weekly_circulars(office: Office, count: Int) -> List<Text> {
  List.filled_by(count, week => {
    starts = day("2020-01-01").plus_days(7 * week) else never
    entered(office.arjun, "Circular No. {week + 1} of 2020", :circular, "{starts}")
  })
}

test "one circular of 52 is set aside by typing its whole citation" with scenarios, test_tabs {
  play(() => {
    office = Office()
    note = published(office.meera, "Sweets", [weekly_circulars(office, 52)[1]])
    tab = form_with(office, "Sets aside")
    tab.type("Sets aside", "Circular")
    expect tab.count(css("[role=option]")) == 50 and says_there_are_more(tab)

    tab.type("Sets aside", "circular no 2 of 2020")
    expect tab.texts(css("[role=option]"))[0].starts_with("Circular No. 2 of 2020")
    tab.press("enter")
    tab.click("Enter ruling")
    statuses = office.statuses("2022-01-01")
    expect statuses[1] is :set_aside and statuses[..52].count(it => it is :stands) == 51
    expect office.verdicts(note, ["2022-01-01"]) == [:unsafe]
  })
}

test "Enter picks the ruling with just that citation, or nothing once it's struck out"
    with scenarios, test_tabs {
  play(() => {
    (office, field) = (Office(), each("Sets aside", "Replaces", "Stays", "Rests on"))
    first = entered(office.arjun, "Circular 1/2019", :circular, "2019-01-01")
    _ = entered(office.arjun, "Circular 11/2019", :circular, "2019-11-01")
    is_struck_out = each(false, true)
    if is_struck_out { strike_out_by(office.arjun, first) }
    tab = form_with(office, field)
    type_and_enter(tab, field, "Circular 1/2019")
    expect chosen(tab) == if is_struck_out { [] } else { ["Circular 1/2019"] }

    // Nor does that Enter save the form.
    expect tab.address().ends_with("/new")
  })
}
