// Filling in the page's forms.
import test_tabs { BrowserTab, css }
import ../../share/ranks { Rank }

pub fn sign_in_by_form(tab: BrowserTab, name: Str, password: Str) {
  tab.type("Email", "{name}@example.com")
  tab.type("Password", password)
  tab.click("Sign in")
}

pub fn fill_in(tab: BrowserTab, citation: Str, rank: Rank, starts: Str) {
  tab.type("Citation", citation)
  tab.type("Rank", rank.name)
  tab.type("Starting date", starts)
  tab.type("What it holds", "What {citation} holds.")
}

pub fn pick(tab: BrowserTab, field: Str, citation: Str) {
  tab.type(field, citation)
  tab.click(css("[role=option]", showing: citation))
}
