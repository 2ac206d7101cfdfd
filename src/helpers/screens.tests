// Reading a screen, and filling one in.
import test_tabs { BrowserTab, css }
import server/scenarios { becomes_true }

pub const nothing_waiting = "Nothing is waiting for you today."

pub fn shows_headline(tab: BrowserTab, text: Str) -> Bool {
  becomes_true(20s, () => tab.texts(css(".next-step > hgroup h2")) == [Text(text)])
}

// A cross's headline, and the advice below it.
pub fn next_step_on(tab: BrowserTab) -> List<Text> { tab.texts(css(".next-step > hgroup > *")) }

// The headlines, and any warnings, of the crosses in one of a screen's lists.
pub fn badges_under(tab: BrowserTab, title: Str) -> List<Text> {
  tab.texts(css("section[aria-label='{title}'] .cross .badge"))
}

pub fn moves_on(tab: BrowserTab) -> List<Text> { tab.texts(css(".moves button")) }

pub fn pod_on(tab: BrowserTab) -> List<Text> { tab.texts(css(".pod .day, .pod .note")) }

pub fn save_day(tab: BrowserTab, label: Str, day: Str) {
  tab.type(label, day)
  tab.click("Save date")
}

pub fn sign_in_by_form(tab: BrowserTab, name: Str, password: Str) {
  tab.type("Email", "{name}@example.com")
  tab.type("Password", password)
  tab.click("Sign in")
}
