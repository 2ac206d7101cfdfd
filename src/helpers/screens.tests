// Reading a screen, and filling one in.
import test_tabs { BrowserTab, css }
import server/scenarios { becomes_true }

pub fn shows_headline(tab: BrowserTab, text: Str) -> Bool {
  becomes_true(20s, () => tab.texts(css(".next-step > hgroup h2")) == [Text(text)])
}

pub fn pod_on(tab: BrowserTab) -> List<Text> { tab.texts(css(".pod .day, .pod .note")) }

pub fn save_day(tab: BrowserTab, label: Str, day: Str) {
  tab.type(label, day)
  tab.click("Save date")
}

pub fn sign_in_by_form(tab: BrowserTab, name: Str, password: Str) {
  tab.type("Email", "{name}@example.com")
  tab.type("Password", password)
  tab.click("Sign in")
}
