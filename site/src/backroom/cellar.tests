import test_tabs { BrowserTab, css, open_tab, wait }
import ./pourer { begin, end_tasting, obey_until, press }

with test_tabs

// Browsers differ in which space they put before "PM".
fn plain_texts(tab: BrowserTab, selector: Str) -> List<Text> {
  tab.texts(css(selector)).map(text => text.replace("\u{202f}", " "))
}

test "a start time sets the time of each flight and each cork, until it's cleared" {
  tab = open_tab("/")
  tab.type("First tray at (optional)", "2099-02-01T19:00")
  tab.click("Begin the tasting")
  expect plain_texts(tab, ".start") == ["7:00 PM on Feb 1", "7:15 PM on Feb 1", "7:30 PM on Feb 1"]
  expect plain_texts(tab, ".standing").has("No. 1 · Open at 7:05 PM on Feb 1")
  expect plain_texts(tab, ".standing").count(text => text == "No. 2 · Sealed spare") == 2
  expect plain_texts(tab, ".outlook") == ["48 of 48 glasses clean · ends about 7:40 PM on Feb 1"]
  end_tasting(tab)
  tab.type("First tray at (optional)", "")
  tab.click("Begin the tasting")
  obey_until(tab, "Pour tray 1")
  expect tab.is_visible("Ready to pour")
}

test "a bottle shows what's left in it, and how long it still has to breathe" {
  (tab, _) = begin()
  obey_until(tab, "Pour tray 3")
  expect tab.attribute(
    css(".cellar > :first-child > .stock:nth-child(2) > :nth-child(2) .level svg"),
    "height",
  ) == "80"
  expect plain_texts(tab, ".outlook")[0].starts_with("39 of 48 glasses clean")
  press(tab, "Opened Saint-Joseph 2021")
  expect plain_texts(tab, ".standing").has("750 ml left · ready in 15:00")
  wait(61s)
  expect plain_texts(tab, ".standing").has("750 ml left · ready in 13:59")
}
