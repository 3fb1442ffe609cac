import test_tabs { BrowserTab, css, open_tab }

with test_tabs

fn print_tags(tab: BrowserTab) -> Text {
  tab.click("Tags for the glasses")
  tab.set_printing(true)
  tab.texts(css("body")).join("")
}

test "the printed tags don't say what's in the bags" {
  tab = open_tab("/")
  tab.click("Begin the tasting")
  expect tab.has_text(css("body"), "Chablis")
  expect not print_tags(tab).contains("Chablis")
}
