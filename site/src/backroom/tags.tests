import test_tabs { BrowserTab, css, open_tab }
import ../rules/sample
import ./pourer { bag_codes, begin_plan, obey_until }

with test_tabs

fn print_tags(tab: BrowserTab) -> Text {
  tab.click("Tags for the glasses")
  tab.set_printing(true)
  tab.texts(css("body")).join("")
}

test "the printed tags don't say what's in the bags" {
  tab = open_tab("/")
  tab.click("Begin the tasting")
  expect tab.has_text(css("body"), "Chablis")
  expect not print_tags(tab).contains("Chablis")
}

test "whenever the tags are printed, the sheet has a code and a guest for each glass, and no more" {
  set_time_limit(120s)
  tab = begin_plan(sample.tasting())
  codes = bag_codes(tab).values()
  obey_until(tab, each("Bag the bottles", "Open the bottles", "Pour tray 1"))
  tags = codes.flat_map(code => sample.tasting().guests.map(guest => "{code} {guest}"))
  expect print_tags(tab) == tags.join(" ")
}
