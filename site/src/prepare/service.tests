import test_tabs { BrowserTab, css, open_blank_tab }
import ../backroom/pourer { glasses, obey_until }

with test_tabs

const begin = "Begin the tasting"

fn told(tab: BrowserTab) -> Text { tab.texts(css(".toast, #notices")).join(" ") }

fn is_planning(tab: BrowserTab) -> Bool { tab.is_visible(begin) }

test "a pour or a tray that's refused gives its range, and that press doesn't begin the tasting" {
  by_touch = each(false, true)
  tab = open_blank_tab()
  if by_touch { tab.add_touch_screen() }
  tab.visit("/")
  for (field, text, range) in [
    ("Pour, in ml", "15", "20 to 150 ml"), ("Glasses to a tray", "30", "1 to 24"),
  ] {
    tab.type(field, text)
    if by_touch { tab.tap(begin) } else { tab.click(begin) }
    expect is_planning(tab) and told(tab).contains(range)
  }

  tab.type("Pour, in ml", "40")
  if by_touch { tab.tap(begin) } else { tab.click(begin) }
  obey_until(tab, "Pour tray 1")
  expect glasses(tab).map(it => it.ml) == [40, 40, 40, 40, 40]
}
