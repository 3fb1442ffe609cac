import test_tabs { BrowserTab, open_tab }
import ./backroom/pourer { unheard }

with test_tabs

fn enter(tab: BrowserTab, field: Str, text: Str) {
  tab.type(field, text)
  tab.press("enter")
}

fn add_wine(tab: BrowserTab, name: Str) {
  tab.click("Add a flight")
  tab.type("Name", name)
  tab.click("Save")
}

test "a new pour in a window that's behind doesn't erase a wine that another window added" {
  tab = open_tab("/")
  unheard(tab, () => add_wine(tab, "Cahors"))
  enter(tab, "Pour, in ml", "40")
  tab.reload()
  expect tab.is_visible("Cahors")
}
