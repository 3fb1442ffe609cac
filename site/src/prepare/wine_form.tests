import test_tabs { BrowserTab, css, open_tab }
import ../backroom/pourer { wines_in }

with test_tabs

fn edit_wine(tab: BrowserTab, name: Str, field: Str, text: Str) {
  tab.click("Edit {name}")
  tab.type(field, text)
  tab.click("Save")
}

fn toast_text(tab: BrowserTab) -> Text { tab.texts(css(".toast")).join(" ") }

// Saves 20 minutes for the Morgon, in a form that was open while another window took these steps.
fn save_after(steps: fn(BrowserTab)) -> BrowserTab {
  (tab, other) = (open_tab("/"), open_tab("/"))
  tab.click("Edit Morgon 2022")
  steps(other)
  tab.type("Minutes to breathe", "20")
  tab.click("Save")
  tab
}

test "a wine's form doesn't take back the bottles that another window gave it" {
  tab = save_after(other => edit_wine(other, "Morgon 2022", "Bottles", "3"))
  expect tab.is_visible("Dry red · 3 × 75 cl · breathes 5 min")
  expect toast_text(tab).contains("Another window has changed this wine")
    and tab.value("Bottles") == "3"
  tab.type("Minutes to breathe", "20")
  tab.click("Save")
  expect tab.is_visible("Dry red · 3 × 75 cl · breathes 20 min")
}

test "nor does it take the wine out of a flight that another window has moved" {
  tab = save_after(other => other.click("Serve flight 2 earlier"))
  reds: List<Text> = ["Morgon 2022", "Chinon 2020", "Saint-Joseph 2021"]
  expect wines_in(tab, 1) == reds
  expect toast_text(tab).contains("Another window has rearranged the flights")
  tab.click("Save")
  expect wines_in(tab, 1) == reds and tab.is_visible("Dry red · 1 × 75 cl · breathes 20 min")
}

test "nor does it bring back a wine that another window has removed" {
  tab = save_after(other => for button in ["Edit Morgon 2022", "Remove"] { other.click(button) })
  expect wines_in(tab, 2) == ["Chinon 2020", "Saint-Joseph 2021"]
  expect toast_text(tab).contains("Another window has removed this wine")
    and not tab.is_visible("Save")
}

test "a form that's put aside while another window runs a tasting still knows what it was opened on" {
  tab = save_after(other => {
    edit_wine(other, "Morgon 2022", "Bottles", "3")
    for button in ["Begin the tasting", "Back to the plan", "End it"] { other.click(button) }
  })

  expect tab.is_visible("Dry red · 3 × 75 cl · breathes 5 min")
    and toast_text(tab).contains("changed")
}
