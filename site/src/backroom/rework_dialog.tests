import test_tabs { css }
import ../rules/helpers { the_six }
import ./pourer { bag_codes, begin_plan, obey_until, saved_text, two_flights }

with test_tabs

test "each dialog has its heading, and Escape closes it with nothing said or saved" {
  tab = begin_plan(two_flights(the_six))
  code = bag_codes(tab)["Chablis"]
  obey_until(tab, "Pour tray 1")
  before = saved_text(tab)
  for (button, heading) in [
    ("Spoiled? Chablis", "What's wrong with {code}?"),
    ("Another bottle of Chablis", "Another bottle of Chablis"),
    ("Serve next: flight 2", "Serve flight 2 next"),
    ("Remove: Flo", "Remove Flo"),
  ] {
    tab.click(button)

    // The others open with the focus on their heading, so a stray key doesn't answer them.
    if button != "Spoiled? Chablis" { tab.press("enter") }
    expect tab.texts(css("dialog h2")) == [heading]
    tab.press("escape")
    expect tab.count(css("dialog, .toast")) == 0 and saved_text(tab) == before
  }
}
