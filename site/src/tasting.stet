// The page's state. It's saved in the browser, and every window follows it.
import storage
import ./rules/journal { Journal }
import ./rules/lineup { Lineup }
import ./rules/sample
import ./rules/setup { Setup }

live saved = storage.slot("tasting", Journal(sample.tasting()), area: :unsent)

pub live plan = @saved.value.setup

pub fn change_plan(change: fn(edit Setup)) {
  var changed = copy @plan
  change(edit changed)
  @saved.change(it => it.change_setup(changed))
}

pub fn change_lineup(change: fn(edit Lineup)) { change_plan(it => change(edit it.lineup)) }
