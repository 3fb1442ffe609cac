// Nobody can scroll a projector, so each scene shrinks until it fits. The sizes here are in ems,
// rounded up from those in room.css and shelf.css.

// The space under the heading, on a 4:3 screen for the width and a 16:9 one for the height.
const room_width = 56
const room_height = 28
const smallest_percent = 15

// The largest percentage at which a scene fits. `height_at` gives its height when it's that wide.
fn fitting_percent(height_at: fn(Int) -> Int) -> Int {
  for percent in reverse smallest_percent..=100 {
    if height_at(room_width * 100 / percent) * percent <= room_height * 100 { return percent }
  }

  smallest_percent
}

fn rows(items: Int, item_width: Int, width: Int) -> Int {
  items.ceil_div(max(1, width / item_width))
}

// A shelf, a place for each guest with all their glasses, and a line for an apology.
pub fn for_tasting(guests: Int, wines: Int) -> Int {
  place_width = 7 + 3 * wines
  fitting_percent(width => {
    17 * rows(wines, 6, width)
      + 3 * rows(guests, place_width, width) * place_width.ceil_div(width)
      + 2
  })
}

pub fn for_reveal(wines: Int) -> Int { fitting_percent(width => 28 * rows(wines, 11, width)) }

// Short flights stand side by side, and a long one wraps.
pub fn for_farewell(flights: Int, longest: Int) -> Int {
  fitting_percent(width => 19 * rows(flights, 13 * longest + 3, width) * rows(longest, 10, width))
}
