// Wording that several screens share.
import locale
import ../rules/wine { Wine }

pub fn sweetness(is_sweet: Bool) -> Str {
  if is_sweet { "sweet" } else { "dry" }
}

pub fn flight_title(index: Int, is_sweet: Bool) -> Text {
  "Flight {index + 1} · {sweetness(is_sweet)}"
}

pub fn facts(wine: Wine) -> Text {
  "{wine.style.label} · {wine.bottles} × {wine.format.label}"
    + if wine.breathing_minutes > 0 { " · breathes {wine.breathing_minutes} min" } else { "" }
}

// A bottle has a number only if there are others to tell it from.
pub fn bottle_name(wine: Wine, bottle: Int) -> Text {
  if wine.bottles == 1 { wine.name } else { "{wine.name}, bottle {bottle + 1}" }
}

pub fn glasses(count: Int) -> Text { count.with_noun("glass", "glasses") }

// It rounds up, so that it doesn't say 0:00 while there's time left.
pub fn countdown(left: Duration) -> Text {
  seconds = max(0, left.ms()).ceil_div(1000)
  if seconds >= 3600 {
    return "{seconds / 3600} h {(seconds / 60 % 60).zero_pad(2)}"
  }

  "{seconds / 60}:{(seconds % 60).zero_pad(2)}"
}

expect countdown(1ms) == "0:01" and countdown(605s) == "10:05" and countdown(65m) == "1 h 05"

// A time of day, with its date too if that isn't today.
pub fn time(at: Moment, now: Moment) -> Text {
  if locale.local_date(at) == locale.local_date(now) { return locale.moment_time(at) }
  "{locale.moment_time(at)} on {locale.moment_date(at, :month_and_day)}"
}
