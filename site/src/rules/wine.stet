// A wine as the merchant enters it.
import ./bottle { Ml }

// The styles are in the order in which they're usually served.
pub table Style | label: Str      | is_sweet: Bool {
  sparkling     | "Dry sparkling" | false
  white         | "Dry white"     | false
  rose          | "Dry rosé"      | false
  red           | "Dry red"       | false
  sweet_white   | "Sweet white"   | true
  sweet_red     | "Sweet red"     | true
}

pub table Format | label: Str | ml: Ml {
  half           | "37.5 cl"  | 375
  half_liter     | "50 cl"    | 500
  clavelin       | "62 cl"    | 620
  standard       | "75 cl"    | 750
  magnum         | "150 cl"   | 1500
}

pub type BottleCount = Int where 1 <= it <= 12, "Enter from 1 to 12 bottles."
pub type BreathingMinutes = Int where 0 <= it <= 1440, "Enter from 0 to 1440 minutes."

pub data Wine {
  key id: Int,
  name: Text,
  note: Text = "",
  style: Style,
  bottles: BottleCount = 1,
  format: Format = :standard,
  breathing_minutes: BreathingMinutes = 0,
}

pub fn Wine.breathing(self) -> Duration { 1m * @breathing_minutes }
