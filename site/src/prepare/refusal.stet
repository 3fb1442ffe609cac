// Why the latest entry under Service didn't go into the plan. Service says so under the field, and
// the press that left the field doesn't begin the tasting.
import ../rules/bottle { largest_pour, smallest_pour }
import ../rules/setup { max_glasses, max_round_minutes, max_tray_size }

pub table Field | label: Str {
  glasses       | "Glasses you have"
  tray          | "Glasses to a tray"
  pour          | "Pour, in ml"
  pace          | "Minutes a glass"
  start         | "First tray at (optional)"
}

pub type Cause = bad_entry(Field) | other_window

pub fn Cause.advice(self) -> Text {
  match self {
    :bad_entry(:glasses) => "You can have from 1 to {max_glasses} glasses."
    :bad_entry(:tray) => "A tray takes from 1 to {max_tray_size} glasses."
    :bad_entry(:pour) => "A pour is from {smallest_pour} to {largest_pour} ml."
    :bad_entry(:pace) => "A glass takes from 1 to {max_round_minutes} minutes."
    :bad_entry(:start) => "The first tray takes both a date and a time, or neither."
    :other_window => "Check the plan, and press again."
  }
}

// It's fresh from when the field is left until the next press on Begin starts.
pub data Refusal { cause: Cause, is_fresh: Bool = true }
