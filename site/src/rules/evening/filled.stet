// The glasses that the pourer may have filled and hasn't served, and which of them stay.
part of evening

// The glasses that the pourer may have filled, and hasn't served.
pub fn Evening.filled_glasses(self) -> List<Pour> {
  if @step() != :pour { return @kept_glasses }
  tray = @next_tray()
  tray + @kept_glasses.filter(pour => not tray.has(pour))
}

pub fn Evening.next_glasses(self) -> List<Pour> {
  flight = @flights.get(@closed) else return []
  flight.next_glasses(@setup.tray_size)
}

// A filled glass stays if it's still its guest's next.
pub fn Evening.keep(edit self, filled: [Pour]) {
  wanted = @next_glasses()
  @kept_glasses = filled.filter(pour => wanted.has(pour))
}

pub fn Evening.keep_only_the_next_tray(edit self) {
  wanted = @next_tray()
  @kept_glasses.retain(pour => wanted.has(pour))
}
