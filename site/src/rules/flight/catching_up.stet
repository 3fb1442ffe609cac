// Guests who join a flight that's under way catch up with the room first.
part of flight

pub fn Flight.is_catching_up(self) -> Bool { @seats.any(seat => seat.is_catching_up()) }

fn newcomers(before: [Bool], after: [Bool]) -> List<Size> {
  indexes.matching(after.size, guest => after[guest] and before.get(guest) != true)
}

// They catch up to the room's round. If the room has finished, all their glasses come that way.
fn Flight.start_catching_up(edit self, joining: [Size]) {
  claim identical(self, Flight { ..old self, seats: @seats }) and @has_same_record(old self)

  var room = List<Seat>()
  for guest, seat in @seats {
    if not joining.has(guest) { room.push(seat) }
  }

  (round, begun) = (round_of(room), @rounds_begun())
  for guest in joining {
    edit seat = @seats[guest]
    seat.level_at = round else max(begun, seat.had.size + seat.to_come.size)
  }
}
