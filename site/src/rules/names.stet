// A tray says whose each glass is by name, so no two guests may share one.
import unicode

pub data Admission { added: List<Text>, repeated: List<Text> }

// A run of spaces of any kind counts as one, since the screen would show no difference.
fn key_of(name: Str) -> Text {
  var spaced = "", was_space = false
  for char in name.chars {
    if not char.is_space() { spaced.push_char(char) } else if not was_space { spaced.push(' ') }
    was_space = char.is_space()
  }

  unicode.name_key(spaced)
}

expect key_of("Marie \u{a0} B.") == key_of("marie b.") and key_of("Marie B.") != key_of("MarieB.")

spec fn times(names: [Text], key: Text) -> Int { names.count(name => key_of(name) == key) }

// Sorts the names that were entered into those that get a seat and those that are left out.
pub fn admit(seated: [Text], entered: [Text]) -> Admission {
  // A name gets one seat, unless it has one already.
  claim every key: Text {
    times(result.added, key) == Int(times(entered, key) > 0 and times(seated, key) == 0)
  }

  // A name is pointed out, once, just if someone who was entered under it gets no seat.
  claim every key: Text {
    times(result.repeated, key) == Int(times(entered, key) > times(result.added, key))
  }

  var taken = Set.of(seated.map(name => key_of(name))), told = Set<Text>()
  var added = List<Text>(), repeated = List<Text>()
  for at, name in entered {
    invariant every key: Text {
      taken.has(key) == (times(seated, key) > 0 or times(entered[..at], key) > 0)
        and times(added, key) == Int(taken.has(key) and times(seated, key) == 0)
        and told.has(key) == (times(entered[..at], key) > times(added, key))
        and times(repeated, key) == Int(told.has(key))
    }

    key = key_of(name)
    if taken.add(key) { added.push(name) } else if told.add(key) { repeated.push(name) }
  }

  Admission { added, repeated }
}

// A guest's place once the list has changed, or none if they've been removed. A new name in their
// place is a correction of theirs.
pub fn new_place(guest: Size, before: [Text], after: [Text]) -> Size? {
  claim if guest < before.size and after.get(guest) == before[guest] { result == guest }
  claim if guest < before.size and after.has(before[guest]) {
    result is some(place) and after.get(place) == before[guest]
  } else if guest < min(before.size, after.size) and not before.has(after[guest]) {
    result == guest
  } else {
    result is none
  }

  name = try before.get(guest)
  if after.get(guest) == name { return guest }
  if after.find(name) is some(place) { return place }
  if before.has(try after.get(guest)) { none } else { guest }
}
