// The field in which guests' names are typed or pasted.
import unicode
import widgets/combobox

// A tray says whose each glass is by name, so no two guests may share one.
fn distinct_names(chosen: [combobox.Option]) -> List<Text> {
  var seen = Set<Text>(), names = List<Text>()
  for option in chosen {
    name = unicode.trim(option.label)
    if not name.is_empty() and seen.add(unicode.name_key(name)) { names.push(name) }
  }

  names
}

pub view GuestList(guests: [Text], on.change: List<Text>) {
  <div class="stack">
    <combobox.MultiSelect
      aria-label="Guests' names"
      placeholder="Add a name"
      allows_custom={true}
      options={[]}
      no_options=""
      chosen={guests.map(name => combobox.Option { value: name, label: name })}
      on.change={on.change(distinct_names(value))}
    />
    <small class="muted">
      "Press Enter after a name, or paste a list. If two guests share a name, add an initial."
    </small>
  </div>
}
