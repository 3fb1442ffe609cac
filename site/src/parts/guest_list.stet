// The field in which guests' names are typed or pasted.
import unicode
import widgets/combobox
import widgets/toasts
import ../rules/names

// MultiSelect says nothing of a name that it has already. So each guest's chip ends with a line
// break, which doesn't show, and which no name that's entered can have.
const seated_mark = "\n"

// The names that the last entry left out. They're kept here to outlast a change of screen.
var repeated: List<Text> = []

live warning =
  "Left out as a repeat: {@repeated.join(", ")}. Add an initial to tell the guests apart."

pub fn forget_repeats() { @repeated = [] }

fn tidied(pieces: [Text]) -> List<Text> {
  pieces.map(piece => Text(unicode.trim(piece))).filter(name => not name.is_empty())
}

// Splits a list where MultiSelect does, but keeps its repeats.
fn pieces_of(list: Str) -> List<Text> {
  var pieces: List<Text> = [""], is_quoted = false
  for char in list.chars {
    if char is '\n' | '\r' or (char is ',' | ';' | '\t' and not is_quoted) {
      pieces.push("")
      is_quoted = false
    } else {
      pieces[pieces.size - 1].push_char(char)
      if char == '"' { is_quoted = not is_quoted }
    }
  }

  pieces
}

// The field's text, once the event's has been put into it.
fn text_after(before: Str, event: TextEvent) -> Text {
  (start, end) = event.selection else (before.size, before.size)
  "{before[..start]}{event.text}{before[end..]}"
}

// With no chips, the field passes on just the new names. Those in `waiting` await an answer, and
// can't be entered again.
pub view GuestList(
  guests: [Text],
  waiting: [Text] = [],
  has_chips: Bool = true,
  on.change: List<Text>,
) {
  // The guests that the last entry was checked against, which leaves out one that it corrected.
  var seated: List<Text> = []
  var entries = 0
  var typed = ""
  var has_focus = false
  var announced: List<Text> = guests
  var news = ""
  live chipped: List<Text> = if has_chips { guests } else { [] }

  // MultiSelect calls any name added, even one that's turned down. So its own announcements are
  // hidden, and a screen reader is told how the list has really changed.
  task announce {
    restart on guests

    added = guests.filter(name => not @announced.has(name))
    removed = @announced.filter(name => not guests.has(name))
    if not added.is_empty() {
      @news = "Added: {added.join(", ")}"
    } else if not removed.is_empty() {
      @news = "Removed: {removed.join(", ")}"
    }

    @announced = guests
  }

  fn change(chips: [Text]) {
    kept = chips.filter_map(chip => chip.strip_suffix(seated_mark).map(name => Text(name)))
    @seated = (if has_chips { kept } else { guests }) + waiting

    // While names await an answer, this is the end of their list, so its repeats still stand.
    earlier: List<Text> = if waiting.is_empty() { [] } else { @repeated }
    entered = tidied(chips.filter(chip => not chip.ends_with(seated_mark)))
    admission = names.admit(@seated, earlier + entered)
    @repeated = admission.repeated
    @entries += 1
    @news = ""
    place = chips.find_where(chip => not chip.ends_with(seated_mark)) else chips.size
    on.change(kept[..place] + admission.added + kept[place..])

    // Leaving the field enters its name, and that same press may close the list.
    if not @has_focus and not @repeated.is_empty() {
      toasts.show(@warning, kind: :warning, duration: 12s)
    }
  }

  // A name that's twice in one list reaches `change` only once, so the list is then read again.
  fn reread(pieces: [Text]) {
    entered = tidied(pieces)
    if entered.size > 1 { @repeated = names.admit(@seated, entered).repeated }
  }

  // A phone's keyboard can put in a whole list with no paste event. Its line breaks then become
  // spaces, and its last name stays in the field.
  fn reread_typed() {
    pieces = pieces_of(@typed.lines().join(" "))
    reread(pieces[..pieces.size - 1])
  }

  <div class="stack" on.input={reread_typed()}>
    <combobox.MultiSelect
      aria-label="Guests' names"
      placeholder="Add a name"
      allows_custom={true}
      options={[]}
      no_options=""
      chosen={@chipped.map(name => combobox.Option {
        value: name + seated_mark,
        label: name + seated_mark,
      })}
      on.change={change(value.map(option => option.label))}
      on.search={if value.strip_suffix(seated_mark) is some(name) { @news = "Editing: {name}" }}
      on.focus={@has_focus = true}
      on.blur={@has_focus = false}
      on.paste={reread(pieces_of(text_after(value, event)))}
      on.beforeinput={@typed = text_after(value, event)}
    />
    <div role="status">
      <p class="sr-only">{@news}</p>
      if not @repeated.is_empty() {
        // The key has it read out again, if the same name is entered again.
        <p key={@entries} class="alert warning repeats">{@warning}</p>
      }
    </div>
    <small class="muted">
      "Press Enter after a name, or paste a list. If two guests share a name, add an initial."
    </small>
  </div>
}
