// The glasses, the pour and the pace.
import notices
import page
import ../rules/setup { RevealTime, Setup }
import ../tasting

table Field | label: Str                 | advice: Str {
  glasses   | "Glasses you have"         | "You can have from 1 to 9999 glasses."
  tray      | "Glasses to a tray"        | "A tray takes from 1 to 24 glasses."
  pour      | "Pour, in ml"              | "A pour is from 20 to 150 ml."
  pace      | "Minutes a glass"          | "A glass takes from 1 to 60 minutes."
  start     | "First tray at (optional)" | "The first tray takes both a date and a time, or neither."
}

// `on.refuse` is told why, when what was typed in a field doesn't go into the plan.
pub view Service(on.refuse: Text) {
  var refused: Field? = none

  // Stet's own notice says only that the entry isn't valid.
  task replace_notice {
    restart on notices.all

    for notice in copy notices.all {
      @refused = Field.all.first_where(field => notice.text.starts_with(field.label)) else continue
      notice.choose(:dismiss)
    }
  }

  // A field's own handler never hears of text that it can't take.
  fn leave(field: Field) {
    if not page.exists("#service-{field.name} :invalid") { return }
    @refused = field
    on.refuse(field.advice)
  }

  fn change_plan(change: fn(edit Setup)) {
    @refused = none
    if not tasting.change_plan(change) { on.refuse("Check the plan, and press again.") }
  }

  plan = tasting.plan

  <section class="panel">
    <h2>"Service"</h2>
    <div class="field-pairs">
      <Labeled field={:glasses} refused={@refused} on.focusout={leave(:glasses)}>
        <input
          inputmode="numeric"
          value={plan.glasses}
          on.change={change_plan(it => it.glasses = value)}
        />
      </Labeled>
      <Labeled field={:tray} refused={@refused} on.focusout={leave(:tray)}>
        <input
          inputmode="numeric"
          value={plan.tray_size}
          on.change={change_plan(it => it.tray_size = value)}
        />
      </Labeled>
      <Labeled field={:pour} refused={@refused} on.focusout={leave(:pour)}>
        <input
          inputmode="numeric"
          value={plan.pour_ml}
          on.change={change_plan(it => it.pour_ml = value)}
        />
      </Labeled>
      <Labeled field={:pace} refused={@refused} on.focusout={leave(:pace)}>
        <input
          inputmode="numeric"
          value={plan.round_minutes}
          on.change={change_plan(it => it.round_minutes = value)}
        />
      </Labeled>
      <label class="whole">
        "Reveal the wines"
        <select value={plan.reveal_time} on.change={change_plan(it => it.reveal_time = value)}>
          for choice in RevealTime.all { <option value={choice.name}>{choice.label}</option> }
        </select>
      </label>
      <Labeled field={:start} refused={@refused} class="whole" on.focusout={leave(:start)}>
        <input
          type="datetime-local"
          value={plan.starts_at}
          on.change={change_plan(it => it.starts_at = value)}
        />
      </Labeled>
    </div>
  </section>
}

view Labeled(field: Field, refused: Field?, children: view(), ...div) {
  <div id="service-{field.name}" ...>
    <label>{field.label} children()</label>
    if refused == field {
      <small class="field-error refusal" role="alert">{field.advice}</small>
    }
  </div>
}
