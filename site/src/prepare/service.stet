// The glasses, the pour and the pace.
import notices
import page
import ../rules/setup { RevealTime, Setup }
import ../tasting
import ./refusal { Cause, Field, Refusal }

pub view Service(edit refusal: Refusal?) {
  live cause: Cause? = @refusal?.cause

  // Stet's own notice says only that the entry isn't valid.
  task replace_notice {
    restart on notices.all

    for notice in copy notices.all {
      field = Field.all.first_where(it => notice.text.starts_with(it.label)) else continue
      if @cause != :bad_entry(field) {
        @refusal = Refusal { cause: :bad_entry(field), is_fresh: false }
      }

      notice.choose(:dismiss)
    }
  }

  // A field's own handler never hears of text that it can't take.
  fn leave(field: Field) {
    if page.exists("#service-{field.name} :invalid") {
      @refusal = Refusal { cause: :bad_entry(field) }
    }
  }

  fn change_plan(change: fn(edit Setup)) {
    @refusal = if tasting.change_plan(change) { none } else { Refusal { cause: :other_window } }
  }

  plan = tasting.plan

  <section class="panel">
    <h2>"Service"</h2>
    <div class="field-pairs">
      <Labeled field={:glasses} cause={@cause} on.focusout={leave(:glasses)}>
        <input
          inputmode="numeric"
          value={plan.glasses}
          on.change={change_plan(it => it.glasses = value)}
        />
      </Labeled>
      <Labeled field={:tray} cause={@cause} on.focusout={leave(:tray)}>
        <input
          inputmode="numeric"
          value={plan.tray_size}
          on.change={change_plan(it => it.tray_size = value)}
        />
      </Labeled>
      <Labeled field={:pour} cause={@cause} on.focusout={leave(:pour)}>
        <input
          inputmode="numeric"
          value={plan.pour_ml}
          on.change={change_plan(it => it.pour_ml = value)}
        />
      </Labeled>
      <Labeled field={:pace} cause={@cause} on.focusout={leave(:pace)}>
        <input
          inputmode="numeric"
          value={plan.round_minutes}
          on.change={change_plan(it => it.round_minutes = value)}
        />
      </Labeled>
      <label class="whole">
        "Reveal the wines"
        <select value={plan.reveal_time} on.change={change_plan(it => it.reveal_time = value)}>
          for choice in RevealTime.all { <option value={choice.name}>{choice.label}</option> }
        </select>
      </label>
      <Labeled field={:start} cause={@cause} class="whole" on.focusout={leave(:start)}>
        <input
          type="datetime-local"
          value={plan.starts_at}
          on.change={change_plan(it => it.starts_at = value)}
        />
      </Labeled>
    </div>
  </section>
}

view Labeled(field: Field, cause: Cause?, children: view(), ...div) {
  <div id="service-{field.name}" ...>
    <label>{field.label} children()</label>
    if cause is some(why) and why == :bad_entry(field) {
      <small class="field-error refusal" role="alert">{why.advice()}</small>
    }
  </div>
}
