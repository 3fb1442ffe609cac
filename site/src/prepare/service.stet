// The glasses, the pour and the pace.
import ../rules/setup { RevealTime }
import ../tasting { change_plan }

pub view Service() {
  plan = tasting.plan

  <section class="panel">
    <h2>"Service"</h2>
    <div class="field-pairs">
      <label>
        "Glasses you have"
        <input
          inputmode="numeric"
          value={plan.glasses}
          on.change={change_plan(it => it.glasses = value)}
        />
      </label>
      <label>
        "Glasses to a tray"
        <input
          inputmode="numeric"
          value={plan.tray_size}
          on.change={change_plan(it => it.tray_size = value)}
        />
      </label>
      <label>
        "Pour, in ml"
        <input
          inputmode="numeric"
          value={plan.pour_ml}
          on.change={change_plan(it => it.pour_ml = value)}
        />
      </label>
      <label>
        "Minutes a glass"
        <input
          inputmode="numeric"
          value={plan.round_minutes}
          on.change={change_plan(it => it.round_minutes = value)}
        />
      </label>
      <label class="whole">
        "Reveal the wines"
        <select value={plan.reveal_time} on.change={change_plan(it => it.reveal_time = value)}>
          for choice in RevealTime.all { <option value={choice.name}>{choice.label}</option> }
        </select>
      </label>
      <label class="whole">
        "First tray at (optional)"
        <input
          type="datetime-local"
          value={plan.starts_at}
          on.change={change_plan(it => it.starts_at = value)}
        />
      </label>
    </div>
  </section>
}
