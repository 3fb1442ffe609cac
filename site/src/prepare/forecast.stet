// What the tasting will take, or else what's in its way.
import ../rules/forecast
import ../tasting

pub view Forecast() {
  live expected = forecast.of(tasting.plan)

  if @expected is some(figures) {
    <dl class="figures">
      <div><dt>"Glasses to pour"</dt><dd>{figures.glasses}</dd></div>
      <div><dt>"Trays"</dt><dd>{figures.trays}</dd></div>
      <div><dt>"Stops to wash up"</dt><dd>{figures.washes}</dd></div>
      <div><dt>"First cork to first tray"</dt><dd>"{figures.lead.ms() / 60_000} min"</dd></div>
      <div><dt>"Tasting time"</dt><dd>"{figures.length.ms() / 60_000} min"</dd></div>
    </dl>
  } else {
    <ul class="problems warning" role="status">
      for index, problem in tasting.plan.problems() key index { <li>{problem.advice()}</li> }
    </ul>
  }
}
