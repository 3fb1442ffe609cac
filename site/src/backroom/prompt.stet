// The frame that each step is drawn in, and the button that ends one.
import ../rules/journal { Event }
import ../tasting

pub view Prompt(eyebrow: Str, title: Str, children: view()) {
  <section class="panel prompt">
    <header aria-live="polite"><p class="eyebrow">{eyebrow}</p><h1>{title}</h1></header>
    children()
  </section>
}

pub view Next(records: Event, children: view()) {
  <button class="primary large next" on.click={tasting.advance(records)}>children()</button>
}
