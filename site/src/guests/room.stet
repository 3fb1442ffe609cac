// The guests' view, for a screen in the tasting room. It draws a Board and reads nothing else, and
// it has no link to the backroom.
import ../parts/code { Code }
import ../parts/drawings { WineGlass }
import ../parts/shelf { Shelf }
import ../parts/words
import ../rules/board { Board, Panel }
import ../rules/wine { Style }
import ./zoom

pub view Room(shown: Board?) {
  <main class="room candlelit">
    if shown is some(current) {
      match current.scene {
        :welcome => <Welcome/>
        :tasting(index) => <Tasting
          key={index}
          index={index}
          panel={current.panels[index]}
          guests={current.guests}
        />
        :revealing(index) => <Revealing key={index} index={index} panel={current.panels[index]}/>
        :farewell => <Farewell panels={current.panels}/>
      }
    } else {
      <Welcome/>
    }
  </main>
}

view Heading(eyebrow: Str, title: Str) {
  <header><p class="eyebrow">{eyebrow}</p><h1>{title}</h1></header>
}

view Welcome() {
  <Heading eyebrow="A blind tasting" title="Bienvenue"/>
  <div class="glasses">
    for style in [Style.white, :rose, :red] { <WineGlass style={style} class="glass"/> }
  </div>
  <p class="lead">
    "Each glass has a number in place of a name. Your neighbor gets the same wines in another order, so go by the numbers, and keep your verdict to yourself until the reveal."
  </p>
}

view Tasting(index: Int, panel: Panel, guests: [Text]) {
  <Heading eyebrow="Now tasting" title={words.flight_title(index, panel.is_sweet)}/>
  <div class="table-plan" style.font-size="{zoom.for_tasting(guests.size, panel.cards.size)}%">
    <Shelf cards={panel.cards}/>
    <Places panel={panel} guests={guests}/>
  </div>
}

view Places(panel: Panel, guests: [Text]) {
  <ul class="places" aria-label="Glasses so far">
    for guest, glasses in panel.given key guest {
      <li>
        <span class="guest">{guests[guest]}</span>
        for round, glass in glasses key round {
          <Code code={panel.cards[glass.card].code} wine={glass.card} is_void={glass.is_faulty}/>
        }
      </li>
    }
  </ul>
  if panel.given.any(glasses => glasses.any(glass => glass.is_faulty)) {
    <p class="apology">
      "A number that's crossed out came from a faulty bottle. Please set that glass aside."
    </p>
  }
}

view Revealing(index: Int, panel: Panel) {
  has_begun = panel.cards.any(card => card.identity is not none)

  <Heading
    eyebrow={words.flight_title(index, panel.is_sweet)}
    title={if has_begun { "The reveal" } else { "Which was your favorite?" }}
  />
  <div style.font-size="{zoom.for_reveal(panel.cards.size)}%">
    <div class="stage"><Shelf cards={panel.cards}/></div>
  </div>
}

view Farewell(panels: [Panel]) {
  longest = panels.map(panel => panel.cards.size).max() else return

  <Heading eyebrow="What you tasted" title="Merci, et à bientôt"/>
  <div class="recap" style.font-size="{zoom.for_farewell(panels.size, longest)}%">
    for index, panel in panels key index {
      <div style.flex="0 1 {panel.cards.size * 13}em"><Shelf cards={panel.cards}/></div>
    }
  </div>
}
