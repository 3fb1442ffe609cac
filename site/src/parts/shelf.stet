// A flight's bottles as the guests see them, each in its bag until it's unveiled.
import ../rules/board { Card }
import ./code { Code }
import ./drawings { BaggedBottle, LabeledBottle }

pub view Shelf(cards: [Card]) {
  <ul class="shelf">
    for place, card in cards {
      <li class.withdrawn={card.is_withdrawn} class.winner={card.identity?.is_winner else false}>
        <div class="spot">
          if card.identity is some(known) {
            <LabeledBottle style={known.wine.style} class="bottle"/>
          }
          <div class="bag" class.lifted={card.identity is not none}>
            <BaggedBottle number={card.code} wine={place} class="bottle"/>
          </div>
        </div>
        <Caption card={card} place={place}/>
      </li>
    }
  </ul>
}

view Caption(card: Card, place: Size) {
  <div class="caption">
    if card.identity is some(known) {
      <Code code={card.code} wine={place}/>
      <strong class="identity">{known.wine.name}</strong>
      <span class="note">{known.wine.note}</span>
      if known.votes > 0 {
        <span class="votes">
          if known.is_winner { "★ Favorite · " }
          {known.votes.with_noun("vote", "votes")}
        </span>
      }
    } else {
      <span class="mystery">"No. {card.code}"</span>
    }
    if card.is_withdrawn { <span class="note">"Withdrawn"</span> }
  </div>
}
