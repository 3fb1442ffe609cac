// All that the guests' view is given. It never sees the evening itself.
import ./evening { Evening }
import ./flight { Flight }
import ./unveiling { Unveiling }
import ./wine { Wine }

// This is the only part of a board that can hold a wine's name.
pub data Identity { wine: Wine, votes: Int, is_winner: Bool }

pub data Card { key code: Int, is_withdrawn: Bool, identity: Identity? }

// A glass that a guest has been given. `card` is its wine's place among the flight's cards.
pub data Given { card: Size, is_faulty: Bool }

pub data Panel {
  is_sweet: Bool,
  cards: List<Card>,
  // For each guest who's here, the glasses that they've had so far.
  given: List<List<Given>>,
}

pub spec fn Panel.is_blind(self) -> Bool {
  every card in @cards { card.identity is none }
}

pub type Scene = welcome | tasting(flight: Size) | revealing(flight: Size) | farewell

pub data Board { scene: Scene, guests: List<Text>, panels: List<Panel> }

fn card_for(flight: Flight, unveiling: Unveiling, wine: Size) -> Card {
  entry = flight.entries[wine]
  identity = Identity {
    wine: entry.wine,
    votes: unveiling.votes(wine),
    is_winner: unveiling.is_winner(wine),
  }

  Card {
    code: entry.code,
    is_withdrawn: not entry.stock.is_available(),
    identity: if unveiling.unveiled.has(wine) { identity } else { none },
  }
}

fn glasses_given(flight: Flight, guest: Size) -> List<Given> {
  seat = flight.seats.get(guest) else return []
  seat.had.map(pour => {
    Given { card: pour.wine, is_faulty: flight.entries[pour.wine].is_corked(pour.bottle) }
  })
}

fn panel_for(flight: Flight, unveiling: Unveiling, present: [Size]) -> Panel {
  cards = List.filled_by(flight.entries.size, wine => card_for(flight, unveiling, wine))
  Panel {
    is_sweet: flight.is_sweet,
    cards,
    given: present.map(guest => glasses_given(flight, guest)),
  }
}

// A flight stays up until the next one's first tray, since the guests are still tasting it.
fn scene_for(evening: Evening) -> Scene {
  match evening.step() {
    :unveil => :revealing(evening.revealed)
    :done => :farewell
    :bag | :open | :wash | :pour | :close => {
      latest = evening.flights.find_last_where(flight => flight.has_begun()) else return :welcome
      if latest < evening.revealed { :revealing(latest) } else { :tasting(latest) }
    }
  }
}

pub fn for_guests(evening: Evening) -> Board {
  // A card says what its wine is just when that has been unveiled, and then it tells the truth.
  claim result.panels.size == evening.flights.size
  claim every index, panel in result.panels {
    panel.cards.size == evening.flights[index].entries.size and every wine, card in panel.cards {
      spec entry = evening.flights[index].entries[wine]
      spec is_unveiled = evening.unveilings[index].unveiled.has(wine)
      card.code == entry.code
        and if card.identity is some(shown) {
          is_unveiled and shown.wine == entry.wine
        } else {
          not is_unveiled
        }
    }
  }

  // Nobody learns a name while anyone still has a glass of that flight to come.
  claim every index, panel in result.panels {
    evening.flights[index].is_poured() or panel.is_blind()
  }

  // With the reveals at the end, that goes for a glass of any flight.
  claim if evening.setup.reveal_time == :at_the_end {
    every flight in evening.flights {
      flight.is_poured() or every panel in result.panels { panel.is_blind() }
    }
  }

  // A bottle's place on the shelf says nothing that its code doesn't.
  claim every panel in result.panels {
    every place in 1..panel.cards.size { panel.cards[place - 1].code <= panel.cards[place].code }
  }

  // There's nothing else on the board that a name could hide in.
  claim result == Board {
    scene: result.scene,
    guests: evening.present().map(guest => evening.guests[guest]),
    panels: result.panels,
  }

  present = evening.present()
  panels = List.filled_by(evening.flights.size, index => {
    panel_for(evening.flights[index], evening.unveilings[index], present)
  })

  Board { scene: scene_for(evening), guests: present.map(guest => evening.guests[guest]), panels }
}
