// The tasting that a first visit shows, so that there's something to try at once.
import ./lineup { Lineup }
import ./setup { Setup }
import ./wine { Wine }

pub fn tasting() -> Setup {
  whites: List<Wine> = [
    Wine {
      id: 1,
      name: "Sancerre 2023",
      note: "Loire, sauvignon blanc, 24 €",
      style: :white,
      bottles: 2,
    },
    Wine { id: 2, name: "Chablis 2022", note: "Burgundy, chardonnay, 27 €", style: :white },
    Wine { id: 3, name: "Savennières 2021", note: "Loire, chenin, 31 €", style: :white },
  ]
  reds: List<Wine> = [
    Wine {
      id: 4,
      name: "Morgon 2022",
      note: "Beaujolais, gamay, 19 €",
      style: :red,
      breathing_minutes: 5,
    },
    Wine {
      id: 5,
      name: "Chinon 2020",
      note: "Loire, cabernet franc, 22 €",
      style: :red,
      bottles: 2,
      breathing_minutes: 10,
    },
    Wine {
      id: 6,
      name: "Saint-Joseph 2021",
      note: "Rhône, syrah, 33 €",
      style: :red,
      breathing_minutes: 15,
    },
  ]
  sweets: List<Wine> = [
    Wine {
      id: 7,
      name: "Sauternes 2017",
      note: "Bordeaux, sémillon, 29 €",
      style: :sweet_white,
      bottles: 2,
      format: :half,
    },
    Wine {
      id: 8,
      name: "Jurançon 2020",
      note: "South-West, petit manseng, 21 €",
      style: :sweet_white,
      format: :half_liter,
    },
  ]

  Setup {
    lineup: Lineup([whites, reds, sweets]),
    guests: ["Amélie", "Bastien", "Camille", "Didier", "Élodie", "Farid", "Gaëlle", "Hugo", "Inès"],
    glasses: 48,
  }
}
