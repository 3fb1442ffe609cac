// The bottles and glasses.
import ../rules/wine { Style }
import ./code

table glass_color(style: Style) -> Literal {
  :sparkling   => "#35573a"
  :white       => "#b4b85e"
  :rose        => "#ee9f94"
  :red         => "#8c1c3b"
  :sweet_white => "#e0a232"
  :sweet_red   => "#8a3420"
}

const outline = "M16 2h8v22c0 12 12 15 12 32v60a4 4 0 0 1-4 4H8a4 4 0 0 1-4-4V56c0-17 12-20 12-32z"

pub view LabeledBottle(style: Style, ...svg) {
  <svg viewBox="0 0 40 120" aria-hidden="true" ...>
    <path d={outline} fill={glass_color(style)} stroke="#ffffff50" stroke-width="0.6"/>
    <path d="M15.5 1h9v20h-9z" fill="#c79a45"/>
    <path
      d="M9 62c0-12 2-16 6-22"
      fill="none"
      stroke="#fff6"
      stroke-width="2"
      stroke-linecap="round"
    />
    <rect x="4" y="70" width="32" height="32" fill="#f6ead0"/>
    <circle cx="20" cy="79" r="3" fill="#7b1e3a"/>
    <path d="M10 88h20M14 94h12" stroke="#9c8666" stroke-width="1.5"/>
  </svg>
}

// It takes no style, since even a bottle's color would be a hint.
pub view BaggedBottle(number: Int, wine: Size, ...svg) {
  <svg viewBox="0 0 40 120" aria-hidden="true" ...>
    <path d="M16 1h8v18h-8z" fill="#55604f"/>
    <path
      d="M11 13l5 3 4-4 4 4 5-3-4 14c3 10 14 16 14 30v63H1V57c0-14 11-20 14-30z"
      fill="#c9a36f"
    />
    <path d="M25 27c3 10 14 16 14 30v63h-7V60c0-14-7-22-9-33z" fill="#0000001a"/>
    <path d="M18 30l-7 22M21 30l1 18" stroke="#a8834f" stroke-width="0.7"/>
    <path d="M14 27h12" stroke="#6b4a26" stroke-width="2" stroke-linecap="round"/>
    <rect x="5" y="70" width="30" height="21" rx="3" fill={code.color(wine)}/>
    <text x="20" y="85.5" text-anchor="middle" font-size="14" font-weight="700" fill="#fff">
      {number}
    </text>
  </svg>
}

table wine_color(style: Style) -> Literal {
  :sparkling   => "#f3e6ae"
  :white       => "#efdf8e"
  :rose        => "#f3a394"
  :red         => "#a11d3f"
  :sweet_white => "#eeb13a"
  :sweet_red   => "#a23a26"
}

pub view WineGlass(style: Style, ...svg) {
  <svg viewBox="0 0 60 100" aria-hidden="true" ...>
    <ellipse cx="30" cy="94" rx="17" ry="3.5" fill="#ffffff30" stroke="#ffffffa0"/>
    <path d="M30 60v34" stroke="#ffffffa0" stroke-width="2.2"/>
    <path d="M9.5 35c-2 15 8 24 20.5 24s22.5-9 20.5-24z" fill={wine_color(style)}/>
    <ellipse
      cx="30"
      cy="35"
      rx="20.5"
      ry="3"
      fill={wine_color(style)}
      stroke="#ffffff70"
      stroke-width="0.8"
    />
    <path
      d="M16 3C4 36 4 60 30 60S56 36 44 3z"
      fill="#ffffff18"
      stroke="#ffffffb0"
      stroke-width="1.2"
    />
    <path
      d="M19 10c-3 8-5 15-5 20"
      fill="none"
      stroke="#ffffff80"
      stroke-width="1.6"
      stroke-linecap="round"
    />
  </svg>
}

// A bottle that shows how much is left in it.
pub view BottleLevel(style: Style, percent: Int, ...svg) {
  <svg viewBox="0 0 40 120" aria-hidden="true" ...>
    <svg
      y={120 - percent}
      width="40"
      height={percent}
      viewBox="0 0 40 120"
      preserveAspectRatio="xMidYMax slice"
    >
      <path d={outline} fill={wine_color(style)}/>
    </svg>
    <path d={outline} fill="none" stroke="currentColor" stroke-opacity="0.5" stroke-width="3"/>
  </svg>
}
