// The bottles and glasses.
import ../rules/wine { Style }

table glass_color(style: Style) -> Literal {
  :sparkling   => "#35573a"
  :white       => "#b4b85e"
  :rose        => "#ee9f94"
  :red         => "#6e1730"
  :sweet_white => "#e0a232"
  :sweet_red   => "#8a3420"
}

const outline = "M16 2h8v22c0 12 12 15 12 32v58a4 4 0 0 1-4 4H8a4 4 0 0 1-4-4V56c0-17 12-20 12-32z"

pub view LabeledBottle(style: Style, ...svg) {
  <svg viewBox="0 0 40 120" aria-hidden="true" ...>
    <path d={outline} fill={glass_color(style)}/>
    <path d="M15.5 1h9v20h-9z" fill="#c79a45"/>
    <path
      d="M9 62c0-12 2-16 6-22"
      fill="none"
      stroke="#fff6"
      stroke-width="2"
      stroke-linecap="round"
    />
    <rect x="4" y="70" width="32" height="32" fill="#f6ead0"/>
    <circle cx="20" cy="79" r="3" fill="#7b1e3a"/>
    <path d="M10 88h20M14 94h12" stroke="#9c8666" stroke-width="1.5"/>
  </svg>
}
