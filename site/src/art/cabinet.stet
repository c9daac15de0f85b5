// The fridge itself, with nothing in it.
import ../rules/fridge { shelf_count, shelf_width, tips_to_the_right }
import ../scene { cell_width, picture_height, picture_width, shelf_x, shelf_y }

pub view Cabinet() {
  <svg
    viewBox="0 0 {picture_width} {picture_height}"
    aria-hidden="true"
    stroke="#47302a"
    stroke-width="4"
    stroke-linecap="round"
    stroke-linejoin="round"
  >
    <radialGradient id="lamplight" cx="0.5" cy="0" r="1.1">
      <stop offset="0" stop-color="#fffbe2"/>
      <stop offset="0.5" stop-color="#f5fbf6"/>
      <stop offset="1" stop-color="#d2ebee"/>
    </radialGradient>
    <path d="M70 716L76 738H126L132 716ZM528 716L534 738H584L590 716Z" fill="#c5d0d4"/>
    <path d="M2 74Q2 2 74 2H586Q658 2 658 74V696Q658 722 632 722H28Q2 722 2 696Z" fill="#ef6f58"/>
    <path d="M16 70Q17 20 62 16" fill="none" stroke="#ffb09b" stroke-width="6"/>
    <rect x="28" y="76" width="604" height="622" rx="20" fill="url(#lamplight)"/>
    <path
      d="M296 77Q298 90 312 90H348Q362 90 364 77Z"
      fill="#ffe98f"
      stroke="#e3c25a"
      stroke-width="2"
    />
    for level in 0..shelf_count { <Shelf level={level}/> }
    <rect
      x="40"
      y="604"
      width="580"
      height="84"
      rx="14"
      fill="#c2e2e4"
      stroke="#8ab9c0"
      stroke-width="3"
    />
  </svg>
}

// Each shelf is drawn as if it tipped to the right, and is mirrored if it doesn't.
view Shelf(level: Int) {
  (x, facing) = if tips_to_the_right(level) { (0, 1) } else { (picture_width, -1) }

  <g
    transform="translate({x} {shelf_y(level)}) scale({facing} 1)"
    stroke="#7fb0ba"
    stroke-width="3"
  >
    for place in 0..shelf_width {
      <rect
        x={shelf_x(place) + 5}
        y="-92"
        width={cell_width - 10}
        height="100"
        rx="14"
        fill="#7fb0ba"
        opacity="0.1"
        stroke="none"
      />
    }
    <path d="M31 0H514Q525 0 525 11T514 23H31Z" fill="#d3ecf0"/>
    <path d="M536 -30Q570 -30 570 10" fill="none" stroke-dasharray="2 9"/>
    <path d="M561 10L570 21L579 10" fill="none"/>
  </g>
}
