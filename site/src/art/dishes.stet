// The dishes. Each is drawn in a square of 100, and stands on the line y = 96. They're all served
// on the same blue china, so that a player can tell at a glance what can be taken apart.

view Plate() {
  <path d="M4 86H96C93 93 86 96 78 96H22C14 96 7 93 4 86Z" fill="#5b8fd6"/>
}

view Bowl() {
  <path d="M8 60H92C92 76 82 87 68 91V96H32V91C18 87 8 76 8 60Z" fill="#5b8fd6"/>
  <path d="M24 72h.1M37 76h.1M50 77h.1M63 76h.1M76 72h.1" stroke="#fff" stroke-width="5"/>
}

pub view Cake() {
  <path d="M17 86V44H83V86Z" fill="#f7d58c"/>
  <path d="M19 72H81" stroke="#ec3f78" stroke-width="6" stroke-linecap="butt"/>
  <path
    d="M14 46Q14 36 24 36H76Q86 36 86 46V53A7 7 0 0 1 72 53A7 9 0 0 1 57 53A7 6 0 0 1 43 53A7 9 0 0 1 28 53A7 7 0 0 1 14 53Z"
    fill="#ffc2d6"
  />
  <path d="M23 36A7 8 0 1 1 37 36ZM63 36A7 8 0 1 1 77 36Z" fill="#ec3f78"/>
  <path d="M47 36V20H53V36Z" fill="#fff"/>
  <path d="M50 4C56 11 55 16 50 16S44 11 50 4Z" fill="#ffb02e" stroke="#e07b12" stroke-width="2"/>
  <Plate/>
}

pub view Pancake() {
  <g fill="#f0bd68">
    <rect x="13" y="73" width="74" height="13" rx="6.5"/>
    <rect x="16" y="60" width="73" height="13" rx="6.5"/>
    <rect x="12" y="46" width="74" height="14" rx="7"/>
  </g>
  <path
    d="M25 46H74C74 54 68 52 68 58V66A4 4 0 0 1 60 66C60 52 48 54 45 56C42 64 35 63 34 56S25 53 25 46Z"
    fill="#b35f1e"
    stroke-width="2"
  />
  <rect x="39" y="36" width="20" height="10" rx="3" fill="#ffee99"/>
  <Plate/>
}

pub view Pizza() {
  <circle cx="50" cy="54" r="37" fill="#e5a654"/>
  <circle cx="50" cy="54" r="28" fill="#ffdb66" stroke="#dd4a30" stroke-width="4"/>
  <path d="M50 25V83M25 40L75 68M75 40L25 68" stroke="#dd9f35" stroke-width="2"/>
  <path
    d="M41 39h.1M59 39h.1M68 54h.1M59 69h.1M41 69h.1M32 54h.1"
    stroke="#dd4a30"
    stroke-width="10"
  />
  <path d="M47 55l6 -3" stroke="#4c9a3f" stroke-width="6"/>
  <Plate/>
}

pub view Macaroni() {
  elbows = "M24 55a6 6 0 0 1 11 -3M43 43a6 6 0 0 1 12 0M45 54a6 6 0 0 0 11 1M65 49a6 6 0 0 1 9 7"

  <path d="M14 64C14 42 32 29 50 29S86 42 86 64Z" fill="#f9a826"/>
  <path d={elbows} stroke="#b96a10" stroke-width="9"/>
  <path d={elbows} stroke="#ffe27a" stroke-width="5.5"/>
  <rect x="3" y="67" width="94" height="8" rx="4" fill="#3f6fb3"/>
  <path d="M11 63H89V84Q89 96 77 96H23Q11 96 11 84Z" fill="#5b8fd6"/>
  <path d="M22 80q7 -7 14 0t14 0t14 0t14 0" stroke="#fff"/>
}

// This is a half moon seen from above, since any dome with a layer under it passes for a burger.
pub view Omelet() {
  <ellipse cx="50" cy="62" rx="46" ry="34" fill="#5b8fd6"/>
  <ellipse cx="50" cy="61" rx="38" ry="26" fill="#dcebfb" stroke="none"/>
  <g transform="rotate(-18 50 60)">
    <path
      d="M9 46Q50 38 91 46Q93 55 86 60Q85 70 75 72Q70 82 59 80Q50 86 41 80Q30 82 25 72Q15 70 14 60Q7 55 9 46Z"
      fill="#fff0a0"
    />
    <path d="M9 46Q50 36 91 46C84 64 68 72 50 72S16 64 9 46Z" fill="#ffd63d"/>
    <path d="M30 52l5 6M47 50l6 9M65 50l4 6" stroke="#e59a24" stroke-width="4"/>
  </g>
  <path
    d="M76 84C68 82 68 74 75 75C74 67 84 67 83 74C91 73 90 83 82 82Z"
    fill="#58a84a"
    stroke-width="2"
  />
}

pub view Salad() {
  <path
    d="M14 62C4 50 14 38 24 42C22 28 38 22 45 32C52 18 70 24 69 35C82 28 92 42 84 49C92 52 90 60 86 62Z"
    fill="#72c256"
  />
  <path d="M36 38L42 54M58 33L55 48M77 42L70 52" stroke="#3f8a35" stroke-width="2.5"/>
  <circle cx="29" cy="56" r="9" fill="#ee4b35"/>
  <circle cx="71" cy="58" r="8" fill="#ee4b35"/>
  <path d="M43 50L55 47L59 61H45Z" fill="#ffe484"/>
  <Bowl/>
}

pub view Soup() {
  <path d="M33 40C26 32 39 28 33 19M50 37C43 29 56 24 50 14" stroke="#b4a79e"/>
  <Bowl/>
  <ellipse cx="50" cy="58" rx="42" ry="11" fill="#e8552f"/>
  <path d="M33 58C38 52 58 54 54 59C52 62 43 61 44 58" stroke="#ffe9d6" stroke-width="2.5"/>
  <path d="M67 58L82 28A4 4 0 0 1 89 32L73 59Z" fill="#dfe6e9"/>
}

pub view Shake() {
  <path d="M57 30L64 7L77 5" stroke-width="8"/>
  <path d="M57 30L64 7L77 5" stroke="#7fdccb"/>
  <path d="M31 36C26 27 35 21 40 23C41 12 57 12 59 23C67 20 74 28 69 36Z" fill="#fff"/>
  <path d="M44 76H56L64 86H36Z" fill="#e3f3f6"/>
  <path d="M28 35H72L63 72Q61 79 54 79H46Q39 79 37 72Z" fill="#ff9dbf"/>
  <path d="M38 44L43 67" stroke="#ffe0eb" stroke-width="4"/>
  <circle cx="46" cy="13" r="5.5" fill="#ec3f78"/>
  <Plate/>
}

pub view Pasta() {
  <BowTie x={29} y={72} tilt={-6}/>
  <BowTie x={71} y={72} tilt={8}/>
  <BowTie x={50} y={47} tilt={-12}/>
  <Plate/>
}

view BowTie(x: Int, y: Int, tilt: Int) {
  <g transform="translate({x} {y}) rotate({tilt})">
    <path
      d="M-3 -4L-19 -13L-17 -6L-20 0L-17 6L-19 13L-3 4H3L19 13L17 6L20 0L17 -6L19 -13L3 -4Z"
      fill="#f9dc8c"
    />
    <path d="M-11 -3L-4 0L-11 3M11 -3L4 0L11 3" stroke="#cf9c3a" stroke-width="2"/>
  </g>
}

pub view Spaghetti() {
  <path d="M62 46L79 13" stroke-width="9"/>
  <path d="M62 46L79 13" stroke="#dfe6e9" stroke-width="4"/>
  <path d="M12 86C12 60 30 46 50 46S88 60 88 86Z" fill="#f9dc8c"/>
  <path
    d="M21 84C21 72 26 64 33 59M30 84C30 66 52 64 54 84M38 84C39 76 45 76 46 84M62 84C62 76 59 70 55 66M71 84C71 74 68 68 63 63M79 84C79 72 75 65 69 60"
    stroke="#cf9c3a"
    stroke-width="2.5"
  />
  <path
    d="M27 53C30 36 68 34 73 53C74 62 65 62 62 59C58 68 48 66 46 60C40 65 26 63 27 53Z"
    fill="#dd3f2a"
  />
  <path d="M49 44C42 42 40 36 41 31C48 32 52 38 49 44Z" fill="#58a84a" stroke-width="2"/>
  <Plate/>
}

pub view Bread() {
  <path d="M17 86C4 70 16 40 50 40S96 70 83 86Z" fill="#cf8638"/>
  <path d="M28 64L36 52M45 63L54 49M62 65L70 54" stroke="#fbe3b4" stroke-width="6"/>
  <path d="M21 79H79" stroke="#b26c26" stroke-width="4"/>
  <Plate/>
}

pub view Sandwich() {
  <path d="M50 46V18"/>
  <path d="M50 16L68 22L50 29Z" fill="#ee4b35" stroke-width="2.5"/>
  <rect x="14" y="71" width="72" height="15" rx="5" fill="#cf8638"/>
  <path d="M10 60H90V69H72L60 81L48 69H36L30 76L24 69H10Z" fill="#fcc63a"/>
  <rect x="14" y="43" width="72" height="17" rx="6" fill="#cf8638"/>
  <path d="M23 51.5H77" stroke="#fbe3b4" stroke-width="7"/>
  <Plate/>
}
