// The basic ingredients. Each is drawn in a square of 100, and stands on the line y = 96.

pub view Egg() {
  <path
    d="M50 26C66 26 77 52 77 69C77 86 65 96 50 96S23 86 23 69C23 52 34 26 50 26Z"
    fill="#f6d3a8"
  />
  <path d="M70 62C72 82 60 91 44 90C58 86 67 78 70 62Z" fill="#e5b47e" stroke="none"/>
  <path d="M34 60C35 52 38 45 43 39" stroke="#fff" stroke-width="5"/>
  <path d="M57 52h.1M62 62h.1M52 66h.1" stroke="#c98f55"/>
}

pub view Milk() {
  <path
    d="M39 15V26C39 34 28 38 28 50V88Q28 96 36 96H64Q72 96 72 88V50C72 38 61 34 61 26V15Z"
    fill="#fff"
  />
  <rect x="35" y="7" width="30" height="10" rx="4" fill="#4a90d9"/>
  <path d="M28 56H72V82H28Z" fill="#4a90d9"/>
  <path d="M50 60C54 66 56 68 56 72A6 6 0 0 1 44 72C44 68 46 66 50 60Z" fill="#fff" stroke="none"/>
}

pub view Flour() {
  <path d="M29 32C33 22 42 14 50 14S67 22 71 32Z" fill="#fff"/>
  <path d="M26 38C20 56 18 76 20 88Q21 96 29 96H71Q79 96 80 88C82 76 80 56 74 38Z" fill="#d9b382"/>
  <rect x="21" y="29" width="58" height="12" rx="6" fill="#ebcda3"/>
  <circle cx="50" cy="68" r="20" fill="#fff8ea" stroke="none"/>
  <path
    d="M50 83V54M50 64L43 57M50 64L57 57M50 71L42 64M50 71L58 64M50 78L42 71M50 78L58 71"
    stroke="#cf8f24"
  />
}

pub view Cheese() {
  <path d="M12 62L62 36C76 39 86 47 88 58Z" fill="#ffe484"/>
  <path d="M12 62L88 58V94L12 96V85A6 6 0 0 0 12 73Z" fill="#fcc63a"/>
  <g fill="#e09c16" stroke="none">
    <circle cx="38" cy="74" r="6"/>
    <circle cx="67" cy="80" r="8"/>
    <circle cx="48" cy="87" r="3.5"/>
    <circle cx="78" cy="67" r="3"/>
    <ellipse cx="61" cy="49" rx="7" ry="3" fill="#f3c445"/>
  </g>
}

pub view Tomato() {
  <path
    d="M50 41C70 33 85 48 85 66C85 85 69 96 50 96S15 85 15 66C15 48 30 33 50 41Z"
    fill="#ee4b35"
  />
  <path d="M50 38L36 33L40 42L29 49L44 49L50 58L56 49L71 49L60 42L64 33Z" fill="#58a84a"/>
  <path d="M50 42C50 35 51 31 55 27" stroke-width="4"/>
  <path d="M24 68C24 63 25 60 27 57" stroke="#ffb7a6" stroke-width="5"/>
}

pub view Berry() {
  <path
    d="M50 40C66 34 80 42 78 57C76 74 60 96 50 96S24 74 22 57C20 42 34 34 50 40Z"
    fill="#ec3f78"
  />
  <path
    d="M50 36C42 27 33 28 27 32L35 39L29 47L43 45L50 52L57 45L71 47L65 39L73 32C67 28 58 27 50 36Z"
    fill="#6cc15a"
  />
  <path d="M50 36V22" stroke-width="4"/>
  <path
    d="M33 57v2M45 60v2M57 60v2M68 57v2M38 70v2M50 72v2M62 70v2M45 83v2M55 83v2"
    stroke="#ffe9a8"
  />
}

pub view Pickles() {
  <path
    d="M30 30C25 34 22 38 22 45V87Q22 96 31 96H69Q78 96 78 87V45C78 38 75 34 70 30Z"
    fill="#d6e8a6"
  />
  <g fill="#5f9a3e" stroke="#3f6f2a" stroke-width="2">
    <rect x="29" y="44" width="14" height="45" rx="7" transform="rotate(-5 36 66)"/>
    <rect x="57" y="46" width="14" height="43" rx="7" transform="rotate(4 64 66)"/>
    <rect x="43" y="39" width="14" height="48" rx="7" transform="rotate(7 50 64)" fill="#77b04c"/>
  </g>
  <path d="M35 56h.1M37 74h.1M52 50h.1M49 64h.1M49 77h.1M65 58h.1M63 76h.1" stroke="#d6e8a6"/>
  <rect x="26" y="19" width="48" height="12" rx="4" fill="#aeb9bd"/>
}

pub view Mustard() {
  <path d="M45 24L48 8H52L55 24Z" fill="#c9452f"/>
  <rect x="31" y="32" width="38" height="64" rx="11" fill="#dfae1c"/>
  <rect x="37" y="23" width="26" height="10" rx="3" fill="#c9452f"/>
  <ellipse cx="50" cy="65" rx="13" ry="17" fill="#fff8ea" stroke="none"/>
  <path d="M46 55C60 56 39 63 49 65S42 73 54 75" stroke="#c9452f"/>
}
