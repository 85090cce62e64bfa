// What's drawn inside a room's picture, which is 360 wide and 160 high.
import ../rules/terms { Term }

const bed_center = 123

pub view Stars(count: Int) {
  for at in 0..count {
    <path
      class="star"
      transform="translate({bed_center - (count - 1) * 9 + at * 18} 32)"
      d="M0-7.5 2.2-2.6 7.5-2.2 3.5 1.4 4.7 6.6 0 3.8-4.7 6.6-3.5 1.4-7.5-2.2-2.2-2.6Z"
      fill="#d19a2e"
    />
  }
}

// How many beds there are, and how wide each one is.
table bed_plan(term: Term) -> (Int, Int) {
  :single                  => (1, 46)
  :twin or :double_or_twin => (2, 46)
  :triple                  => (3, 38)
  :two_doubles             => (2, 64)
  :queen                   => (1, 100)
  :king                    => (1, 122)
  else                     => (1, 82)
}

pub view Beds(term: Term) {
  (count, width) = bed_plan(term)
  gap = if term == :double_or_twin { 0 } else { 12 }
  left = bed_center - (count * width + (count - 1) * gap) / 2

  for at in 0..count { <Bed x={left + at * (width + gap)} width={width}/> }
  if term == :double_or_twin {
    <text x={bed_center} y="66" fill="#5d5545" font-size="10" text-anchor="middle">
      "together or apart"
    </text>
  }
}

view Bed(x: Int, width: Int) {
  pillows = if width > 50 { 2 } else { 1 }
  pillow_width = (width - 6) / pillows - 4

  <g class="bed" transform="translate({x} 0)">
    <rect y="74" width={width} height="44" rx="7" fill="#8a6242"/>
    <path d="M4 140v8M{width - 4} 140v8" stroke="#6b4a30" stroke-width="4"/>
    for at in 0..pillows {
      <rect
        x={5 + at * (pillow_width + 4)}
        y="89"
        width={pillow_width}
        height="16"
        rx="6"
        fill="#fffdf8"
      />
    }
    <rect x="-2" y="102" width={width + 4} height="40" rx="6" fill="#f6f0e4"/>
    <rect x="-3" y="112" width={width + 6} height="31" rx="4" style.fill="var(--cover)"/>
    <rect x="-3" y="130" width={width + 6} height="4" fill="#ffffff55"/>
  </g>
}

// The window of a room whose view isn't mentioned.
pub view DrawnBlind() {
  <rect x="212" y="16" width="132" height="100" fill="#f8f3e8" stroke="#fffaf0" stroke-width="4"/>
  for slat in 1..10 { <path d="M214 {16 + slat * 10}h128" stroke="#ddd3bf"/> }
}

pub view Outside(term: Term) {
  if term == :balcony {
    <path d="M214 91h128M214 113h128" stroke="#33464b" stroke-width="3"/>
    for bar in 0..13 {
      <path d="M{218 + bar * 10} 91v22" stroke="#33464b" stroke-width="1.5"/>
    }
  } else if term == :terrace {
    <rect x="214" y="98" width="128" height="16" fill="#dd9b73"/>
    <path
      d="M316 58v50M230 94l9 10h26M241 104v6M262 104v6"
      stroke="#fffaf0"
      stroke-width="2.5"
      fill="none"
    />
    <path d="M292 66q24-26 48 0Z" fill="#d9534a"/>
    <path d="M308 66q8-25 16 0Z" fill="#fffaf0"/>
  }
}

// The table has a cup for breakfast, a dish for each other meal, and a glass if drinks are free.
pub view Meals(term: Term) {
  if term == :room_only { return }
  <path d="M240 141v16M316 141v16" stroke="#6b4a30" stroke-width="4"/>
  <rect x="230" y="138" width="96" height="5" rx="2.5" fill="#7a5538"/>
  for course in 0..term.rank {
    <g
      class="course"
      transform="translate({278 - (term.rank - 1) * 12 + course * 24} 138)"
      stroke="#5d5545"
    >
      match course {
        0 => <path d="M6-11a4 4 0 0 1 0 7M-7-13H6v8q0 5-5 5h-3q-5 0-5-5Z" fill="#fffdf8"/>
        3 => <path d="M-7-17H7L0-8ZM0-8v8M-4 0h8" fill="#f08a5d"/>
        else => <path d="M-10 0a10 12 0 0 1 20 0ZM-2-14h4" fill="#dfe4e6"/>
      }
    </g>
  }
}

table tag_words(term: Term) -> (Str, Str) {
  :free_14_days    => ("FREE", "14 d")
  :free_7_days     => ("FREE", "7 d")
  :free_72_hours   => ("FREE", "72 h")
  :free_48_hours   => ("FREE", "48 h")
  :free_24_hours   => ("FREE", "24 h")
  :free_to_arrival => ("FREE", "0 h")
  :refundable      => ("FREE", "until?")
  else             => ("NO", "refund")
}

// The cancellation terms hang by the door.
pub view DoorTag(term: Term) {
  (top, bottom) = tag_words(term)

  <rect
    x="9"
    y="50"
    width="36"
    height="56"
    rx="6"
    fill={if term.rank == 0 { "#a8433b" } else { "#2d7358" }}
  />
  <circle cx="27" cy="62" r="6" style.fill="var(--wall)"/>
  <circle cx="27" cy="59" r="3" fill="#d19a2e"/>
  <g fill="white" font-size="9.5" font-weight="700" text-anchor="middle">
    <text x="27" y="85">{top}</text>
    <text x="27" y="97">{bottom}</text>
  </g>
}

// The party stands in a row from the door, low enough to leave the pillows in sight.
pub view Party(term: Term) {
  for at in 0..term.adults {
    <g class="adult" transform="translate({18 + at * 21} 157)" fill="#2c3f63"><Person/></g>
  }
  for at in 0..term.children {
    <g
      class="child"
      transform="translate({16 + term.adults * 21 + at * 16} 157) scale(0.68)"
      fill="#b8452c"
    >
      <Person/>
    </g>
  }
}

// The outline sets a person off from the bed behind them.
view Person() {
  <g stroke="#fffaf0" stroke-width="1.5" stroke-linejoin="round">
    <path d="M-6 0v-11h-2.5v-10q0-6 6-6h5q6 0 6 6v10H6V0Z"/>
    <circle cy="-32.5" r="5.5"/>
  </g>
}
