// What's seen through the window of a room's picture. Each scene is 132 wide and 100 high.
import ../rules/terms { Term }

pub view Window(term: Term) {
  <g transform="translate(212 16)">
    <rect width="132" height="100" fill="#c4e5f2"/>
    <circle cx="30" cy="22" r="10" fill="#ffdf80"/>
    match term {
      :city_view => <City/>
      :garden_view => <Garden/>
      :pool_view => <Pool/>
      :mountain_view => <Mountains/>
      :side_sea_view => {
        <Sea/>
        <Building x={0} top={0} width={88}/>
      }
      :sea_view => {
        <Sea/>
        <path d="M0 84q30-16 62-4t70-6v26H0Z" fill="#79ad6c"/>
      }
      :seafront => {
        <Sea/>
        <path d="M0 86q22-7 44-2t44-1 44 0v17H0Z" fill="#f4dfa8" stroke="white" stroke-width="2"/>
      }
      else => <BrickWall/>
    }
    <rect width="132" height="100" fill="none" stroke="#fffaf0" stroke-width="4"/>
  </g>
}

view Sea() {
  <rect y="44" width="132" height="56" fill="#3c9cc4"/>
  <path
    d="M14 56q4-4 8 0t8 0M52 66q4-4 8 0t8 0M100 60q4-4 8 0t8 0"
    fill="none"
    stroke="#d6f0fa"
    stroke-width="1.5"
  />
  <path d="M104 43V24l11 19ZM102 43V30l-7 13Z" fill="white"/>
  <path d="M94 45h22l-4 4H98Z" fill="#a8433b"/>
}

view Building(x: Int, top: Int, width: Int) {
  <rect x={x} y={top} width={width} height={100 - top} fill="#93a1b3"/>
  for row in 0..(100 - top) / 14 {
    for column in 0..width / 12 {
      <rect x={x + 4 + column * 12} y={top + 5 + row * 14} width="5" height="7" fill="#f7eecb"/>
    }
  }
}

view City() {
  <Building x={2} top={48} width={26}/>
  <Building x={44} top={18} width={26}/>
  <Building x={73} top={42} width={26}/>
  <Building x={103} top={28} width={26}/>
}

view Garden() {
  <path d="M0 66q60-14 132 0v34H0Z" fill="#8cc07a"/>
  <path d="M92 72V44M52 68V52" stroke="#7a5538" stroke-width="4"/>
  <circle cx="92" cy="36" r="19" fill="#4c9460"/>
  <circle cx="52" cy="46" r="12" fill="#5fa56b"/>
  for flower in 0..7 {
    <circle cx={14 + flower * 17} cy={80 + flower % 2 * 8} r="2.5" fill="#f27d94"/>
  }
}

view Pool() {
  <rect y="42" width="132" height="12" fill="#5fa56b"/>
  <rect y="52" width="132" height="48" fill="#f1e4c8"/>
  <path d="M24 60h84l16 34H8Z" fill="#57cbdc" stroke="white" stroke-width="2"/>
  <path
    d="M84 70V55q0-5 5-5M94 70V55q0-5 5-5M84 60h10M84 66h10"
    fill="none"
    stroke="#6c7a80"
    stroke-width="1.5"
  />
  <ellipse cx="48" cy="72" rx="9" ry="4" fill="none" stroke="#f27d94" stroke-width="4"/>
}

view Mountains() {
  <path d="M0 76 34 38l20 22 32-44 46 58v26H0Z" fill="#7d8fa8"/>
  <path d="m86 16 16 20-10-3-6 7-6-7-8 2ZM34 38l10 11-9-2-10 1Z" fill="white"/>
  <path d="M0 84q50-14 132-2v18H0Z" fill="#6aa56d"/>
}

view BrickWall() {
  <rect width="132" height="100" fill="#bd8871"/>
  for row in 0..10 {
    <path d="M0 {row * 10}h132" stroke="#dbb9a6"/>
    for column in 0..5 {
      <path d="M{8 + column * 26 + row % 2 * 13} {row * 10}v10" stroke="#dbb9a6"/>
    }
  }
}
