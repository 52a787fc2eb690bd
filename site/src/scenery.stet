// The pieces of the street. The pavement is at y = 222, and the shop runs from x = 10 to 215.
import ./cases { Queue }
import ./cast { Character }
import ./portrait { Head }

table paint(queue: Queue) -> Literal {
  :bakery  => "#c9524a"
  :theater => "#7a4f9e"
  :door    => "#2c7d5b"
}

// The children are drawn in the window, round 0 0, and are hidden outside it.
pub view Shop(queue: Queue, children: view()) {
  <g style.color={paint(queue)}>
    <rect x="10" y="42" width="205" height="180" fill="#ead7b4"/>
    <rect x="2" y="32" width="221" height="12" rx="3" fill="#5a4238"/>
    <rect x="28" y="52" width="169" height="30" rx="4" fill="#33293a"/>
    <text class="sign" x="112" y="73">{queue.title}</text>
    <rect x="22" y="110" width="116" height="88" rx="3" fill="#5a4238"/>
    <svg x="27" y="115" width="106" height="78" viewBox="-53 -39 106 78">
      <rect x="-53" y="-39" width="106" height="78" fill="#ffe7a8"/>
      children()
      <rect x="-53" y="32" width="106" height="7" fill="#a9774d"/>
    </svg>
    <rect
      x="150"
      y="110"
      width="52"
      height="112"
      rx="3"
      fill="currentColor"
      stroke="#5a4238"
      stroke-width="4"
    />
    <rect x="158" y="138" width="36" height="15" rx="2" fill="#fbf6ea"/>
    <text class="notice" x="176" y="149">"WAIT"</text>
    <circle cx="193" cy="174" r="3" fill="#f4bb45"/>
    for stripe in 0..9 {
      <path
        d="M{4 + 24 * stripe} 89h24v16a12 9 0 0 1-24 0Z"
        fill={if stripe % 2 == 0 { "currentColor" } else { "#fbf6ea" }}
      />
    }
  </g>
}

// It's about 36 wide, round 0 0.
pub view Prize(queue: Queue) {
  <g class="prize" stroke="#6b4416" stroke-width="1.3" stroke-linejoin="round">
    match queue {
      :bakery => {
        <rect x="-16" y="-6" width="32" height="20" rx="3" fill="#d99a4e"/>
        <path
          d="M-16 2V-4Q-16-8-12-8H12Q16-8 16-4V2q-4 5-8 0q-4 5-8 0q-4 5-8 0q-4 5-8 0Z"
          fill="#ffd9e2"
        />
        <circle cy="-12" r="4" fill="#d6303f"/>
      }
      :theater => {
        <path d="M-18-9H18V-2a4 4 0 0 0 0 8V13H-18V6a4 4 0 0 0 0-8Z" fill="#f4bb45"/>
        <path d="M0-5l2 5h5l-4 3 2 5-5-3-5 3 2-5-4-3h5Z" fill="#c9524a" stroke="none"/>
      }
      :door => <path
        d="M-3 1H19V13H15V9H12V13H8V6H-3A9 9 0 1 1-3 1ZM-9 3.5a3 3 0 1 0 0 .1Z"
        fill="#f4bb45"
        fill-rule="evenodd"
      />
    }
  </g>
}

// Someone standing, with their feet at 0 0.
pub view Figure(character: Character) {
  <ellipse rx="19" ry="4" fill="#0003"/>
  <path
    d="M-7-24V-3H-11M7-24V-3H3"
    fill="none"
    stroke="#33293a"
    stroke-width="7"
    stroke-linecap="round"
    stroke-linejoin="round"
  />
  <path d="M-19-21C-21-78 21-78 19-21Q0-16-19-21Z" fill={character.coat}/>
  <path
    d="M-11-50V-33M11-50V-33M0-58V-19"
    stroke="#0003"
    stroke-width="1.5"
    stroke-linecap="round"
  />
  <g transform="translate(0 -76)"><Head character={character}/></g>
}

// A row of houses behind the street, in the current color.
pub view Skyline(from: Int, houses: Int) {
  for house in 0..houses {
    (left, top) = (from + house * 78, 62 + house * 37 % 60)
    <path
      d="M{left} 222V{top}l39 {-12 * (house % 3)}l39 {12 * (house % 3)}V222Z"
      fill="currentColor"
    />
    for window in 0..4 if (house + window) % 3 != 0 {
      <rect
        class="window"
        x={left + 17 + window % 2 * 30}
        y={top + 14 + window / 2 * 30}
        width="13"
        height="17"
        rx="2"
      />
    }
  }
}

pub view Lamp(x: Int) {
  <g transform="translate({x} 222)" fill="#33293a">
    <circle cy="-150" r="26" fill="#ffe7a8" opacity="0.16"/>
    <path d="M-7 0V-12L-2.5-18V-138H2.5V-18L7-12V0ZM-14-162L0-173L14-162Z"/>
    <path d="M-10-162H10L6-139H-6Z" fill="#ffe7a8"/>
  </g>
}
