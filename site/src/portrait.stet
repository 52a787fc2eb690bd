import ./cast { Character }

// A head and shoulders, for a round frame.
pub view Portrait(character: Character) {
  <svg class="portrait" viewBox="-34 -35 68 68" aria-hidden="true" style.color={character.coat}>
    <path d="M-25 40C-25 12 25 12 25 40Z" fill={character.coat}/>
    <Head character={character}/>
  </svg>
}

pub view Head(character: Character) {
  <g>
    <path d={character.hairdo.behind} fill={character.hair}/>
    <circle r="17" fill={character.skin}/>
    <path d={character.hairdo.fringe} fill={character.hair}/>
    <path d="M-14 6a3 2 0 1 0 6 0a3 2 0 1 0-6 0M8 6a3 2 0 1 0 6 0a3 2 0 1 0-6 0" fill="#e0604040"/>
    match character.feature {
      :plain => {}
      :glasses => <path
        class="ink"
        d="M-2 0a5 5 0 1 0-10 0a5 5 0 1 0 10 0H2a5 5 0 1 0 10 0a5 5 0 1 0-10 0"
      />
      :moustache => <path d="M0 4Q7 2 11 9Q4 10 0 7Q-4 10-11 9Q-7 2 0 4Z" fill={character.hair}/>
      :beard => <path
        d="M-17 1Q-12 8-6 6Q0 4 6 6Q12 8 17 1C18 27-18 27-17 1ZM-6 8Q0 17 6 8Z"
        fill={character.hair}
        fill-rule="evenodd"
      />
    }
    <circle cx="-6.5" r="1.9" fill="#2a2230"/>
    <circle cx="6.5" r="1.9" fill="#2a2230"/>
    <path class="ink" d="M-3.5 10Q0 12.5 3.5 10"/>
    <path class="hat" d={character.hat.path} fill={character.coat}/>
  </g>
}
