// The title, the case's story, and its people waiting in the street at night.
import icons { Icon }
import ./casebook { Casebook }
import ./game { game }
import ./help { Help }
import ./scenery { Figure, Lamp, Shop, Skyline }

pub view Masthead(case: game) {
  var shows_cases = false
  var shows_help = false
  live is_open = case.inquiry.accusation is none

  <header id="masthead" class="masthead" class.open={@is_open}>
    <div class="words">
      <h1>"Who Left the Queue"</h1>
      if @is_open {
        <p>
          "They all swear they waited just once. One slipped away and came back with {case.queue.prize}."
        </p>
      }
      <nav>
        <button on.click={@shows_cases = true}>
          "{case.queue.title}, {case.id.label()}"<Icon name={icons.chevron_down}/>
        </button>
        <button on.click={@shows_help = true}>"How to play"</button>
      </nav>
    </div>
    if @is_open { <NightStreet case={case}/> }
  </header>
  if @shows_cases {
    <Casebook current={case.id} on.close={@shows_cases = false}/>
  }
  if @shows_help { <Help on.close={@shows_help = false}/> }
}

// They stand in alphabetical order, which says nothing about the day.
view NightStreet(case: game) {
  <svg viewBox="-90 20 860 216" aria-hidden="true">
    <g class="houses"><Skyline from={-90} houses={11}/></g>
    <rect x="-90" y="222" width="860" height="14" fill="#565d85"/>
    <Lamp x={-35}/>
    <Shop queue={case.queue}><text class="missing" y="20">"?"</text></Shop>
    for person, character in case.cast key person {
      <g transform="translate({255 + person * 470 / (case.cast.size - 1)} 230)">
        <Figure character={character}/>
      </g>
    }
  </svg>
}
