// The panel in which the player drags bars to fit the answers.
import icons { Icon }
import ./chart { Absence, Hours, LaneName, StayBar, percent, span_text }
import ./dragging { dragging }
import ./fitting { can_fit }
import ./game { game }
import ./sketch { Bar, Clash, Grip, clashes }
import ./timeline { Person, Stay, day_length }

pub view Sketchpad(case: game) {
  live hand = dragging(case.sketch, on.change: case.redraw(value))
  live wrong = clashes(@hand.sketch, case.inquiry.answers)

  <section class="panel" aria-label="Sketch" on.keydown.escape={@hand.escape(event)}>
    <header>
      <h2>"Your sketch"</h2>
      <p class="fit" class.has-clash={not @wrong.is_empty()}>
        asked = case.inquiry.answers.size()
        if asked > 0 {
          "Fits {asked - @wrong.size} of {asked.with_noun("answer", "answers")}"
        }
      </p>
    </header>
    <div class="chart">
      <Hours/>
      <div class="lanes">
        for person in 0..case.cast.size { <Lane case={case} hand={@hand} person={person}/> }
        <svg class="overlay" aria-hidden="true">
          for clash in @wrong key clash.pair {
            <ClashLine clash={clash} count={case.cast.size} focus={@hand.person}/>
          }
        </svg>
      </div>
    </div>
    <Advice case={case} wrong={@wrong} focus={@hand.person}/>
  </section>
}

view Lane(case: game, hand: dragging, person: Person) {
  live character = case.cast[person]
  live first = hand.sketch.stays[person]
  live second = hand.sketch.second_stay(person)
  live is_cut = @second is not none

  <div class="lane" class.cut={@is_cut}>
    <LaneName character={@character}/>
    <div
      class="track"
      on.pointerdown={hand.press(event)}
      on.pointermove={hand.move(event)}
      on.pointerup={hand.release(event)}
      on.pointercancel={hand.cancel()}
    >
      if @second is some(second) { <Absence one={@first} other={second}/> }
      <Handle case={case} hand={hand} bar={Bar { person }} stay={@first}/>
      if @second is some(second) {
        <Handle case={case} hand={hand} bar={Bar { person, is_second: true }} stay={second}/>
      }
    </div>
    <button
      class="ghost icon small"
      aria-label="Cut {@character.title}'s bar in two"
      aria-pressed={@is_cut}
      data-tip={
        if @is_cut { "Mend the bar" } else { "Suppose that {@character.title} left and came back" }
      }
      on.click={case.redraw(if @is_cut { :mend(person) } else { :cut(person) })}
    >
      <Icon name={icons.scissors}/>
    </button>
    // While a bar is in hand, the other lanes say whether it has to overlap theirs.
    if hand.person is some(held) and case.inquiry.answers.get(held, person) is some(met) {
      <span class="relation" class.met={met}>
        <Icon name={if met { icons.check } else { icons.x }}/>
      </span>
    }
  </div>
}

view Handle(case: game, hand: dragging, bar: Bar, stay: Stay) {
  live character = case.cast[bar.person]

  <StayBar
    stay={stay}
    character={@character}
    class="movable"
    role="slider"
    tabindex="0"
    aria-label="{@character.title}'s {if bar.is_second { "second stay" } else { "stay" }}"
    aria-valuemin="0"
    aria-valuemax={day_length}
    aria-valuenow={stay.from}
    aria-valuetext={span_text(stay)}
    on.pointerdown={hand.aim(bar, :whole)}
    on.pointerenter={hand.point_at(bar.person)}
    on.pointerleave={hand.point_at(none)}
    on.focus={hand.point_at(bar.person)}
    on.blur={hand.point_at(none)}
    on.keydown={hand.nudge(bar, event)}
  >
    for grip in [Grip.start, Grip.end] {
      <span class="grip grip-{grip.name}" on.pointerdown={hand.aim(bar, grip)}></span>
    }
  </StayBar>
}

view ClashLine(clash: Clash, count: Int, focus: Person?) {
  (x1, x2) = (percent(clash.low_at), percent(clash.high_at))
  (y1, y2) = (lane_middle(clash.pair.low, count), lane_middle(clash.pair.high, count))

  <g
    class="clash"
    class.gap={clash.met}
    class.dim={focus is some(person) and not clash.pair.has(person)}
    class.near={focus is some(person) and clash.pair.has(person)}
  >
    <line x1="{x1}%" y1="{y1}%" x2="{x2}%" y2="{y2}%"/>
    <circle cx="{x1}%" cy="{y1}%" r="4"/>
    <circle cx="{x2}%" cy="{y2}%" r="4"/>
  </g>
}

fn lane_middle(person: Person, count: Int) -> F64 { 100.0 * (F64(person) + 0.5) / F64(count) }

// Explains one clash: the newest, or else the newest about the bar that's in hand.
view Advice(case: game, wrong: List<Clash>, focus: Person?) {
  live is_hopeless = not can_fit(case.inquiry.answers, case.cast.size)
  live in_hand = wrong.last_where(clash => focus is some(person) and clash.pair.has(person))
  live shown = @in_hand else wrong.last()

  <p class="advice" role="status">
    if @is_hopeless and case.sketch.comeback is none and @in_hand is none {
      <b>"No unbroken waits can fit these answers."</b>
      " Someone left and came back. Try cutting a suspect's bar."
    } else if @shown is some(clash) {
      names = "{case.cast[clash.pair.low].title} and {case.cast[clash.pair.high].title}"
      if clash.met {
        "{names} met, so their bars should overlap."
      } else {
        "{names} never met, so their bars shouldn't overlap."
      }
    } else if case.inquiry.answers.size() == 0 {
      "The bars start as guesses. Drag them, or their ends, so that people overlap only if they met."
    } else {
      "Every answer so far fits this sketch."
    }
  </p>
}
