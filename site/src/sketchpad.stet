// The panel in which the player drags bars to fit the answers.
import icons { Icon }
import ./answers { Pair }
import ./chart { Absence, Hours, LaneName, StayBar, percent, span_text }
import ./dragging { dragging }
import ./fitting { can_fit }
import ./game { game }
import ./sketch { Bar, Clash, Grip, clashes }
import ./timeline { Person, Stay, day_length }

pub view Sketchpad(case: game) {
  live hand = dragging(case.sketch, on.change: case.redraw(value))
  live wrong = clashes(@hand.sketch, case.supposed)

  <section class="panel" aria-label="Sketch" on.keydown.escape={@hand.escape(event)}>
    <header>
      <h2>"Your sketch"</h2>
      <p class="fit" class.has-clash={not @wrong.is_empty()}>
        total = case.supposed.size()
        if total > 0 {
          "Fits {total - @wrong.size} of {total.with_noun("answer", "answers")}"
        }
      </p>
      if not case.guesses.is_empty() {
        <p class="pencil-count">"{case.guesses.size} of the {case.supposed.size()} in pencil"</p>
      }
    </header>
    <div class="chart">
      <Hours/>
      <div class="lanes">
        for person in 0..case.cast.size { <Lane case={case} hand={@hand} person={person}/> }
        <svg class="overlay" aria-hidden="true">
          for clash in @wrong key clash.pair {
            <ClashLine
              clash={clash}
              is_penciled={case.guesses.has(clash.pair)}
              count={case.cast.size}
              focus={@hand.person}
            />
          }
        </svg>
      </div>
    </div>
    <Advice case={case} wrong={@wrong} focus={@hand.person}/>
  </section>
}

view Lane(case: game, hand: dragging, person: Person) {
  live character = case.cast[person]
  live first = hand.sketch.stays[person]
  live second = hand.sketch.second_stay(person)
  live is_cut = @second is not none

  <div class="lane" class.cut={@is_cut}>
    <LaneName character={@character}/>
    <div
      class="track"
      on.pointerdown={hand.press(event)}
      on.pointermove={hand.move(event)}
      on.pointerup={hand.release(event)}
      on.pointercancel={hand.cancel()}
    >
      if @second is some(second) { <Absence one={@first} other={second}/> }
      <Handle case={case} hand={hand} bar={Bar { person }} stay={@first}/>
      if @second is some(second) {
        <Handle case={case} hand={hand} bar={Bar { person, is_second: true }} stay={second}/>
      }
    </div>
    <button
      class="ghost icon small"
      aria-label="Cut {@character.title}'s bar in two"
      aria-pressed={@is_cut}
      data-tip={
        if @is_cut { "Mend the bar" } else { "Suppose that {@character.title} left and came back" }
      }
      on.click={case.redraw(if @is_cut { :mend(person) } else { :cut(person) })}
    >
      <Icon name={icons.scissors}/>
    </button>
    // While a bar is in hand, the other lanes say whether it has to overlap theirs.
    if hand.person is some(held) and case.supposed.get(held, person) is some(met) {
      <span class="relation" class.met={met} class.penciled={case.guesses.has(Pair(held, person))}>
        <Icon name={if met { icons.check } else { icons.x }}/>
      </span>
    }
  </div>
}

view Handle(case: game, hand: dragging, bar: Bar, stay: Stay) {
  live character = case.cast[bar.person]

  <StayBar
    stay={stay}
    character={@character}
    class="movable"
    role="slider"
    tabindex="0"
    aria-label="{@character.title}'s {if bar.is_second { "second stay" } else { "stay" }}"
    aria-valuemin="0"
    aria-valuemax={day_length}
    aria-valuenow={stay.from}
    aria-valuetext={span_text(stay)}
    on.pointerdown={hand.aim(bar, :whole)}
    on.pointerenter={hand.point_at(bar.person)}
    on.pointerleave={hand.point_at(none)}
    on.focus={hand.point_at(bar.person)}
    on.blur={hand.point_at(none)}
    on.keydown={hand.nudge(bar, event)}
  >
    for grip in [Grip.start, Grip.end] {
      <span class="grip grip-{grip.name}" on.pointerdown={hand.aim(bar, grip)}></span>
    }
  </StayBar>
}

view ClashLine(clash: Clash, is_penciled: Bool, count: Int, focus: Person?) {
  (x1, x2) = (percent(clash.low_at), percent(clash.high_at))
  (y1, y2) = (lane_middle(clash.pair.low, count), lane_middle(clash.pair.high, count))

  <g
    class="clash"
    class.gap={clash.met}
    class.dim={focus is some(person) and not clash.pair.has(person)}
    class.near={focus is some(person) and clash.pair.has(person)}
  >
    if is_penciled {
      <line class="smudge" x1="{x1}%" y1="{y1}%" x2="{x2}%" y2="{y2}%"/>
    }
    <line x1="{x1}%" y1="{y1}%" x2="{x2}%" y2="{y2}%"/>
    <circle cx="{x1}%" cy="{y1}%" r="4"/>
    <circle cx="{x2}%" cy="{y2}%" r="4"/>
    if is_penciled {
      <svg class="pencil-tag" x="{(x1 + x2) / 2.0}%" y="{(y1 + y2) / 2.0}%" width="16" height="16">
        <g transform="translate(-8 -8)">
          <rect width="16" height="16" rx="3"/>
          <Icon name={icons.pencil} x="2" y="2" width="12" height="12"/>
        </g>
      </svg>
    }
  </g>
}

fn lane_middle(person: Person, count: Int) -> F64 { 100.0 * (F64(person) + 0.5) / F64(count) }

// Explains one clash: the newest, or else the newest about the bar that's in hand.
view Advice(case: game, wrong: List<Clash>, focus: Person?) {
  live is_hopeless = not can_fit(case.supposed, case.cast.size)
  live is_pencil_to_blame =
    not case.guesses.is_empty() and can_fit(case.inquiry.answers, case.cast.size)
  live in_hand = wrong.last_where(clash => focus is some(person) and clash.pair.has(person))
  live shown = @in_hand else wrong.last()

  <p class="advice" role="status">
    if @is_hopeless and case.sketch.comeback is none and @in_hand is none {
      if @is_pencil_to_blame {
        <b>"With your pencil marks, no unbroken waits can fit these answers."</b>
        " Try cutting a suspect's bar, or changing a guess."
      } else {
        <b>"No unbroken waits can fit these answers."</b>
        " Someone left and came back. Try cutting a suspect's bar."
      }
    } else if @shown is some(clash) {
      names = "{case.cast[clash.pair.low].title} and {case.cast[clash.pair.high].title}"
      if case.guesses.has(clash.pair) { "In pencil, " }
      if clash.met {
        "{names} met, so their bars should overlap."
      } else {
        "{names} never met, so their bars shouldn't overlap."
      }
    } else if case.inquiry.answers.size() == 0 {
      "The bars start as guesses. Drag them, or their ends, so that people overlap only if they met."
    } else if case.guesses.is_empty() {
      "Every answer so far fits this sketch."
    } else {
      "Every answer so far fits this sketch, including those in pencil."
    }
  </p>
}
