// Plays the day from start to end, with controls to pause and scrub.
import icons { Icon }
import ./game { game }
import ./mystery { Mystery }
import ./story { caption_at }
import ./street { Street }
import ./timeline { clock_time, day_length }

// The whole day takes 24 seconds.
const time_per_minute = 50ms

pub view Replay(case: game, mystery: Mystery, edit minute: Int) {
  var is_playing = not Window.matches_media("(prefers-reduced-motion: reduce)")

  task advance {
    run while @is_playing

    while @minute < day_length {
      await sleep(time_per_minute)
      @minute = min(@minute + 1, day_length)
    }

    @is_playing = false
  }

  // The page scrolls to the verdict's headline as that takes the focus, or after a reload or Back
  // to where it was left. This comes after both, and goes only as far as it has to.
  task show_street {
    _ = await Window.next_frame()
    Window.scroll_into_view("street")
  }

  fn toggle() {
    if @minute == day_length { @minute = 0 }
    if @minute == 0 { Window.scroll_into_view("street") }
    @is_playing = not @is_playing
  }

  <section class="panel replay" aria-label="Replay">
    <Street case={case} mystery={mystery} minute={@minute}/>
    <div class="controls">
      <button
        class="icon"
        aria-label={if @is_playing { "Pause" } else { "Play" }}
        on.click={toggle()}
      >
        <Icon name={if @is_playing { icons.pause } else { icons.play }}/>
      </button>
      <b class="clock">{clock_time(@minute)}</b>
      <p class="caption">{caption_at(mystery, case.cast, case.queue.prize, @minute)}</p>
      <input
        type="range"
        aria-label="Time of day"
        aria-valuetext={clock_time(@minute)}
        min="0"
        max={day_length}
        value={@minute}
        on.input={
          @minute = value
          @is_playing = false
        }
      />
    </div>
  </section>
}
