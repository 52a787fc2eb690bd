// Moves the sketch's bars by pointer or by keys. A drag only becomes a change once it's let go.
import ./sketch { Bar, Grip, Stroke, moved, snapped, step }
import ./timeline { Person, Timeline, day_length }

data Drag { bar: Bar, grip: Grip, pointer: Int, start_x: F64, minutes: Int = 0 }

pub helper dragging(saved: Timeline, on.change: Stroke) {
  // A press bubbles from an end to its bar and then to the track, which is the one that knows how
  // wide the day is. This carries what was hit up to there.
  var target: (Bar, Grip)? = none
  var drag: Drag? = none
  var pointed_at: Person? = none

  // The sketch as it would be if the drag ended now.
  pub live sketch = if @drag is some(drag) {
    moved(saved, drag.bar, drag.grip, drag.minutes)
  } else {
    saved
  }

  // Whose bar is being dragged, is under the pointer or has the focus.
  pub live person = @drag?.bar.person else @pointed_at

  pub fn point_at(person: Person?) { @pointed_at = person }

  pub fn aim(bar: Bar, grip: Grip) {
    if @target is none { @target = (bar, grip) }
  }

  pub fn press(event: PointerEvent) {
    (bar, grip) = @target.take() else return
    if event.button != 0 or @drag is not none { return }
    @drag = Drag { bar, grip, pointer: event.id, start_x: event.x }
  }

  pub fn move(event: PointerEvent) {
    if edit @drag is some(drag) and drag.pointer == event.id {
      minutes = (event.x - drag.start_x) / event.width * F64(day_length)
      drag.minutes = snapped(minutes.round().to_int_clamped(-day_length, day_length))
    }
  }

  pub fn release(event: PointerEvent) {
    held = (copy @drag) else return
    if held.pointer != event.id { return }
    has_moved = @sketch != saved
    @drag = none
    if has_moved { on.change(:drag(held.bar, held.grip, held.minutes)) }
  }

  pub fn cancel() { @drag = none }

  // An Escape that puts a bar back does nothing else.
  pub fn escape(event: KeyEvent) {
    if @drag is not none { event.stop_propagation() }
    cancel()
  }

  // Left and Right move a bar, and with Shift they change its length.
  pub fn nudge(bar: Bar, event: KeyEvent) {
    if event.alt or event.ctrl or event.meta { return }
    minutes = match event.key {
      "ArrowLeft" => -step
      "ArrowRight" => step
      else => return
    }

    event.prevent_default()
    on.change(:drag(bar, if event.shift { :end } else { :whole }, minutes))
  }
}
