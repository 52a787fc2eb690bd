// Keeps Hint from sliding up to where an Ask button was, when an answer takes less room than its
// question did. presses.tests checks that at six widths.

// In a wider window, the Ask button is well to the right of Hint. penciling.css also changes at
// 76rem, but that's where its own buttons fit on one line, and the two needn't agree.
const narrow_window = "(max-width: 76rem)"

// Once something in here is pressed, it keeps at least the height that it had.
pub view KeepRoom(children: view()) {
  var height = 0.0

  task forget_at_new_width {
    loop {
      (width, _) = Window.size()
      await Window.wait_for(["resize"])
      if Window.size().0 != width { @height = 0.0 }
    }
  }

  <div
    class="keep-room"
    style.min-height="{@height}px"
    on.pointerdown={if Window.matches_media(narrow_window) { @height = event.height }}
  >
    children()
  </div>
}
