// Presses twice in a row, with a mouse, a finger or the keyboard.
import test_tabs { BrowserTab, css, open_tab, wait }
import ./playing { guesses_in, missing_in, pencil, text_of, trace_ring }

with test_tabs

type Device = mouse | finger | keyboard

const short_loop = "Cleo Gus Hana Kofi"

// The second press goes to whatever is then at the same spot, or has the focus.
fn press_twice(tab: BrowserTab, target: Str, device: Device, gap: Duration, between: fn()) {
  if device == :keyboard { tab.focus(target) } else { tab.hover(target) }
  (box, page) = (tab.bounding_box(target), tab.bounding_box(css("html")))
  (x, y) = (box.x + box.width / 2.0, box.y + box.height / 2.0)
  for half in 0..2 {
    if half == 1 {
      between()
      wait(gap)
    }

    top = tab.bounding_box(css("html")).y
    match device {
      :mouse => {
        tab.pointer_down()
        tab.pointer_up()
      }
      :finger => {
        // A finger doesn't land in just the same spot twice.
        tab.finger_down(css("html"), x - page.x + 4.0 * F64(half), y - top)
        tab.finger_up()
      }
      :keyboard => tab.press("enter")
    }
  }
}

fn double_press(tab: BrowserTab, target: Str, device: Device) {
  press_twice(tab, target, device, 100ms, () => {})
}

test "a double press on a trail's Rub out erases one guess, and a press a second later the other" {
  (tab, device) = (open_tab("/?case=cold-bakery-1"), each(Device.all))
  if device == :finger { tab.resize(390, 664) }
  pencil(tab, "Cleo–Hana", "Met")
  pencil(tab, "Hana–Kofi", "Never met")
  trace_ring(tab, short_loop)
  double_press(tab, "Rub out", device)
  expect guesses_in(tab) == "Hana–Kofi never met" and text_of(tab, ".fit") == "Fits 7 of 16 answers"
  wait(1s)
  tab.click("Rub out")
  expect guesses_in(tab) == "" and text_of(tab, ".fit") == "Fits 6 of 15 answers"
}

test "a double press on a trail's question asks one, and a press a second later the next" {
  tab = open_tab("/?case=bakery-1")
  trace_ring(tab, short_loop)
  double_press(tab, "Ask Cleo about Gus", each(Device.all))
  expect text_of(tab, ".tally b") == "1"
  wait(1s)
  tab.click("Ask Gus about Hana")
  expect text_of(tab, ".tally b") == "2"
}

test "a double press on a cold trail's question spends one of the three" {
  tab = open_tab("/?case=cold-bakery-1")
  trace_ring(tab, short_loop)
  double_press(tab, "Ask Hana about Kofi", each(Device.all))
  expect text_of(tab, ".tally") == "2 questions left" and missing_in(tab).has("Cleo–Hana")
}
