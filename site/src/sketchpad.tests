import test_tabs { BrowserTab, css, open_tab }
import ./playing { ask_among, choose, first_ring, text_of, times_of, trace_ring }
import ./timeline { clock_time }

with test_tabs

// The sketch starts as a staircase of two-hour bars, with Cleo's at 9:00, Edie's at 10:00, and so
// on.
fn track(name: Str) -> Text { css(`.track:has([aria-label="` + name + `'s stay"])`) }

// Moves the pointer to this hour of someone's track.
fn point(tab: BrowserTab, name: Str, hour: F64) {
  box = tab.bounding_box(track(name))
  tab.point_at(track(name), box.width * (hour - 9.0) / 8.0, box.height / 2.0)
}

fn start_drag(tab: BrowserTab, name: Str, from_hour: F64, to_hour: F64) {
  point(tab, name, from_hour)
  tab.pointer_down()
  point(tab, name, to_hour)
}

fn drag(tab: BrowserTab, name: Str, from_hour: F64, to_hour: F64) {
  start_drag(tab, name, from_hour, to_hour)
  tab.pointer_up()
}

test "a bar is dragged by its middle or by either end, and is drawn at its times" {
  tab = open_tab("/")
  drag(tab, "Edie", 11.0, 13.55)
  expect times_of(tab, "Edie's stay") == "12:30 to 14:30"
  drag(tab, "Edie", 12.5, 11.0)
  drag(tab, "Edie", 14.5, 15.0)
  expect times_of(tab, "Edie's stay") == "11:00 to 15:00"

  (lane, bar) = (tab.bounding_box(track("Edie")), tab.bounding_box("Edie's stay"))
  expect (bar.x - lane.x - lane.width / 4.0).abs() < 1.5
  expect (bar.width - lane.width / 2.0).abs() < 1.5
}

test "on a phone, the shortest bar still slides by its middle" {
  tab = open_tab("/")
  tab.resize(360, 740)
  for _ in 0..6 { tab.press_in("Gus's stay", "shift+left") }
  drag(tab, "Gus", 11.25, 13.25)
  expect times_of(tab, "Gus's stay") == "13:00 to 13:30"
}

test "at any width, by mouse or by finger, a bar's middle slides it and its ends stretch it" {
  set_time_limit(120s)
  tab = open_tab("/")
  tab.resize(each(320, 390, 1280), 800)
  (length, is_finger) = (each(30, 45, 120), each(false, true))
  hour = tab.bounding_box(track("Gus")).width / 8.0

  // Each part is tried on another person's bar, and is dragged an hour to the right or the left.
  for (name, from, part, moves_from, moves_to) in [
    ("Gus", 120, 0.0, -60, 0), ("Hana", 180, 0.5, 60, 60), ("Ivo", 240, 1.0, 0, 60),
  ] {
    bar = "{name}'s stay"
    for _ in 0..(120 - length) / 15 { tab.press_in(bar, "shift+left") }
    x = 1.0 + (tab.bounding_box(bar).width - 2.0) * part
    to_x = if moves_from < 0 { x - hour } else { x + hour }
    if is_finger {
      tab.finger_down(bar, x, 10.0)
      tab.finger_move(bar, to_x, 10.0)
      tab.finger_up()
    } else {
      tab.point_at(bar, x, 10.0)
      tab.pointer_down()
      tab.point_at(bar, to_x, 10.0)
      tab.pointer_up()
    }

    expect times_of(tab, bar)
      == "{clock_time(from + moves_from)} to {clock_time(from + length + moves_to)}"
  }
}

test "dragging an empty part of a track moves nothing, even just after a drag" {
  tab = open_tab("/")
  drag(tab, "Edie", 11.0, 12.0)
  drag(tab, "Edie", 16.0, 14.0)
  expect times_of(tab, "Edie's stay") == "11:00 to 13:00"
}

test "a clash goes while the bar is still held, and Escape puts the bar back" {
  tab = open_tab("/")
  choose(tab, "Cleo Ivo")
  expect text_of(tab, ".advice") == "Cleo and Ivo met, so their bars should overlap."
  expect tab.count(css(".clash.gap")) == 1
  start_drag(tab, "Cleo", 10.0, 13.0)
  expect text_of(tab, ".fit") == "Fits 1 of 1 answer"
  expect text_of(tab, ".lane:has(.relation.met) .lane-name") == "Ivo"
  tab.press("escape")
  tab.pointer_up()
  expect times_of(tab, "Cleo's stay") == "9:00 to 11:00"
  expect text_of(tab, ".fit") == "Fits 0 of 1 answer"
}

test "an Escape that puts a bar back keeps the trail, and the next one drops it" {
  tab = open_tab("/")
  trace_ring(tab, "Ivo Lola Edie")
  start_drag(tab, "Cleo", 10.0, 13.0)
  tab.press("escape")
  tab.pointer_up()
  expect times_of(tab, "Cleo's stay") == "9:00 to 11:00" and tab.count(css(".mark.place")) == 3
  tab.press("escape")
  expect tab.count(css(".mark.place")) == 0
}

test "a touch that's interrupted leaves the bar where it was" {
  tab = open_tab("/")
  tab.finger_down("Cleo's stay", 50.0, 10.0)
  tab.finger_move("Cleo's stay", 200.0, 10.0)
  expect times_of(tab, "Cleo's stay") != "9:00 to 11:00"
  tab.cancel_touch()
  expect times_of(tab, "Cleo's stay") == "9:00 to 11:00"
}

test "the keys move and stretch a bar, and bars that only touch don't overlap" {
  tab = open_tab("/")
  choose(tab, "Kofi Gus")
  for _ in 0..3 { tab.press_in("Gus's stay", "right") }
  tab.press("shift+right")
  expect times_of(tab, "Gus's stay") == "11:45 to 14:00"
  expect text_of(tab, ".advice") == "Every answer so far fits this sketch."
  tab.press("right")
  expect text_of(tab, ".advice") == "Gus and Kofi never met, so their bars shouldn't overlap."
}

test "the keys stop at the shortest bar and the day's end, where a cut makes room for itself" {
  tab = open_tab("/?case=bakery-1")
  tab.press_in("Lola's stay", "ctrl+left")
  expect times_of(tab, "Lola's stay") == "15:00 to 17:00"
  for _ in 0..8 { tab.press("shift+left") }
  expect times_of(tab, "Lola's stay") == "15:00 to 15:30"
  for _ in 0..8 { tab.press("right") }
  expect times_of(tab, "Lola's stay") == "16:30 to 17:00"
  tab.click("Cut Lola's bar in two")
  expect times_of(tab, "Lola's stay") == "15:30 to 16:00"
  expect times_of(tab, "Lola's second stay") == "16:30 to 17:00"
  tab.click("Cut Lola's bar in two")
  expect times_of(tab, "Lola's stay") == "15:30 to 17:00" and tab.count("Lola's second stay") == 0
}

test "a clash's line runs from the end of one bar to the start of the other" {
  tab = open_tab("/")
  choose(tab, "Cleo Ivo")
  dots = tab.bounding_boxes(css(".clash circle"))
  (cleo, ivo) = (tab.bounding_box("Cleo's stay"), tab.bounding_box("Ivo's stay"))
  expect dots.size == 2 and dots[0].overlaps(cleo) and dots[1].overlaps(ivo)
  expect dots[0].x + dots[0].width > cleo.x + cleo.width and dots[1].x < ivo.x
}

test "a ring can't be fitted until a bar is cut" {
  tab = open_tab("/")
  ask_among(tab, first_ring)
  expect text_of(tab, ".advice b") == "No unbroken waits can fit these answers."
  tab.click("Cut Ivo's bar in two")
  expect times_of(tab, "Ivo's stay") == "13:00 to 13:45"
  drag(tab, "Ivo", 13.4, 9.4)
  drag(tab, "Ivo", 15.0, 16.0)
  drag(tab, "Edie", 12.0, 15.5)
  expect times_of(tab, "Ivo's second stay") == "14:15 to 16:00"
  expect text_of(tab, ".advice") == "Edie and Ivo never met, so their bars shouldn't overlap."
  drag(tab, "Ivo", 14.25, 15.5)
  expect text_of(tab, ".fit") == "Fits 6 of 6 answers"
  tab.click("Cut Ivo's bar in two")
  expect times_of(tab, "Ivo's stay") == "9:00 to 16:00"
}
