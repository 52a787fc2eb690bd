import test_tabs { BrowserTab, css, open_blank_tab, open_tab, wait }
import ./playing { accuse, text_of }

with test_tabs

fn replaying() -> BrowserTab {
  tab = open_tab("/")
  accuse(tab, "Ivo")
  tab
}

// The names of those in the picture's queue, from front to back.
fn line(tab: BrowserTab) -> Text {
  List
    .filled_by(7, place => text_of(tab, `.walker.here[data-place="` + "{place}" + `"] text`))
    .join(" ")
    .trim()
}

test "the day replays by itself, stops at closing time, and can be played again" {
  tab = replaying()
  expect text_of(tab, ".caption") == "In the queue: Ivo."
  wait(30s)
  expect text_of(tab, ".clock") == "17:00"
  expect text_of(tab, ".caption") == "A whole day's queue, and Ivo got the last cake."
  tab.click("Play")
  wait(1s)
  tab.click("Pause")
  paused_at = text_of(tab, ".clock")
  wait(5s)
  expect paused_at.starts_with("9:") and text_of(tab, ".clock") == paused_at
}

test "scrubbing pauses, and shows who was there and where the prize was" {
  tab = replaying()
  tab.type("Time of day", "95")
  wait(2s)
  expect text_of(tab, ".clock") == "10:35" and line(tab) == "Ivo Kofi Lola"
  expect tab.count(css(".walker .prize")) == 0
  expect tab.count(css(".display.gone, .thief.peeking")) == 0

  tab.type("Time of day", "240")
  expect line(tab) == "Edie Hana Cleo Gus"
  expect text_of(tab, ".caption") == "Ivo takes the last cake!"
  expect tab.count(css(".display.lifted, .thief.peeking")) == 2
  expect tab.attribute(css(".playhead"), "x1") == "50%"

  tab.type("Time of day", "325")
  expect line(tab) == "Cleo Gus Ivo"
  expect tab.count(css(".display.gone")) == 1
  expect text_of(tab, ".walker:has(.prize) text") == "Ivo"
}

test "with reduced motion, the day waits for Play" {
  tab = open_blank_tab()
  tab.set_reduced_motion(true)
  tab.visit("/?case=bakery-1")
  accuse(tab, "Ivo")
  wait(2s)
  expect text_of(tab, ".clock") == "9:00"
  tab.click("Play")
  wait(2s)
  expect text_of(tab, ".clock") > "9:00" and tab.is_visible("Pause")
}

test "each caption lasts from the first minute of its part of the day to the last" {
  tab = replaying()
  for (minute, time, caption) in [
    (99, "10:39", "In the queue: Ivo, Kofi and Lola."),
    (100, "10:40", "Ivo slips away, round the back."),
    (154, "11:34", "Ivo slips away, round the back."),
    (155, "11:35", "Who's that in the window?"),
    (265, "13:25", "The others wait on, and notice nothing."),
    (319, "14:19", "The others wait on, and notice nothing."),
    (320, "14:20", "Ivo is back in line, with the last cake."),
    (409, "15:49", "Ivo is back in line, with the last cake."),
    (410, "15:50", "Ivo strolls off with the last cake."),
  ] {
    tab.type("Time of day", "{minute}")
    expect text_of(tab, ".clock") == time and text_of(tab, ".caption") == caption
  }
}

// Scrolls, as far as the page allows, until Accuse is this far below the window's top edge.
fn scroll_accuse_to(tab: BrowserTab, y: F64) {
  tab.hover("Accuse")
  tab.scroll_by("Accuse", 0.0, tab.bounding_box("Accuse").y - y)
  wait(1s)
}

// Layout is in fractions of a pixel, and scrolling in whole ones.
fn is_in_view(tab: BrowserTab, selector: Str, window_height: Int) -> Bool {
  box = tab.bounding_box(css(selector))
  box.y > -1.0 and box.y + box.height < F64(window_height) + 1.0
}

test "on a phone, the street and the verdict's headline are in view as the day begins" {
  (slug, name, height, accuse_at) = each(
    ("bakery-1", "Ivo", 664, 314.0),
    ("cold-bakery-1", "Kofi", 844, 404.0),
    ("cold-bakery-1", "Kofi", 664, 626.0),
  )
  tab = open_tab("/?case={slug}")
  tab.resize(390, height)
  scroll_accuse_to(tab, accuse_at)
  expect (tab.bounding_box("Accuse").y - accuse_at).abs() < 1.0
  accuse(tab, name)
  expect text_of(tab, ".verdict h2") == "It was {name}, but you didn't prove it."
  expect is_in_view(tab, ".street", height) and is_in_view(tab, ".verdict h2", height)
}

test "in any window, scrolled anywhere, the day begins in view, with the headline if both fit" {
  set_time_limit(2m)
  (width, height) = each((320, 480), (390, 664), (667, 320), (844, 390), (1280, 600))
  tab = open_tab("/?case=cold-door-1")
  tab.resize(width, height)
  match each("at the top", "at the bottom", "in another tab", "played again", "reloaded") {
    "at the top" => {
      scroll_accuse_to(tab, 0.0)
      accuse(tab, "Ada")
    }
    "at the bottom" => {
      scroll_accuse_to(tab, F64(height - 40))
      accuse(tab, "Ada")
    }
    "in another tab" => {
      tab.scroll_by(css(".no-rings p"), 0.0, 2000.0)
      accuse(open_tab("/?case=cold-door-1"), "Ada")
    }
    "played again" => {
      accuse(tab, "Ada")
      tab.type("Time of day", "480")
      tab.scroll_by("Play", 0.0, tab.bounding_box("Play").y)
      tab.click("Play")
    }
    else => {
      accuse(tab, "Ada")
      tab.scroll_by("Start over", 0.0, 2000.0)
      tab.reload()
    }
  }

  wait(100ms)
  (street, headline) = (tab.bounding_box(css(".street")), tab.bounding_box(css(".verdict h2")))
  expect is_in_view(tab, ".street", height)
  if headline.y + headline.height - street.y <= F64(height) {
    expect is_in_view(tab, ".verdict h2", height)
  }
}
