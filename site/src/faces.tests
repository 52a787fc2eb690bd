// Measures, in Chromium, that faces can be seen.
import test_tabs { BoundingBox, css, open_tab, wait }
import ./cases { CaseId }
import ./cast { cast_for }
import ./dealer { deal }
import ./playing { ask_among, follow_hints, trace_ring }

with test_tabs

// The head is the middle half of a portrait.
fn face_in(portrait: BoundingBox) -> BoundingBox {
  (x, y, side) = (portrait.x, portrait.y, portrait.width)
  BoundingBox { x: x + side / 4.0, y: y + side / 4.0, width: side / 2.0, height: side / 2.0 }
}

test "a Cleared stamp covers no face, and none of the words round the web" {
  set_time_limit(3m)
  slug = each(
    "cold-bakery-1",
    "cold-bakery-2",
    "cold-theater-1",
    "cold-theater-2",
    "cold-door-1",
    "cold-door-2",
  )
  tab = open_tab("/?case={slug}")
  follow_hints(tab)
  for width in [320, 390, 1280] {
    tab.resize(width, 740)
    wait(1s)
    faces = tab.bounding_boxes(css(".witness .portrait")).map(face_in)
    words = tab.bounding_boxes(css("h2, .tally, .missing-pairs > *, .speech"))
    stamps = tab.bounding_boxes(css(".stamp"))
    expect stamps.size == faces.size - 1
    expect not stamps.any(stamp => (faces + words).any(box => box.overlaps(stamp)))
    expect not tab.overflows_horizontally(css("html"))
  }
}

test "a ring card's faces are as large as a phone's web has them, and apart, up to a ring of seven" {
  set_time_limit(3m)
  (id, size) = (CaseId { queue: :door, number: 64 }, each(4, 5, 6, 7))
  ring = deal(id).rings.first_where(ring => ring.size == size) else panic("it has each size")
  names = ring.map(person => "{cast_for(id)[person].title}").join(" ")
  tab = open_tab("/?case=door-64")
  ask_among(tab, names)
  trace_ring(tab, names)
  tab.resize(320, 740)
  wait(1s)
  portraits = tab.bounding_boxes(css(".rings .portrait"))
  expect portraits.size == size and not tab.overflows_horizontally(css("html"))
  for place, one in portraits {
    other = portraits[(place + 1) % size]
    expect one.width >= 44.0 and (one.x - other.x).hypot(one.y - other.y) >= one.width + 8.0
  }
}
