// What a closed case shows besides its verdict: the real day, and the ways on from it.
import test_tabs { css, open_tab, role }
import ./cases { CaseId }
import ./cast { cast_for }
import ./dealer { deal }
import ./playing { accuse }
import ./timeline { clock_time }

with test_tabs

test "even a wrong name is shown the real day" {
  tab = open_tab("/")
  accuse(tab, "Gus")
  expect tab.count(css(".bar")) == 8
  for label in ["Ivo, 9:00 to 10:40", "Ivo, 14:20 to 15:50", "Gus, 13:00 to 15:50"] {
    expect tab.is_visible(css(`.bar[aria-label="` + label + `"]`))
  }
}

// The cases are pinned as native code deals them, so the page's JavaScript has to deal the same.
test "a link opens the same day in the page as in the dealer's tests" {
  slug = "{each("bakery", "theater", "door")}-{each(2, 9999)}"
  id = CaseId.parse(slug) else panic("it's a case's name")
  (day, cast) = (deal(id).day, cast_for(id))
  tab = open_tab("/?case={slug}")
  accuse(tab, cast[0].title)
  expect tab.count(css(".bar")) == id.queue.people + 1
  for person, character in cast {
    for stay in day.stays_of(person) {
      label = "{character.title}, {clock_time(stay.from)} to {clock_time(stay.to)}"
      expect tab.is_visible(role(:img, label))
    }
  }
}

test "on a phone, the next case and a fresh start both open at the top" {
  tab = open_tab("/")
  tab.resize(360, 560)
  accuse(tab, "Gus")
  tab.click(each("Next case", "Start over"))
  expect tab.bounding_box(css("h1")).y >= 0.0
}

test "a link to the case can be copied" {
  tab = open_tab("/")
  accuse(tab, "Gus")
  tab.click("Copy link")
  expect (tab.copied() else "").ends_with("/?case=bakery-1")
}
