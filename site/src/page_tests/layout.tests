// Where the panels go, in every kind of window that README.md allows.
import random
import shading { vec2 }
import test_tabs { BoundingBox, BrowserTab, becomes_true, css, wait }
import ./viewer { follow_from_list, follow_to_a_feast, is_inside, open_river, river, touch }

with test_tabs

// ## The windows

// Three are upright, and the rest are on their sides.
const phones: List<(Int, Int)> = [
  (320, 568), (390, 800), (390, 844), (640, 360), (844, 330), (568, 300), (568, 320), (740, 300),
  (844, 300),
]

// The windows on each side of every size at which the layout changes, and others at random. They're
// all within README.md's limits.
fn all_kinds_of_window(seed: Int) -> List<(Int, Int)> {
  var rng = random.new(seed)
  edges = [320, 440, 441, 568, 700, 701, 1099, 1100].flat_map(
    width => [300, 480, 481, 568, 1100].map(height => (width, height))
  )
  others = List.filled_by(24, _ => (320 + rng.below(900), 300 + rng.below(500)))
  (edges + others + [(3840, 300), (3840, 2160)]).filter(
    ((width, height)) => width >= 568 or height >= 568
  )
}

// ## What has to hold in any of them

fn panels(tab: BrowserTab) -> List<BoundingBox> {
  tab.bounding_boxes(css(".glass")).filter(panel => panel.width > 0)
}

// Those of the boxes that stick out of the frame, or lie on another.
fn misplaced(boxes: [BoundingBox], frame: BoundingBox) -> List<BoundingBox> {
  boxes.filter(one => not is_inside(one, frame) or boxes.count(other => other.overlaps(one)) > 1)
}

// Resizes the window. No panel runs off it or covers another, and the card, if it's open, has
// nothing that's cut off or scrolled out of sight.
fn expect_fit(tab: BrowserTab, width: Int, height: Int) {
  tab.resize(width, height)
  window = BoundingBox { x: 0.0, y: 0.0, width: F64(width), height: F64(height) }
  expect (window, misplaced(panels(tab), window)) == (window, [])
  expect (window, tab.overflows_horizontally(css(".glass, .fish-card p"))) == (window, false)
  if tab.count(css(".fish-card")) == 0 { return }

  card = tab.bounding_box(css(".fish-card"))
  parts = tab.bounding_boxes(css(".fish-card :is(h2, dt, dd, p, .feeding > *)"))
  (sums, lines) = (tab.bounding_box(css(".sums")), tab.bounding_boxes(css(".sums p")))
  expect (window, misplaced(parts, card) + misplaced(lines, sums)) == (window, [])
  expect (window, card.overlaps(tab.bounding_box(css("main > header")))) == (window, false)
}

// Tries each window with the list folded and open, and returns where Feed is, which is the same in
// both.
fn feed_places(tab: BrowserTab, windows: [(Int, Int)]) -> List<BoundingBox> {
  var places = List<List<BoundingBox>>()
  for _ in 0..2 {
    places.push(windows.map(((width, height)) => {
      expect_fit(tab, width, height)
      tab.bounding_box("Feed")
    }))

    tab.click("Shoals")
  }

  expect places[0] == places[1]
  places[0]
}

// ## The panels

test "in a small window no panel runs off the screen or covers another, whatever is open" {
  set_time_limit(10m)
  (width, height) = each((320, 568), (390, 844), (844, 330))
  tab = open_river(width: width, height: height, is_drawn: false, has_touch: each(false, true))
  expect panels(tab).size == 6
  for tool in ["Fruit", "Sandbar", "Follow"] {
    tab.click(tool)
    expect_fit(tab, width, height)
    if width == 390 {
      expect panels(tab).sum(panel => panel.width * panel.height) <= 390 * 844 / 3.0
    }
  }

  // The list scrolls to its last row if it has to. The headstanders' card has the longest title.
  tab.click("Shoals")
  expect_fit(tab, width, height)
  tab.click("headstanders")
  expect_fit(tab, width, height)
  tab.click("jaraquis")
  expect tab.texts(css(".fish-card h2")) == ["A jaraqui, at home in brown water"]
  tab.click("Shoals")
  expect_fit(tab, width, height)

  // A sandbar that's tried on the spit gets a message.
  tab.click("Stop following")
  tab.click("Sandbar")
  touch(tab, vec2(0.5, 45))
  wait(500ms)
  expect is_inside(tab.bounding_box(css(".toast")), tab.bounding_box(river))
}

// A unit of the river is eight pixels.
test "at 1280 x 720 the whole list shows, and no panel covers the first sandbar's lee" {
  set_time_limit(5m)
  tab = open_river(width: 1280, height: 720, is_drawn: false, has_touch: each(false, true))
  lee = BoundingBox { x: 104 * 8.0, y: 30 * 8.0, width: 56 * 8.0, height: 32 * 8.0 }
  tab.click("headstanders")
  for tool in ["Fruit", "Sandbar", "Follow"] {
    tab.click(tool)
    expect panels(tab).size == 7 and panels(tab).filter(panel => panel.overlaps(lee)) == []
    expect_fit(tab, 1280, 720)
  }

  (list, rows) = (tab.bounding_box(css(".shoals")), tab.bounding_boxes(css(".shoals tbody tr")))
  expect rows.size == 8 and rows.all(row => is_inside(row, list))
  expect not tab.overflows_horizontally(css(".shoals > div"))

  // The panels are closest together on either side of the width at which they move.
  for (width, height) in [(1100, 481), (1099, 481), (701, 481)] { expect_fit(tab, width, height) }
}

// ## The card, as its lines change

fn wait_for_longest_line(tab: BrowserTab) {
  line = "It meets nothing worse than the strain 98 that it's already in."
  expect becomes_true(10s, () => tab.has_text(css(".fish-card"), line))
}

// The height of the line on the fish's course, in three windows where the longest has to wrap.
fn course_heights(tab: BrowserTab) -> List<F64> {
  [(320, 568), (390, 844), (844, 330)].map(((width, height)) => {
    tab.resize(width, height)
    tab.bounding_boxes(css(".fish-card p"))[0].height
  })
}

test "on a phone the card's longest line fits, and Feed stays put as it wraps" {
  set_time_limit(10m)
  tab = follow_to_a_feast(has_touch: each(false, true))
  (before, short) = (feed_places(tab, phones), course_heights(tab))
  wait_for_longest_line(tab)
  expect feed_places(tab, phones) == before
  for k, height in course_heights(tab) { expect height > short[k] }
  expect tab.has_text(css(".fish-card"), "that it's already in.")
}

// Its shoal tries to cross by the new sandbar, whose lee is all in the black river.
test "the card says when a fish is drawing back, and that fits a phone too" {
  set_time_limit(5m)
  line = "Its course: nowhere is worth going, so it's drawing back to the brown river."
  tab = open_river(is_drawn: false)
  tab.click("Sandbar")
  touch(tab, vec2(40, 22))
  tab.click("Follow")
  touch(tab, vec2(40, 64))
  expect tab.has_text(css(".fish-card"), "against strain 0.")
  expect becomes_true(1m, () => tab.is_visible(line))
  expect tab.has_text(css(".fish-card"), "Passed up: ")
  tab.click("Pause")
  for (width, height) in phones {
    expect_fit(tab, width, height)
    expect tab.is_visible(line)
  }
}

test "in any window, Feed stays put, the card can be read and no panel covers another" {
  set_time_limit(20m)
  (has_touch, seed) = each((false, 1), (true, 2))
  (tab, windows) = (follow_to_a_feast(has_touch: has_touch), all_kinds_of_window(seed))
  before = feed_places(tab, windows)

  // The tools' hints aren't all the same length.
  tab.resize(640, 360)
  tab.click("Sandbar")
  wait_for_longest_line(tab)
  expect feed_places(tab, windows) == before

  // The headstanders' card has the longest title.
  follow_from_list(tab, :headstanders)
  expect feed_places(tab, windows) == before

  tab.click("Stop following")
  tab.click("Shoals")
  for (width, height) in windows { expect_fit(tab, width, height) }
}
