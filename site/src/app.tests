import random
import shading { Vec2, vec2 }
import test_tabs {
  BoundingBox, BrowserTab, TestColor, css, open_blank_tab, open_tab, role, wait, becomes_true,
}
import ./page_tests/pixels {
  color_of, colors_of, is_berry, is_black_water, is_crimson, is_cyan, is_foam, is_sand,
  shows_fruit_around, shows_near,
}
import ./page_tests/viewer {
  born_in, draw_a_frame, follow_from_list, follow_to_a_feast, is_inside, only_the_notice,
  without_gpu, gauges, messages, open_river, point_to, river, season_line, skip_ahead, touch,
}

with test_tabs

test "a browser with no GPU is told why there's no picture" {
  tab = open_tab("/")
  wait(100ms)
  expect tab.is_visible("This page needs WebGPU.")
}

test "the page with no GPU says nothing else, however it's pressed" {
  tab = open_blank_tab()
  tab.resize(1280, 720)
  tab.visit("/")
  wait(100ms)
  for key in ["2", "1"] {
    touch(tab, vec2(80, 1.25))
    expect tab.screen().trim() == only_the_notice
    tab.press(key)
  }
}

test "the world goes on as it was after the GPU is lost, and after the window is turned" {
  set_time_limit(5m)
  tab = open_river()
  tab.click("Sandbar")
  touch(tab, vec2(60, 30))
  skip_ahead(tab, 2s)
  tab.lose_gpu(missing_for: 1s)
  wait(2500ms)
  expect is_sand(color_of(tab, vec2(60, 30)))

  tab.resize(360, 640)
  wait(300ms)
  expect is_sand(color_of(tab, vec2(60, 30))) and is_black_water(color_of(tab, vec2(4, 24)))
}

test "no press or key does anything behind the notice, and they work again when the GPU is back" {
  set_time_limit(5m)
  tab = open_river()
  tab.click("Sandbar")
  without_gpu(tab, () => {
    touch(tab, vec2(60, 30))
    tab.focus(river)
    for key in ["up", "up", "up", "space", "left", "enter", "p", "h", "1", "3"] { tab.press(key) }
  })

  expect tab.texts(css("[aria-pressed=true]")) == ["Sandbar"]

  // The aim has never been moved, so it's in the middle.
  tab.press("enter")
  skip_ahead(tab, 2s)
  expect is_sand(color_of(tab, vec2(80, 45)))
  expect not is_sand(color_of(tab, vec2(60, 30))) and not is_sand(color_of(tab, vec2(80, 36)))
}

test "a drag scatters nothing behind the notice, and can be let go there" {
  set_time_limit(5m)
  tab = open_river()
  point_to(tab, vec2(132, 20))
  tab.pointer_down()
  without_gpu(tab, () => {
    point_to(tab, vec2(148, 30))
    tab.pointer_up()
  })

  point_to(tab, vec2(147, 30))
  skip_ahead(tab, 500ms)
  expect shows_fruit_around(tab, vec2(132, 20)) and not shows_fruit_around(tab, vec2(148, 30))
}

test "a message that's raised just before the notice isn't left beside it" {
  set_time_limit(5m)
  tab = open_river(is_drawn: false)
  tab.lose_gpu()
  wait(1500ms)
  touch(tab, vec2(80, 3))
  expect tab.is_visible("Fruit has to fall on the water.")
  wait(1s)
  expect tab.screen().trim() == only_the_notice
}

test "nothing moves during a pause, and a hurry makes up the time" {
  set_time_limit(20m)
  tab = open_river()
  tab.click("Pause")
  tab.click("Sandbar")
  touch(tab, vec2(60, 30))
  skip_ahead(tab, 2s)
  expect not is_sand(color_of(tab, vec2(60, 30)))

  // A sandbar takes a second and a half to rise, and breaks the surface about halfway.
  tab.click("Pause")
  tab.click("Hurry")
  wait(500ms)
  expect is_sand(color_of(tab, vec2(60, 30)))
}

fn expect_card_fits(tab: BrowserTab, words: Str) {
  tab.click("Pause")
  for (width, height) in [(320, 568), (390, 800), (390, 844), (640, 360), (844, 330)] {
    tab.resize(width, height)
    card = tab.bounding_box(css(".fish-card"))
    expect tab.has_text(css(".fish-card"), words)
    expect is_inside(card, BoundingBox { x: 0.0, y: 0.0, width: F64(width), height: F64(height) })
    expect tab.bounding_boxes(css(".fish-card p")).all(line => is_inside(line, card))
    expect not tab.overflows_horizontally(css(".fish-card p"))
    expect not card.overlaps(tab.bounding_box(css("header")))
    expect not card.overlaps(tab.bounding_box(css("[role=toolbar]")))
    expect_panels_fit(tab, width, height)
  }
}

fn panels(tab: BrowserTab) -> List<BoundingBox> {
  tab.bounding_boxes(css(".glass")).filter(panel => panel.width > 0)
}

fn expect_panels_fit(tab: BrowserTab, width: Int, height: Int) {
  (window, boxes) =
    (BoundingBox { x: 0.0, y: 0.0, width: F64(width), height: F64(height) }, panels(tab))
  expect (window, boxes.filter(panel => not is_inside(panel, window))) == (window, [])
  expect (window, boxes.filter(panel => boxes.count(other => other.overlaps(panel)) > 1))
    == (window, [])
  expect not tab.overflows_horizontally(css(".glass"))
}

test "in a small window no panel runs off the screen or covers another, whatever is open" {
  set_time_limit(10m)
  (width, height) = each((320, 568), (390, 844), (844, 330))
  tab = open_river(width: width, height: height, is_drawn: false, has_touch: each(false, true))
  expect panels(tab).size == 6
  for tool in ["Fruit", "Sandbar", "Follow"] {
    tab.click(tool)
    expect_panels_fit(tab, width, height)
    if width == 390 {
      expect panels(tab).sum(panel => panel.width * panel.height) <= 390 * 844 / 3.0
    }
  }

  // The list scrolls to its last row if it has to. The headstanders' card has the longest title.
  tab.click("Shoals")
  expect_panels_fit(tab, width, height)
  tab.click("headstanders")
  expect_panels_fit(tab, width, height)
  tab.click("jaraquis")
  expect tab.texts(css(".fish-card h2")) == ["A jaraqui, at home in brown water"]
  tab.click("Shoals")
  expect_panels_fit(tab, width, height)

  // A sandbar that's tried on the spit gets a message.
  tab.click("Stop following")
  tab.click("Sandbar")
  touch(tab, vec2(0.5, 45))
  wait(500ms)
  expect is_inside(tab.bounding_box(css(".toast")), tab.bounding_box(river))
}

// A unit of the river is eight pixels.
test "at 1280 x 720 the whole list shows, and no panel covers the first sandbar's lee" {
  set_time_limit(5m)
  tab = open_river(width: 1280, height: 720, is_drawn: false, has_touch: each(false, true))
  lee = BoundingBox { x: 104 * 8.0, y: 30 * 8.0, width: 56 * 8.0, height: 32 * 8.0 }
  tab.click("headstanders")
  for tool in ["Fruit", "Sandbar", "Follow"] {
    tab.click(tool)
    expect panels(tab).size == 7 and panels(tab).filter(panel => panel.overlaps(lee)) == []
    expect_panels_fit(tab, 1280, 720)
  }

  (list, rows) = (tab.bounding_box(css(".shoals")), tab.bounding_boxes(css(".shoals tbody tr")))
  expect rows.size == 8 and rows.all(row => is_inside(row, list))
  expect not tab.overflows_horizontally(css(".shoals > div"))

  // The panels are closest together on either side of the width at which they move.
  for (width, height) in [(1100, 481), (1099, 481), (701, 481)] {
    tab.resize(width, height)
    expect_panels_fit(tab, width, height)
  }
}

test "the card's longest line fits, on an upright phone too" {
  set_time_limit(5m)
  tab = follow_to_a_feast()
  expect becomes_true(10s, () => tab.has_text(css(".fish-card"), "It meets nothing worse"))
  expect_card_fits(tab, "that it's already in.")
}

// Its shoal tries to cross by the new sandbar, whose lee is all in the black river.
test "the card says when a fish is drawing back, and that fits a phone too" {
  set_time_limit(5m)
  line = "Its course: nowhere is worth going, so it's drawing back to the brown river."
  tab = open_river(is_drawn: false)
  tab.click("Sandbar")
  touch(tab, vec2(40, 22))
  tab.click("Follow")
  touch(tab, vec2(40, 64))
  expect tab.has_text(css(".fish-card"), "against strain 0.")
  expect becomes_true(1m, () => tab.is_visible(line))
  expect tab.has_text(css(".fish-card"), "Passed up: ")
  expect_card_fits(tab, line)
}

// Where Feed is in each of three small windows, and the height of the line on the fish's course.
fn feed_on_phones(tab: BrowserTab) -> List<(BoundingBox, F64)> {
  [(320, 568), (390, 844), (844, 330)].map(((width, height)) => {
    tab.resize(width, height)
    expect_panels_fit(tab, width, height)
    expect is_inside(tab.bounding_box("Feed"), tab.bounding_box(css(".fish-card")))
    (tab.bounding_box("Feed"), tab.bounding_boxes(css(".fish-card p"))[0].height)
  })
}

test "Feed stays in one place on a phone, however the card's lines wrap" {
  set_time_limit(10m)
  tab = follow_to_a_feast(has_touch: each(false, true))
  short = feed_on_phones(tab)
  wait_for_longest_line(tab)
  for k, (feed, line_height) in feed_on_phones(tab) {
    expect feed == short[k].0 and line_height > short[k].1
  }
}

// Every part of the card is inside it, with nothing cut off or scrolled out of sight.
fn expect_card_readable(tab: BrowserTab, width: Int, height: Int) {
  card = tab.bounding_box(css(".fish-card"))
  parts = tab.bounding_boxes(css(".fish-card :is(h2, dt, dd, p, .feeding > *)"))
  expect (width, height, parts.filter(part => not is_inside(part, card))) == (width, height, [])
  expect (width, height, parts.filter(part => parts.count(other => other.overlaps(part)) > 1))
    == (width, height, [])
  sums = tab.bounding_box(css(".sums"))
  expect (width, height, tab.bounding_boxes(css(".sums p")).all(line => is_inside(line, sums)))
    == (width, height, true)
}

// Where Feed is in each of these windows, which is the same with the list folded or open.
fn feed_in(tab: BrowserTab, windows: [(Int, Int)]) -> List<BoundingBox> {
  var places = List<List<BoundingBox>>()
  for _ in 0..2 {
    places.push(windows.map(((width, height)) => {
      tab.resize(width, height)
      expect_panels_fit(tab, width, height)
      expect_card_readable(tab, width, height)
      tab.bounding_box("Feed")
    }))

    tab.click("Shoals")
  }

  expect places[0] == places[1]
  places[0]
}

fn wait_for_longest_line(tab: BrowserTab) {
  line = "It meets nothing worse than the strain 98 that it's already in."
  expect becomes_true(10s, () => tab.has_text(css(".fish-card"), line))
}

test "on a small phone that's on its side, Feed stays put and the card keeps off the toolbar" {
  set_time_limit(10m)
  (tab, windows) =
    (follow_to_a_feast(has_touch: true), [(568, 300), (568, 320), (740, 300), (844, 300)])
  before = feed_in(tab, windows)
  wait_for_longest_line(tab)
  expect feed_in(tab, windows) == before
}

// The windows on each side of every size at which the layout changes, and others at random. They're
// all within README.md's limits.
fn all_kinds_of_window(seed: Int) -> List<(Int, Int)> {
  var rng = random.new(seed)
  edges = [320, 440, 441, 568, 700, 701, 1099, 1100].flat_map(
    width => [300, 480, 481, 568, 1100].map(height => (width, height))
  )
  others = List.filled_by(24, _ => (320 + rng.below(900), 300 + rng.below(500)))
  (edges + others + [(3840, 300), (3840, 2160)]).filter(
    ((width, height)) => width >= 568 or height >= 568
  )
}

test "in any window, Feed stays put, the card can be read and no panel covers another" {
  set_time_limit(20m)
  (has_touch, seed) = each((false, 1), (true, 2))
  (tab, windows) = (follow_to_a_feast(has_touch: has_touch), all_kinds_of_window(seed))
  before = feed_in(tab, windows)

  // The tools' hints aren't all the same length.
  tab.resize(640, 360)
  tab.click("Sandbar")
  wait_for_longest_line(tab)
  expect feed_in(tab, windows) == before

  // The headstanders' card has the longest title.
  follow_from_list(tab, :headstanders)
  expect feed_in(tab, windows) == before

  tab.click("Stop following")
  tab.click("Shoals")
  for (width, height) in windows {
    tab.resize(width, height)
    expect_panels_fit(tab, width, height)
  }
}
