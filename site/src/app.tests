import random
import shading { Vec2, vec2 }
import test_tabs {
  BoundingBox, BrowserTab, TestColor, css, open_blank_tab, open_tab, role, wait, becomes_true,
}
import ./life/species { Species }
import ./page_tests/pixels {
  color_of, colors_of, is_berry, is_black_water, is_crimson, is_cyan, is_foam, is_sand,
  shows_fruit_around, shows_near,
}
import ./page_tests/viewer {
  born_in, draw_a_frame, gauges, messages, open_river, point_to, river, season_line, skip_ahead,
  touch,
}
import ./ui/reading { adds_up }

with test_tabs

test "a browser with no GPU is told why there's no picture" {
  tab = open_tab("/")
  wait(100ms)
  expect tab.is_visible("This page needs WebGPU.")
}

// A screen's first line is its address.
const only_the_notice = "at /\nThis page needs WebGPU."

test "the page with no GPU says nothing else, however it's pressed" {
  tab = open_blank_tab()
  tab.resize(1280, 720)
  tab.visit("/")
  wait(100ms)
  for key in ["2", "1"] {
    touch(tab, vec2(80, 1.25))
    expect tab.screen().trim() == only_the_notice
    tab.press(key)
  }
}

test "the world goes on as it was after the GPU is lost, and after the window is turned" {
  set_time_limit(5m)
  tab = open_river()
  tab.click("Sandbar")
  touch(tab, vec2(60, 30))
  skip_ahead(tab, 2s)
  tab.lose_gpu(missing_for: 1s)
  wait(2500ms)
  expect is_sand(color_of(tab, vec2(60, 30)))

  tab.resize(360, 640)
  wait(300ms)
  expect is_sand(color_of(tab, vec2(60, 30))) and is_black_water(color_of(tab, vec2(4, 24)))
}

// The page looks for a GPU every two seconds, and shows the notice once it has found none.
fn without_gpu(tab: BrowserTab, meddle: fn()) {
  tab.set_gpu_drawing(false)
  tab.lose_gpu(missing_for: 3s)
  wait(2500ms)
  expect tab.is_visible("This page needs WebGPU.")
  meddle()
  expect tab.screen().trim() == only_the_notice
  wait(2s)
}

test "no press or key does anything behind the notice, and they work again when the GPU is back" {
  set_time_limit(5m)
  tab = open_river()
  tab.click("Sandbar")
  without_gpu(tab, () => {
    touch(tab, vec2(60, 30))
    tab.focus(river)
    for key in ["up", "up", "up", "space", "left", "enter", "p", "h", "1", "3"] { tab.press(key) }
  })

  expect tab.texts(css("[aria-pressed=true]")) == ["Sandbar"]

  // The aim has never been moved, so it's in the middle.
  tab.press("enter")
  skip_ahead(tab, 2s)
  expect is_sand(color_of(tab, vec2(80, 45)))
  expect not is_sand(color_of(tab, vec2(60, 30))) and not is_sand(color_of(tab, vec2(80, 36)))
}

test "a drag scatters nothing behind the notice, and can be let go there" {
  set_time_limit(5m)
  tab = open_river()
  point_to(tab, vec2(132, 20))
  tab.pointer_down()
  without_gpu(tab, () => {
    point_to(tab, vec2(148, 30))
    tab.pointer_up()
  })

  point_to(tab, vec2(147, 30))
  skip_ahead(tab, 500ms)
  expect shows_fruit_around(tab, vec2(132, 20)) and not shows_fruit_around(tab, vec2(148, 30))
}

test "a message that's raised just before the notice isn't left beside it" {
  set_time_limit(5m)
  tab = open_river(is_drawn: false)
  tab.lose_gpu()
  wait(1500ms)
  touch(tab, vec2(80, 3))
  expect tab.is_visible("Fruit has to fall on the water.")
  wait(1s)
  expect tab.screen().trim() == only_the_notice
}

test "nothing moves during a pause, and a hurry makes up the time" {
  set_time_limit(20m)
  tab = open_river()
  tab.click("Pause")
  tab.click("Sandbar")
  touch(tab, vec2(60, 30))
  skip_ahead(tab, 2s)
  expect not is_sand(color_of(tab, vec2(60, 30)))

  // A sandbar takes a second and a half to rise, and breaks the surface about halfway.
  tab.click("Pause")
  tab.click("Hurry")
  wait(500ms)
  expect is_sand(color_of(tab, vec2(60, 30)))
}

test "following a fish shows its card, which keeps up with it" {
  set_time_limit(5m)
  tab = open_river(is_drawn: false)
  tab.click("Follow")
  touch(tab, vec2(40, 64))
  expect tab.texts(css(".fish-card h2")) == ["A pacu, at home in brown water"]
  expect tab.count(css(".strip span")) == 120

  // The strips' ends are labeled, and their newest entries are on the right.
  expect tab.texts(css(".time-axis span")) == ["2 minutes ago", "now"]
  (strip, now) = (
    tab.bounding_box(css(".strip:first-of-type span:last-child")),
    tab.bounding_box(css(".time-axis span:last-child")),
  )
  expect (strip.x + strip.width - now.x - now.width).abs() < 1

  // Two seconds are four beats, and the upkeep for each is 3.
  energy = tab.texts(css(".energy span"))[0].to_int() else 0
  wait(2s)
  expect energy is 1097 | 1100 and tab.texts(css(".energy span")) == ["{energy - 12}"]
  expect tab.has_text(css(".fish-card"), "against strain 0.")

  // The brown pasture now holds about 6,240.
  expect tab.has_text(css(".fish-card"), "Its course: food 14 + ")

  tab.click("Stop following")
  expect tab.count(css(".fish-card")) == 0
}

// This window has more pixels than the picture may, and the smaller picture rounds to a square, in
// which the river runs to the right. It's too large to draw in software.
test "in a window that's only just upright, a press picks the fish that's drawn under it" {
  set_time_limit(5m)
  tab = open_river(width: 2000, height: 2001, is_drawn: false)
  expect tab.attribute(river, "width") == "1612" and tab.attribute(river, "height") == "1612"

  // A unit is 12.5 pixels, and the top of the window is at y = -35.
  tab.click("Follow")
  tab.point_at(river, 40 * 12.5, (64 + 35) * 12.5)
  tab.pointer_down()
  expect tab.texts(css(".fish-card h2")) == ["A pacu, at home in brown water"]
}

// Heaps fruit just inside the brown river, and follows a tetra that will leap for it.
fn follow_to_a_feast() -> BrowserTab {
  tab = open_river(is_drawn: false)
  wait(2s)
  for _ in 0..4 { touch(tab, vec2(30, 51)) }
  tab.click("Follow")
  touch(tab, vec2(26, 32))
  expect tab.texts(css(".fish-card h2")) == ["A tetra, at home in black water"]
  tab
}

// Whether the card's strip of water ends in this color.
fn was_last_in(tab: BrowserTab, color: Str) -> Bool {
  (tab.attribute(css(".strip:first-of-type span:last-child"), "style") else "").contains(color)
}

test "the card agrees with a fish that leaps for a feast, until it's back in black water" {
  set_time_limit(5m)
  tab = follow_to_a_feast()
  var lines = List<Text>(), has_crossed = false, is_back = false
  for _ in 0..40 {
    wait(500ms)
    lines.append(tab.texts(css(".fish-card p")))
    if was_last_in(tab, "rgb(216, 176, 122)") { has_crossed = true }
    is_back = has_crossed and was_last_in(tab, "rgb(11, 21, 30)")
    if is_back { break }
  }

  expect is_back
  expect not lines.has("Nothing tempts it to cross.") and lines.has("It has passed nothing up.")
  expect lines.filter(line => not adds_up(line)) == []
}

fn is_inside(inner: BoundingBox, outer: BoundingBox) -> Bool {
  outer.x <= inner.x
    and inner.x + inner.width <= outer.x + outer.width
    and outer.y <= inner.y
    and inner.y + inner.height <= outer.y + outer.height
}

fn expect_card_fits(tab: BrowserTab, words: Str) {
  tab.click("Pause")
  for (width, height) in [(320, 568), (390, 800), (390, 844), (640, 360), (844, 330)] {
    tab.resize(width, height)
    card = tab.bounding_box(css(".fish-card"))
    expect tab.has_text(css(".fish-card"), words)
    expect is_inside(card, BoundingBox { x: 0.0, y: 0.0, width: F64(width), height: F64(height) })
    expect tab.bounding_boxes(css(".fish-card p")).all(line => is_inside(line, card))
    expect not tab.overflows_horizontally(css(".fish-card p"))
    expect not card.overlaps(tab.bounding_box(css("header")))
    expect not card.overlaps(tab.bounding_box(css("[role=toolbar]")))
    expect_panels_fit(tab, width, height)
  }
}

fn panels(tab: BrowserTab) -> List<BoundingBox> {
  tab.bounding_boxes(css(".glass")).filter(panel => panel.width > 0)
}

fn expect_panels_fit(tab: BrowserTab, width: Int, height: Int) {
  (window, boxes) =
    (BoundingBox { x: 0.0, y: 0.0, width: F64(width), height: F64(height) }, panels(tab))
  expect (window, boxes.filter(panel => not is_inside(panel, window))) == (window, [])
  expect (window, boxes.filter(panel => boxes.count(other => other.overlaps(panel)) > 1))
    == (window, [])
  expect not tab.overflows_horizontally(css(".glass"))
}

test "in a small window no panel runs off the screen or covers another, whatever is open" {
  set_time_limit(10m)
  (width, height) = each((320, 568), (390, 844), (844, 330))
  tab = open_river(width: width, height: height, is_drawn: false, has_touch: each(false, true))
  expect panels(tab).size == 6
  for tool in ["Fruit", "Sandbar", "Follow"] {
    tab.click(tool)
    expect_panels_fit(tab, width, height)
    if width == 390 {
      expect panels(tab).sum(panel => panel.width * panel.height) <= 390 * 844 / 3.0
    }
  }

  // The list scrolls to its last row if it has to. The headstanders' card has the longest title.
  tab.click("Shoals")
  expect_panels_fit(tab, width, height)
  tab.click("headstanders")
  expect_panels_fit(tab, width, height)
  tab.click("jaraquis")
  expect tab.texts(css(".fish-card h2")) == ["A jaraqui, at home in brown water"]
  tab.click("Shoals")
  expect_panels_fit(tab, width, height)

  // A sandbar that's tried on the spit gets a message.
  tab.click("Stop following")
  tab.click("Sandbar")
  touch(tab, vec2(0.5, 45))
  wait(500ms)
  expect is_inside(tab.bounding_box(css(".toast")), tab.bounding_box(river))
}

// A unit of the river is eight pixels.
test "at 1280 x 720 the whole list shows, and no panel covers the first sandbar's lee" {
  set_time_limit(5m)
  tab = open_river(width: 1280, height: 720, is_drawn: false, has_touch: each(false, true))
  lee = BoundingBox { x: 104 * 8.0, y: 30 * 8.0, width: 56 * 8.0, height: 32 * 8.0 }
  tab.click("headstanders")
  for tool in ["Fruit", "Sandbar", "Follow"] {
    tab.click(tool)
    expect panels(tab).size == 7 and panels(tab).filter(panel => panel.overlaps(lee)) == []
    expect_panels_fit(tab, 1280, 720)
  }

  (list, rows) = (tab.bounding_box(css(".shoals")), tab.bounding_boxes(css(".shoals tbody tr")))
  expect rows.size == 8 and rows.all(row => is_inside(row, list))
  expect not tab.overflows_horizontally(css(".shoals > div"))

  // The panels are closest together on either side of the width at which they move.
  for (width, height) in [(1100, 481), (1099, 481), (701, 481)] {
    tab.resize(width, height)
    expect_panels_fit(tab, width, height)
  }
}

test "the card's longest line fits, on an upright phone too" {
  set_time_limit(5m)
  tab = follow_to_a_feast()
  expect becomes_true(10s, () => tab.has_text(css(".fish-card"), "It meets nothing worse"))
  expect_card_fits(tab, "that it's already in.")
}

// Its shoal tries to cross by the new sandbar, whose lee is all in the black river.
test "the card says when a fish is drawing back, and that fits a phone too" {
  set_time_limit(5m)
  line = "Its course: nowhere is worth going, so it's drawing back to the brown river."
  tab = open_river(is_drawn: false)
  tab.click("Sandbar")
  touch(tab, vec2(40, 22))
  tab.click("Follow")
  touch(tab, vec2(40, 64))
  expect tab.has_text(css(".fish-card"), "against strain 0.")
  expect becomes_true(1m, () => tab.is_visible(line))
  expect tab.has_text(css(".fish-card"), "Passed up: ")
  expect_card_fits(tab, line)
}

fn energy_shown(tab: BrowserTab) -> Int {
  tab.texts(css(".energy span"))[0].to_int() else panic("the card shows a number")
}

// What the followed fish gains in some whole seconds, beyond its upkeep of 6 a second. A new fish
// has too much energy to graze.
fn gain_over(tab: BrowserTab, seconds: Int) -> Int {
  before = energy_shown(tab)
  wait(1s * seconds)
  energy_shown(tab) - before + 6 * seconds
}

test "Feed and F give the followed fish one berry at a time, and leave the tool as it was" {
  set_time_limit(5m)
  tab = open_river(width: 1280, height: 720, is_drawn: false)
  tab.click("Sandbar")
  tab.click("jaraquis")
  for _ in 0..3 { tab.click("Feed") }
  expect gain_over(tab, 2) == 100
  tab.press("f")
  expect gain_over(tab, 2) == 100
  expect tab.texts(css("[aria-pressed=true]")) == ["Sandbar"] and messages(tab) == []
}

// In a pause, a row picks the same fish each time.
test "with the card shut, F does nothing" {
  set_time_limit(5m)
  tab = open_river(width: 1280, height: 720, is_drawn: false)
  tab.click("Pause")
  tab.click("jaraquis")
  tab.click("Stop following")
  tab.press("f")
  expect tab.count(css(".fish-card")) == 0 and messages(tab) == []
  tab.click("jaraquis")
  tab.click("Pause")
  expect gain_over(tab, 2) == 0
}

test "holding F for five seconds gives one berry" {
  set_time_limit(5m)
  tab = open_river(width: 1280, height: 720, is_drawn: false)
  tab.click("jaraquis")
  tab.key_down("f")
  var gained = 0
  for _ in 0..5 {
    gained += gain_over(tab, 1)
    tab.key_repeat("f")
  }

  tab.key_up("f")
  expect gained == 100
}

test "a berry that's tossed in a pause waits, and stays its fish's own when another is followed" {
  set_time_limit(5m)
  tab = open_river(is_drawn: false)
  tab.click("Pause")
  tab.click("Follow")
  touch(tab, vec2(24, 26))
  energy = energy_shown(tab)
  tab.click("Feed")
  wait(2s)
  expect energy_shown(tab) == energy
  tab.click("Shoals")
  tab.click("pacus")
  tab.click("Pause")
  expect gain_over(tab, 1) == 0

  // The tetra has swum a little way since.
  tab.click("Pause")
  expect List.filled_by(49, k => vec2(18 + F32(k % 7) * 2, 20 + F32(k / 7) * 2)).any(at => {
    touch(tab, at)
    energy_shown(tab) == energy + 100 - 6
  })

  expect tab.texts(css(".fish-card h2")) == ["A tetra, at home in black water"]
}

test "Feed works when the river is full of fruit, and gets no message" {
  set_time_limit(5m)
  tab = open_river(is_drawn: false)
  tab.click("Pause")
  for _ in 0..21 { touch(tab, vec2(110, 30)) }
  expect messages(tab) == ["The river is full of fruit."]
  wait(3s)
  tab.click("Follow")
  touch(tab, vec2(24, 26))
  tab.click("Feed")
  expect messages(tab) == []
  tab.click("Pause")
  expect gain_over(tab, 2) == 100
}

// Whether a berry shows among the pencilfish, near where they begin.
fn shows_berry(tab: BrowserTab) -> Bool {
  List
    .filled_by(2 * 17, k => vec2(52 + F32(k / 2) / 2, 20 + F32(k % 2) * 6))
    .any(at => shows_near(tab, at, is_berry))
}

test "a berry shows by its fish from the toss until it's swallowed, with the card shut too" {
  set_time_limit(20m)
  tab = open_river()
  tab.click("Pause")
  tab.click("Follow")
  touch(tab, vec2(56, 26))
  wait(100ms)
  expect not shows_berry(tab)
  tab.click("Feed")
  tab.click("Stop following")
  wait(100ms)
  expect shows_berry(tab)
  tab.click("Pause")
  skip_ahead(tab, 400ms)
  expect shows_berry(tab)
  skip_ahead(tab, 600ms)
  expect not shows_berry(tab)
}

const close_up = css(".fish-card canvas")

// Reading a pixel is slow, so this works outward from the middle.
fn shows_close_up(tab: BrowserTab, is_wanted: fn(TestColor) -> Bool) -> Bool {
  gap = tab.bounding_box(close_up).width / 14
  List
    .filled_by(13 * 13, k => (k % 13 - 6, k / 13 - 6))
    .sorted_by(((x, y)) => x * x + y * y)
    .any(((x, y)) => is_wanted(tab.color_at(close_up, F64(x + 7) * gap, F64(y + 7) * gap)))
}

// Nothing but its own card is where the close-up is.
fn expect_close_up_clear(tab: BrowserTab) {
  frame = tab.bounding_box(close_up)
  card = tab.bounding_box(css(".fish-card"))
  expect is_inside(frame, card) and is_inside(card, tab.bounding_box(river))
  expect tab.bounding_boxes(css(".glass, .toast, [role=tooltip]"))
      .filter(panel => panel.overlaps(frame))
    == [card]
}

// Presses a shoal's row, and leaves the list folded.
fn follow_from_list(tab: BrowserTab, species: Species) {
  if not tab.is_visible(species.title) { tab.click("Shoals") }
  tab.click(species.title)
  tab.click("Shoals")
}

fn expect_fish_and_berry(tab: BrowserTab, species: Species) {
  draw_a_frame(tab)
  expect_close_up_clear(tab)
  has_fish = shows_close_up(tab, color => if born_in(species) == "black" {
    is_cyan(color)
  } else {
    is_crimson(color)
  })

  expect (species, has_fish, shows_close_up(tab, is_berry)) == (species, true, true)
}

test "on a small phone, the card doesn't hide the hatchetfish that's fed" {
  set_time_limit(5m)
  tab = open_river(width: 320, height: 568, is_drawn: false, has_touch: true)
  tab.click("Pause")
  follow_from_list(tab, :hatchetfish)
  tab.click("Feed")
  expect_fish_and_berry(tab, :hatchetfish)
}

// The shoals lie all along both rivers, so some fish is under each panel.
test "wherever the followed fish is, it shows with its berry, and Feed doesn't make way" {
  set_time_limit(20m)
  (width, height) = each((320, 568), (390, 844), (568, 320), (844, 330), (1280, 720))
  tab = open_river(width: width, height: height, is_drawn: false)
  tab.click("Pause")
  var places = List<BoundingBox>()
  for species in Species.all {
    follow_from_list(tab, species)
    tab.click("Feed")
    expect_fish_and_berry(tab, species)
    places.push(tab.bounding_box("Feed"))
  }

  expect places == List.filled(8, places[0])
}

test "the close-up has only its own fish's berry, and outlasts a shut card and a lost GPU" {
  set_time_limit(10m)
  tab = open_river(is_drawn: false)
  tab.click("Pause")
  follow_from_list(tab, :pacus)
  tab.click("Feed")
  follow_from_list(tab, :tetras)
  draw_a_frame(tab)
  expect shows_close_up(tab, is_cyan) and not shows_close_up(tab, is_berry)

  tab.click("Stop following")
  wait(100ms)
  follow_from_list(tab, :pacus)
  expect_fish_and_berry(tab, :pacus)
  without_gpu(tab, () => {})
  expect_fish_and_berry(tab, :pacus)

  // It goes with its fish, which has swallowed the berry by now.
  tab.click("Pause")
  wait(3s)
  draw_a_frame(tab)
  expect shows_close_up(tab, is_crimson) and not shows_close_up(tab, is_berry)
}

test "neither messages nor Feed's tooltip lie over the close-up" {
  set_time_limit(5m)
  tab = open_river(is_drawn: false)
  tab.click("Pause")
  tab.click("Sandbar")
  for at in [vec2(60, 30), vec2(140, 46), vec2(80, 16)] { touch(tab, at) }
  follow_from_list(tab, :tetras)
  for (width, height) in [(320, 568), (390, 844), (568, 320), (1280, 720)] {
    tab.resize(width, height)
    tab.hover("Shoals")
    tab.hover("Feed")
    wait(400ms)
    expect tab.count(css(".toast")) == 3 and tab.is_visible(role(:tooltip))
    expect_close_up_clear(tab)
  }
}

// Where Feed is in each of three small windows, and the height of the line on the fish's course.
fn feed_on_phones(tab: BrowserTab) -> List<(BoundingBox, F64)> {
  [(320, 568), (390, 844), (844, 330)].map(((width, height)) => {
    tab.resize(width, height)
    expect_panels_fit(tab, width, height)
    expect is_inside(tab.bounding_box("Feed"), tab.bounding_box(css(".fish-card")))
    (tab.bounding_box("Feed"), tab.bounding_boxes(css(".fish-card p"))[0].height)
  })
}

test "Feed stays in one place on a phone, however the card's lines wrap" {
  set_time_limit(10m)
  tab = open_with_a_feast(each(false, true))
  short = feed_on_phones(tab)
  wait_for_longest_line(tab)
  for k, (feed, line_height) in feed_on_phones(tab) {
    expect feed == short[k].0 and line_height > short[k].1
  }
}

// Every part of the card is inside it, with nothing cut off or scrolled out of sight.
fn expect_card_readable(tab: BrowserTab, width: Int, height: Int) {
  card = tab.bounding_box(css(".fish-card"))
  parts = tab.bounding_boxes(css(".fish-card :is(h2, dt, dd, p, .feeding > *)"))
  expect (width, height, parts.filter(part => not is_inside(part, card))) == (width, height, [])
  expect (width, height, parts.filter(part => parts.count(other => other.overlaps(part)) > 1))
    == (width, height, [])
  sums = tab.bounding_box(css(".sums"))
  expect (width, height, tab.bounding_boxes(css(".sums p")).all(line => is_inside(line, sums)))
    == (width, height, true)
}

// Where Feed is in each of these windows, which is the same with the list folded or open.
fn feed_in(tab: BrowserTab, windows: [(Int, Int)]) -> List<BoundingBox> {
  var places = List<List<BoundingBox>>()
  for _ in 0..2 {
    places.push(windows.map(((width, height)) => {
      tab.resize(width, height)
      expect_panels_fit(tab, width, height)
      expect_card_readable(tab, width, height)
      tab.bounding_box("Feed")
    }))

    tab.click("Shoals")
  }

  expect places[0] == places[1]
  places[0]
}

// Follows a tetra that will leap for the feast, which gives it the card's longest line.
fn open_with_a_feast(has_touch: Bool) -> BrowserTab {
  tab = open_river(is_drawn: false, has_touch: has_touch)
  for _ in 0..4 { touch(tab, vec2(30, 51)) }
  tab.click("Follow")
  touch(tab, vec2(26, 30))
  tab
}

fn wait_for_longest_line(tab: BrowserTab) {
  line = "It meets nothing worse than the strain 98 that it's already in."
  expect becomes_true(10s, () => tab.has_text(css(".fish-card"), line))
}

test "on a small phone that's on its side, Feed stays put and the card keeps off the toolbar" {
  set_time_limit(10m)
  (tab, windows) = (open_with_a_feast(true), [(568, 300), (568, 320), (740, 300), (844, 300)])
  before = feed_in(tab, windows)
  wait_for_longest_line(tab)
  expect feed_in(tab, windows) == before
}

// The windows on each side of every size at which the layout changes, and others at random. They're
// all within README.md's limits.
fn all_kinds_of_window(seed: Int) -> List<(Int, Int)> {
  var rng = random.new(seed)
  edges = [320, 440, 441, 568, 700, 701, 1099, 1100].flat_map(
    width => [300, 480, 481, 568, 1100].map(height => (width, height))
  )
  others = List.filled_by(24, _ => (320 + rng.below(900), 300 + rng.below(500)))
  (edges + others + [(3840, 300), (3840, 2160)]).filter(
    ((width, height)) => width >= 568 or height >= 568
  )
}

test "in any window, Feed stays put, the card can be read and no panel covers another" {
  set_time_limit(20m)
  (has_touch, seed) = each((false, 1), (true, 2))
  (tab, windows) = (open_with_a_feast(has_touch), all_kinds_of_window(seed))
  before = feed_in(tab, windows)

  // The tools' hints aren't all the same length.
  tab.resize(640, 360)
  tab.click("Sandbar")
  wait_for_longest_line(tab)
  expect feed_in(tab, windows) == before

  // The headstanders' card has the longest title.
  follow_from_list(tab, :headstanders)
  expect feed_in(tab, windows) == before

  tab.click("Stop following")
  tab.click("Shoals")
  for (width, height) in windows {
    tab.resize(width, height)
    expect_panels_fit(tab, width, height)
  }
}

test "Feed says why it can't toss a berry onto a rising sandbar" {
  set_time_limit(5m)
  tab = open_river(is_drawn: false, is_paused: true)
  for tool in ["Follow", "Sandbar"] {
    tab.click(tool)
    touch(tab, World(1).fish(56).at)
  }

  tab.click("Feed")
  expect messages(tab)
    == ["Fruit has to fall on the water.", "This sandbar is too far from the seam to be much help."]
}
