// Following a fish: its card, Feed and the close-up. layout.tests has where they go in a window.
import shading { vec2 }
import test_tabs { BoundingBox, BrowserTab, TestColor, css, role, wait }
import ../life/species { Species }
import ../ui/reading { adds_up }
import ../world { World }
import ./pixels { is_berry, is_crimson, is_cyan, shows_near }
import ./viewer {
  born_in, draw_a_frame, energy_shown, follow_from_list, follow_to_a_feast, is_inside, messages,
  open_river, river, skip_ahead, touch, without_gpu,
}

with test_tabs

// ## The card

test "following a fish shows its card, which keeps up with it" {
  set_time_limit(5m)
  tab = open_river(is_drawn: false)
  tab.click("Follow")
  touch(tab, vec2(40, 64))
  expect tab.texts(css(".fish-card h2")) == ["A pacu, at home in brown water"]
  expect tab.count(css(".strip span")) == 120

  // The strips' ends are labeled, and their newest entries are on the right.
  expect tab.texts(css(".time-axis span")) == ["2 minutes ago", "now"]
  (strip, now) = (
    tab.bounding_box(css(".strip:first-of-type span:last-child")),
    tab.bounding_box(css(".time-axis span:last-child")),
  )
  expect (strip.x + strip.width - now.x - now.width).abs() < 1

  // Two seconds are four beats, and the upkeep for each is 3.
  energy = tab.texts(css(".energy span"))[0].to_int() else 0
  wait(2s)
  expect energy is 1097 | 1100 and tab.texts(css(".energy span")) == ["{energy - 12}"]
  expect tab.has_text(css(".fish-card"), "against strain 0.")

  // The brown pasture now holds about 6,240.
  expect tab.has_text(css(".fish-card"), "Its course: food 14 + ")

  tab.click("Stop following")
  expect tab.count(css(".fish-card")) == 0
}

test "a press on the bank follows the nearest fish, however far that is" {
  set_time_limit(5m)
  tab = open_river(width: 1280, height: 720, is_drawn: false, is_paused: true)
  tab.click("Follow")
  touch(tab, vec2(56, 3))
  expect tab.texts(css(".fish-card h2")) == ["A pencilfish, at home in black water"]
  touch(tab, vec2(72, 87))
  expect tab.texts(css(".fish-card h2")) == ["A headstander, at home in brown water"]
}

// This window has more pixels than the picture may, and the smaller picture rounds to a square, in
// which the river runs to the right. It's too large to draw in software.
test "in a window that's only just upright, a press picks the fish that's drawn under it" {
  set_time_limit(5m)
  tab = open_river(width: 2000, height: 2001, is_drawn: false)
  expect tab.attribute(river, "width") == "1612" and tab.attribute(river, "height") == "1612"

  // `touch` would go by the window's shape. A unit is 12.5 pixels, and the top is at y = -35.
  tab.click("Follow")
  tab.point_at(river, 40 * 12.5, (64 + 35) * 12.5)
  tab.pointer_down()
  expect tab.texts(css(".fish-card h2")) == ["A pacu, at home in brown water"]
}

// Whether the card's strip of water ends in this color.
fn was_last_in(tab: BrowserTab, color: Str) -> Bool {
  (tab.attribute(css(".strip:first-of-type span:last-child"), "style") else "").contains(color)
}

test "the card agrees with a fish that leaps for a feast, until it's back in black water" {
  set_time_limit(5m)
  tab = follow_to_a_feast()
  var lines = List<Text>(), has_crossed = false, is_back = false
  for _ in 0..40 {
    wait(500ms)
    lines.append(tab.texts(css(".fish-card p")))
    if was_last_in(tab, "rgb(216, 176, 122)") { has_crossed = true }
    is_back = has_crossed and was_last_in(tab, "rgb(11, 21, 30)")
    if is_back { break }
  }

  expect is_back
  others = lines.filter(
    line => not line.starts_with("Its course: ") and not line.starts_with("Passed up: ")
  )
  expect Set.of(others).keys() == ["It has passed nothing up."]
  expect lines.filter(line => not adds_up(line)) == []
}

// ## Feed

// What the followed fish gains in some whole seconds, beyond its upkeep of 6 a second. A new fish
// has too much energy to graze.
fn gain_over(tab: BrowserTab, seconds: Int) -> Int {
  before = energy_shown(tab)
  wait(1s * seconds)
  energy_shown(tab) - before + 6 * seconds
}

test "Feed and F give the followed fish one berry at a time, and leave the tool as it was" {
  set_time_limit(5m)
  tab = open_river(width: 1280, height: 720, is_drawn: false)
  tab.click("Sandbar")
  tab.click("jaraquis")
  for _ in 0..3 { tab.click("Feed") }
  expect gain_over(tab, 2) == 100
  tab.press("f")
  expect gain_over(tab, 2) == 100
  expect tab.texts(css("[aria-pressed=true]")) == ["Sandbar"] and messages(tab) == []
}

// In a pause, a row picks the same fish each time.
test "with the card shut, F does nothing" {
  set_time_limit(5m)
  tab = open_river(width: 1280, height: 720, is_drawn: false)
  tab.click("Pause")
  tab.click("jaraquis")
  tab.click("Stop following")
  tab.press("f")
  expect tab.count(css(".fish-card")) == 0 and messages(tab) == []
  tab.click("jaraquis")
  tab.click("Pause")
  expect gain_over(tab, 2) == 0
}

test "holding F for five seconds gives one berry" {
  set_time_limit(5m)
  tab = open_river(width: 1280, height: 720, is_drawn: false)
  tab.click("jaraquis")
  tab.key_down("f")
  var gained = 0
  for _ in 0..5 {
    gained += gain_over(tab, 1)
    tab.key_repeat("f")
  }

  tab.key_up("f")
  expect gained == 100
}

test "a berry that's tossed in a pause waits, and stays its fish's own when another is followed" {
  set_time_limit(5m)
  tab = open_river(is_drawn: false)
  tab.click("Pause")
  tab.click("Follow")
  touch(tab, vec2(24, 26))
  energy = energy_shown(tab)
  tab.click("Feed")
  wait(2s)
  expect energy_shown(tab) == energy
  tab.click("Shoals")
  tab.click("pacus")
  tab.click("Pause")
  expect gain_over(tab, 1) == 0

  // The tetra has swum a little way since.
  tab.click("Pause")
  expect List.filled_by(49, k => vec2(18 + F32(k % 7) * 2, 20 + F32(k / 7) * 2)).any(at => {
    touch(tab, at)
    energy_shown(tab) == energy + 100 - 6
  })

  expect tab.texts(css(".fish-card h2")) == ["A tetra, at home in black water"]
}

test "Feed works when the river is full of fruit, and gets no message" {
  set_time_limit(5m)
  tab = open_river(is_drawn: false)
  tab.click("Pause")
  for _ in 0..21 { touch(tab, vec2(110, 30)) }
  expect messages(tab) == ["The river is full of fruit."]
  wait(3s)
  tab.click("Follow")
  touch(tab, vec2(24, 26))
  tab.click("Feed")
  expect messages(tab) == []
  tab.click("Pause")
  expect gain_over(tab, 2) == 100
}

test "Feed says why it can't toss a berry onto a rising sandbar" {
  set_time_limit(5m)
  tab = open_river(is_drawn: false, is_paused: true)
  for tool in ["Follow", "Sandbar"] {
    tab.click(tool)
    touch(tab, World(1).fish(56).at)
  }

  tab.click("Feed")
  expect messages(tab)
    == ["Fruit has to fall on the water.", "This sandbar is too far from the seam to be much help."]
}

// Whether a berry shows among the pencilfish, near where they begin.
fn shows_berry(tab: BrowserTab) -> Bool {
  List
    .filled_by(2 * 17, k => vec2(52 + F32(k / 2) / 2, 20 + F32(k % 2) * 6))
    .any(at => shows_near(tab, at, is_berry))
}

test "a berry shows by its fish from the toss until it's swallowed, with the card shut too" {
  set_time_limit(20m)
  tab = open_river()
  tab.click("Pause")
  tab.click("Follow")
  touch(tab, vec2(56, 26))
  wait(100ms)
  expect not shows_berry(tab)
  tab.click("Feed")
  tab.click("Stop following")
  wait(100ms)
  expect shows_berry(tab)
  tab.click("Pause")
  skip_ahead(tab, 400ms)
  expect shows_berry(tab)
  skip_ahead(tab, 600ms)
  expect not shows_berry(tab)
}

// ## The close-up

const close_up = css(".fish-card canvas")

// Reading a pixel is slow, so this works outward from the middle.
fn shows_close_up(tab: BrowserTab, is_wanted: fn(TestColor) -> Bool) -> Bool {
  gap = tab.bounding_box(close_up).width / 14
  List
    .filled_by(13 * 13, k => (k % 13 - 6, k / 13 - 6))
    .sorted_by(((x, y)) => x * x + y * y)
    .any(((x, y)) => is_wanted(tab.color_at(close_up, F64(x + 7) * gap, F64(y + 7) * gap)))
}

// Nothing but its own card is where the close-up is.
fn expect_close_up_clear(tab: BrowserTab) {
  frame = tab.bounding_box(close_up)
  card = tab.bounding_box(css(".fish-card"))
  expect is_inside(frame, card) and is_inside(card, tab.bounding_box(river))
  expect tab.bounding_boxes(css(".glass, .toast, [role=tooltip]"))
      .filter(panel => panel.overlaps(frame))
    == [card]
}

fn expect_fish_and_berry(tab: BrowserTab, species: Species) {
  draw_a_frame(tab)
  expect_close_up_clear(tab)
  has_fish = shows_close_up(tab, color => if born_in(species) == "black" {
    is_cyan(color)
  } else {
    is_crimson(color)
  })

  expect (species, has_fish, shows_close_up(tab, is_berry)) == (species, true, true)
}

test "on a small phone, the card doesn't hide the hatchetfish that's fed" {
  set_time_limit(5m)
  tab = open_river(width: 320, height: 568, is_drawn: false, has_touch: true)
  tab.click("Pause")
  follow_from_list(tab, :hatchetfish)
  tab.click("Feed")
  expect_fish_and_berry(tab, :hatchetfish)
}

// The shoals lie all along both rivers, so some fish is under each panel.
test "wherever the followed fish is, it shows with its berry, and Feed doesn't make way" {
  set_time_limit(20m)
  (width, height) = each((320, 568), (390, 844), (568, 320), (844, 330), (1280, 720))
  tab = open_river(width: width, height: height, is_drawn: false)
  tab.click("Pause")
  var places = List<BoundingBox>()
  for species in Species.all {
    follow_from_list(tab, species)
    tab.click("Feed")
    expect_fish_and_berry(tab, species)
    places.push(tab.bounding_box("Feed"))
  }

  expect places == List.filled(8, places[0])
}

test "the close-up has only its own fish's berry, and outlasts a shut card and a lost GPU" {
  set_time_limit(10m)
  tab = open_river(is_drawn: false)
  tab.click("Pause")
  follow_from_list(tab, :pacus)
  tab.click("Feed")
  follow_from_list(tab, :tetras)
  draw_a_frame(tab)
  expect shows_close_up(tab, is_cyan) and not shows_close_up(tab, is_berry)

  tab.click("Stop following")
  wait(100ms)
  follow_from_list(tab, :pacus)
  expect_fish_and_berry(tab, :pacus)
  without_gpu(tab, () => {})
  expect_fish_and_berry(tab, :pacus)

  // It goes with its fish, which has swallowed the berry by now.
  tab.click("Pause")
  wait(3s)
  draw_a_frame(tab)
  expect shows_close_up(tab, is_crimson) and not shows_close_up(tab, is_berry)
}

test "neither messages nor Feed's tooltip lie over the close-up" {
  set_time_limit(5m)
  tab = open_river(is_drawn: false)
  tab.click("Pause")
  tab.click("Sandbar")
  for at in [vec2(60, 30), vec2(140, 46), vec2(80, 16)] { touch(tab, at) }
  follow_from_list(tab, :tetras)
  for (width, height) in [(320, 568), (390, 844), (568, 320), (1280, 720)] {
    tab.resize(width, height)
    tab.hover("Shoals")
    tab.hover("Feed")
    wait(400ms)
    expect tab.count(css(".toast")) == 3 and tab.is_visible(role(:tooltip))
    expect_close_up_clear(tab)
  }
}
