// The Fruit and Sandbar tools, and the keys.
import shading { vec2 }
import test_tabs { BrowserTab, TestColor, css, wait }
import ./pixels { color_of, colors_of, is_foam, is_sand, shows_fruit_around, shows_near }
import ./viewer {
  draw_a_frame, messages, open_river, point_to, river, season_line, skip_ahead, touch,
}

with test_tabs

// ## Fruit

test "a touch drops fruit on the water" {
  set_time_limit(5m)
  tab = open_river()
  expect not shows_fruit_around(tab, vec2(148, 28))
  touch(tab, vec2(148, 28))
  wait(500ms)
  expect shows_fruit_around(tab, vec2(148, 28))
}

test "a drag scatters more fruit, until it's let go" {
  set_time_limit(5m)
  tab = open_river()
  point_to(tab, vec2(132, 20))
  tab.pointer_down()
  point_to(tab, vec2(148, 28))
  tab.pointer_up()
  point_to(tab, vec2(72, 30))
  wait(500ms)
  expect shows_fruit_around(tab, vec2(148, 28)) and not shows_fruit_around(tab, vec2(72, 30))
}

// The river holds twenty handfuls, and these fingers should only drop two.
test "two fingers that rest on the river don't fill it with fruit" {
  set_time_limit(10m)
  tab = open_river(is_drawn: false)
  tab.click("Pause")
  tab.finger_down(river, 200.0, 100.0, finger: 1)
  tab.finger_down(river, 400.0, 260.0, finger: 2)
  for k in 1..=11 {
    tab.finger_move(river, 200.0 + F64(k % 2), 100.0, finger: 1)
    tab.finger_move(river, 400.0 + F64(k % 2), 260.0, finger: 2)
  }

  tab.finger_up(finger: 1)
  tab.finger_up(finger: 2)
  for _ in 0..18 { touch(tab, vec2(80, 30)) }
  expect not tab.is_visible("The river is full of fruit.")
  touch(tab, vec2(80, 30))
  expect tab.is_visible("The river is full of fruit.")
}

test "a drag stops scattering fruit once another tool is chosen" {
  set_time_limit(5m)
  tab = open_river()
  point_to(tab, vec2(132, 20))
  tab.pointer_down()
  tab.press("3")
  point_to(tab, vec2(148, 28))
  tab.pointer_up()
  wait(500ms)
  expect shows_fruit_around(tab, vec2(132, 20)) and not shows_fruit_around(tab, vec2(148, 28))
}

test "a drag onto land drops nothing there and gets no message, but a press there gets one" {
  set_time_limit(5m)
  tab = open_river(is_drawn: false, is_paused: true)
  point_to(tab, vec2(80, 30))
  tab.pointer_down()
  point_to(tab, vec2(104, 46))
  tab.pointer_up()
  expect messages(tab) == []
  touch(tab, vec2(104, 46))
  expect messages(tab) == ["Fruit has to fall on the water."]

  wait(3s)
  for _ in 0..19 { touch(tab, vec2(80, 30)) }
  expect messages(tab) == []
  touch(tab, vec2(80, 30))
  expect messages(tab) == ["The river is full of fruit."]
}

// ## Sandbars

test "the sandbar tool raises one on open water, sinks one that's pressed, and refuses the bank" {
  set_time_limit(5m)
  tab = open_river()
  tab.click("Sandbar")
  touch(tab, vec2(60, 44))
  touch(tab, vec2(104, 46))
  skip_ahead(tab, 2s)
  expect is_sand(color_of(tab, vec2(60, 44))) and not is_sand(color_of(tab, vec2(101.7, 46)))

  expect not tab.is_visible("A sandbar needs open water all around it.")
  touch(tab, vec2(80, 16))
  expect tab.is_visible("A sandbar needs open water all around it.")
}

test "a sandbar that's raised sends out a ring of foam" {
  set_time_limit(5m)
  tab = open_river()
  tab.click("Sandbar")
  expect not shows_near(tab, vec2(8, 22), is_foam)
  touch(tab, vec2(8, 27))
  wait(400ms)
  expect shows_near(tab, vec2(8, 22), is_foam)
}

// The colors down the middle of the first sandbar, at 1280 x 720 and with no pointer over it.
fn along_first_sandbar(tab: BrowserTab) -> List<TestColor> {
  tab.hover("Hurry")
  draw_a_frame(tab)
  colors_of(tab, List.filled_by(11, k => vec2(F32(101 + k), 46)))
}

fn count_changed(before: [TestColor], after: [TestColor]) -> Int {
  List.filled_by(before.size, k => (before[k].r - after[k].r).abs()).count(change => change > 50)
}

test "a sandbar that's sunk in a pause looks it at once, and so does one that's raised in its place" {
  set_time_limit(20m)
  (tab, presses) = (open_river(width: 1280, height: 720, is_drawn: false), each(1, 2))
  tab.click("Pause")
  tab.click("Sandbar")
  var seen = along_first_sandbar(tab)
  expect seen.any(is_sand)
  for press in 1..=presses {
    touch(tab, vec2(104, 46))
    now = along_first_sandbar(tab)
    expect count_changed(seen, now) >= if press == 1 { 9 } else { 3 }
    if press == 1 { expect not now.any(is_sand) }
    seen = now
  }

  expect season_line(tab).ends_with(" 3:00.")
  tab.click("Pause")
  wait(2s)
  expect along_first_sandbar(tab).any(is_sand) == (presses == 2)
}

const too_far = "This sandbar is too far from the seam to be much help."
const too_late = "This sandbar is too near the river's end to be much help."

test "a sandbar that can't help gets one message when it's raised, and none when it's sunk" {
  set_time_limit(20m)
  tab = open_river(is_drawn: false)
  tab.click("Pause")
  tab.click("Sandbar")
  cases: List<(F32, F32, List<Text>)> = [
    (70, 44, []), (70, 53, []), (129, 46, []),
    (70, 54, [too_far]), (70, 33, [too_far]), (140, 62, [too_far]),
    (131, 46, [too_late]), (140, 46, [too_late]),
  ]

  // In a window this small, the message lies over the sandbar at (140, 62).
  for (x, y, expected) in cases {
    touch(tab, vec2(x, y))
    expect (x, y, messages(tab)) == (x, y, expected)
    touch(tab, vec2(x, y))
    expect (x, y, messages(tab)) == (x, y, expected)
    wait(6s)
  }

  touch(tab, vec2(80, 16))
  expect messages(tab) == ["A sandbar needs open water all around it."]
}

// ## Keys

test "the keyboard can choose a tool, aim it and use it" {
  set_time_limit(5m)
  tab = open_river()
  tab.focus(river)
  for key in ["2", "up", "up", "up", "up", "left"] { tab.press(key) }
  expect tab.attribute("Sandbar", "aria-pressed") == "true"

  // The ring that shows the aim is 3.6 units from it.
  wait(100ms)
  expect color_of(tab, vec2(77 + 3.6, 33)).b > 180
  tab.press("enter")
  skip_ahead(tab, 2s)
  expect is_sand(color_of(tab, vec2(77, 33)))
}

// The sandbar is at (68, 42), and a unit is four pixels. A nudge is 12, so one more or less would
// move sand onto one of the pixels beside it or above it, or off one of its own.
test "in an upright window, the arrow keys go the way that they point" {
  set_time_limit(5m)
  tab = open_river(width: 360, height: 640)
  tab.focus(river)
  for key in ["2", "up", "up", "up", "up", "left", "enter"] { tab.press(key) }

  // Follow's ring is too small to lie on any of those pixels.
  tab.press("3")
  skip_ahead(tab, 2s)
  for (x, y, is_on_it) in [
    (168, 272, true), (168, 263, true), (168, 251, false), (150, 272, false), (186, 272, false),
  ] {
    expect (x, y, is_sand(tab.color_at(river, F64(x), F64(y)))) == (x, y, is_on_it)
  }
}

// This window shows the river from y = 20 to 70, and the ring is 3.6 units from the aim.
test "in a wide window, the arrow keys' aim stops at the edge of the picture" {
  set_time_limit(5m)
  tab = open_river(width: 640, height: 200)
  tab.focus(river)
  for key in ["2"] + List.filled(15, "up") + ["down"] { tab.press(key) }
  wait(100ms)
  expect color_of(tab, vec2(83.6, 23)).r > 180
}

test "a shortcut that's held down acts once, whichever it is" {
  set_time_limit(5m)
  tab = open_river(is_drawn: false)
  for k in 1..=tab.count(css("[data-tip-keys]")) {
    button = css("[data-tip-keys]:nth-child({k})")
    key = (tab.attribute(button, "data-tip-keys") else panic("it was found by that")).lower_ascii()
    tab.key_down(key)
    for _ in 0..3 {
      tab.key_repeat(key)
      expect (key, tab.attribute(button, "aria-pressed")) == (key, some("true"))
    }

    tab.key_up(key)
  }

  expect tab.attribute("Hurry", "aria-pressed") == "true"
}
