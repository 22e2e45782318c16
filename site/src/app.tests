// What app.stet does itself: finding a GPU, and keeping time. page_tests/ has the rest of the
// page's tests, by subject.
import shading { vec2 }
import test_tabs { css, open_blank_tab, open_tab, wait }
import ./page_tests/pixels { color_of, is_black_water, is_sand, shows_fruit_around }
import ./page_tests/viewer {
  only_the_notice, open_river, point_to, river, season_line, skip_ahead, touch, without_gpu,
}

with test_tabs

// ## With no GPU

test "a browser with no GPU is told why there's no picture" {
  tab = open_tab("/")
  wait(100ms)
  expect tab.is_visible("This page needs WebGPU.")
}

test "the page with no GPU says nothing else, however it's pressed" {
  tab = open_blank_tab()
  tab.resize(1280, 720)
  tab.visit("/")
  wait(100ms)
  for key in ["2", "1"] {
    touch(tab, vec2(80, 1.25))
    expect tab.screen().trim() == only_the_notice
    tab.press(key)
  }
}

// ## Losing the GPU

test "the world goes on as it was after the GPU is lost, and after the window is turned" {
  set_time_limit(5m)
  tab = open_river()
  tab.click("Sandbar")
  touch(tab, vec2(60, 30))
  skip_ahead(tab, 2s)
  tab.lose_gpu(missing_for: 1s)
  wait(2500ms)
  expect is_sand(color_of(tab, vec2(60, 30)))

  tab.resize(360, 640)
  wait(300ms)
  expect is_sand(color_of(tab, vec2(60, 30))) and is_black_water(color_of(tab, vec2(4, 24)))
}

test "no press or key does anything behind the notice, and they work again when the GPU is back" {
  set_time_limit(5m)
  tab = open_river()
  tab.click("Sandbar")
  without_gpu(tab, () => {
    touch(tab, vec2(60, 30))
    tab.focus(river)
    for key in ["up", "up", "up", "space", "left", "enter", "p", "h", "1", "3"] { tab.press(key) }
  })

  expect tab.texts(css("[aria-pressed=true]")) == ["Sandbar"]

  // The aim has never been moved, so it's in the middle.
  tab.press("enter")
  skip_ahead(tab, 2s)
  expect is_sand(color_of(tab, vec2(80, 45)))
  expect not is_sand(color_of(tab, vec2(60, 30))) and not is_sand(color_of(tab, vec2(80, 36)))
}

test "a drag scatters nothing behind the notice, and can be let go there" {
  set_time_limit(5m)
  tab = open_river()
  point_to(tab, vec2(132, 20))
  tab.pointer_down()
  without_gpu(tab, () => {
    point_to(tab, vec2(148, 30))
    tab.pointer_up()
  })

  point_to(tab, vec2(147, 30))
  skip_ahead(tab, 500ms)
  expect shows_fruit_around(tab, vec2(132, 20)) and not shows_fruit_around(tab, vec2(148, 30))
}

test "a message that's raised just before the notice isn't left beside it" {
  set_time_limit(5m)
  tab = open_river(is_drawn: false)
  tab.lose_gpu()
  wait(1500ms)
  touch(tab, vec2(80, 3))
  expect tab.is_visible("Fruit has to fall on the water.")
  wait(1s)
  expect tab.screen().trim() == only_the_notice
}

// ## Keeping time

test "nothing moves during a pause, and a hurry makes up the time" {
  set_time_limit(20m)
  tab = open_river()
  tab.click("Pause")
  tab.click("Sandbar")
  touch(tab, vec2(60, 30))
  skip_ahead(tab, 2s)
  expect not is_sand(color_of(tab, vec2(60, 30)))

  // A sandbar takes a second and a half to rise, and breaks the surface about halfway.
  tab.click("Pause")
  tab.click("Hurry")
  wait(500ms)
  expect is_sand(color_of(tab, vec2(60, 30)))
}

test "at 5 frames a second the world runs at half speed, since a frame takes at most 6 steps" {
  set_time_limit(5m)
  tab = open_river(is_drawn: false, is_paused: true)
  tab.set_frame_rate(5)
  tab.click("Pause")
  wait(20s)
  expect season_line(tab) == "High water: the black river is rich for 2:50."
}
