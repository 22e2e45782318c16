// What the picture shows of a world that's left alone.
import shading { vec2 }
import test_tabs { BrowserTab }
import ./pixels {
  color_of, colors_of, is_black_water, is_brown_water, is_crimson, is_cyan, is_green, is_sand,
  shows_near,
}
import ./viewer { gauges, open_river, river, skip_ahead, touch }

with test_tabs

// ## The water and the land

test "the black river runs above the brown one" {
  set_time_limit(5m)
  tab = open_river()
  expect is_black_water(color_of(tab, vec2(8, 24)))
  expect is_brown_water(color_of(tab, vec2(8, 68)))
}

test "in an upright window they run side by side" {
  set_time_limit(5m)
  tab = open_river(width: 360, height: 640)
  expect is_black_water(tab.color_at(river, 96.0, 32.0))
  expect is_brown_water(tab.color_at(river, 272.0, 32.0))
}

test "the water behind the sandbar is neither black nor brown" {
  set_time_limit(5m)
  expect shows_near(
    open_river(),
    vec2(126, 40),
    color => 60 < color.r < 150 and color.r > color.b + 25,
  )
}

test "the river starts with one sandbar" {
  set_time_limit(5m)
  expect is_sand(color_of(open_river(), vec2(101.7, 46)))
}

test "there's forest on both banks and on the spit" {
  set_time_limit(5m)
  tab = open_river()
  expect [vec2(80, 6), vec2(70, 84), vec2(4, 46)].all(at => shows_near(tab, at, is_green))
  expect not shows_near(tab, vec2(8, 24), is_green)
}

// How many of 800 pixels along the river are green, from `y` to 5 units below it.
fn specks_along(tab: BrowserTab, y: F32) -> Int {
  colors_of(tab, List.filled_by(800, k => vec2(F32(k % 160), y + F32(k / 160))))
    .count(color => color.g > color.r and color.g > color.b + 15)
}

test "a river that's grazed bare loses its green specks, and a full one has more" {
  set_time_limit(10m)
  tab = open_river()
  (black, brown) = (specks_along(tab, 24), specks_along(tab, 62))
  expect black > 0 and brown > 0

  tab.click("Sandbar")
  touch(tab, vec2(104, 46))
  tab.click("Hurry")
  skip_ahead(tab, 33s)
  expect gauges(tab).map(stock => stock?.to_int()) is [some(11_000..=12_000), some(0..=60)]

  // A few of the floating leaves are green too.
  expect specks_along(tab, 24) > black and specks_along(tab, 62) < brown / 4
}

// ## The animals

test "fish of the black river are cyan, and those of the brown river are crimson" {
  set_time_limit(5m)
  tab = open_river()
  expect shows_near(tab, vec2(56, 26), is_cyan) and not shows_near(tab, vec2(72, 26), is_cyan)
  expect shows_near(tab, vec2(72, 64), is_crimson) and not shows_near(tab, vec2(56, 64), is_crimson)
}

test "half a minute in, the dolphin comes up for air beside the sandbar" {
  set_time_limit(5m)
  tab = open_river()
  skip_ahead(tab, 32800ms)
  color = color_of(tab, vec2(94, 45.2))
  expect color.r > 180 and color.r > color.b > color.g - 10 and color.g > 100
}

test "egrets fly over the middle of the river after twelve seconds" {
  set_time_limit(5m)
  tab = open_river()
  skip_ahead(tab, 11700ms)
  expect shows_near(tab, vec2(80, 45), color => min(color.r, color.b) > 190)
}
