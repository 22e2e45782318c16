// README.md's "Play a first season", a step at a time.
import shading { vec2 }
import test_tabs { becomes_true, css, wait }
import ./viewer { energy_shown, messages, open_river, season_line, touch }

with test_tabs

test "a first season goes as README.md says" {
  set_time_limit(40m)
  tab = open_river(width: 1280, height: 720, is_drawn: false)
  wait(2s)
  tab.press("p")
  expect season_line(tab).starts_with("High water: the black river is rich for ")

  tab.click("pacus")
  expect tab.texts(css(".fish-card h2")) == ["A pacu, at home in brown water"]
  energy = energy_shown(tab)
  tab.press("f")

  // A second's upkeep is 6.
  tab.press("p")
  wait(1s)
  expect energy_shown(tab) == energy + 100 - 6

  tab.press("2")
  touch(tab, vec2(53, 43))
  tab.press("1")
  for _ in 0..4 { touch(tab, vec2(72, 38)) }
  expect messages(tab) == []

  tab.press("h")
  wait(58s)
  expect becomes_true(
    2s,
    () => messages(tab).any(words => words.starts_with("High water is over. ")),
  )
  expect season_line(tab).starts_with("Low water: the brown river is rich for ")
}
