// Reading the picture, for the page's tests. Places are in the river's units.
import shading { Vec2, vec2 }
import test_tabs { BrowserTab, TestColor }
import ./viewer { pixel_of, river }

pub fn colors_of(tab: BrowserTab, places: [Vec2]) -> List<TestColor> {
  window = tab.bounding_box(river)
  places.map(at => {
    (x, y) = pixel_of(at, window)
    tab.color_at(river, x, y)
  })
}

pub fn color_of(tab: BrowserTab, at: Vec2) -> TestColor { colors_of(tab, [at])[0] }

// Whether any pixel passes the test, on a short line across the river through `center`.
pub fn shows_near(tab: BrowserTab, center: Vec2, is_wanted: fn(TestColor) -> Bool) -> Bool {
  colors_of(tab, List.filled_by(25, k => center + vec2(0, F32(k - 12) * 0.25))).any(is_wanted)
}

pub fn shows_fruit_around(tab: BrowserTab, center: Vec2) -> Bool {
  [-1.5, 0.0, 1.5].any(aside => shows_near(tab, center + vec2(F32(aside), 0), is_guava))
}

// ## What each thing looks like

pub fn is_black_water(color: TestColor) -> Bool { color.r < 50 and color.r < color.b < 80 }

pub fn is_brown_water(color: TestColor) -> Bool {
  color.r > 150 and color.r > color.g > color.b > 60
}

pub fn is_sand(color: TestColor) -> Bool {
  color.r > 215 and color.g > 200 and 160 < color.b < color.g
}

// Foam on the black river is gray, where the water and its reflections are blue.
pub fn is_foam(color: TestColor) -> Bool { color.r > 70 and (color.r - color.b).abs() < 30 }

pub fn is_green(color: TestColor) -> Bool {
  color.g > 70 and color.g > color.r + 10 and color.g > color.b + 20
}

pub fn is_guava(color: TestColor) -> Bool {
  color.g > 150 and color.g > color.r > 90 and color.b < 90
}

pub fn is_berry(color: TestColor) -> Bool { color.r > 190 and color.g > 180 and color.b < 70 }

pub fn is_cyan(color: TestColor) -> Bool { color.r < 130 and color.g > 150 and color.b > 170 }

pub fn is_crimson(color: TestColor) -> Bool { color.r > 140 and color.g < 70 and color.b < 70 }
