import ../river/river { River }
import ./water

// The page's colors at places a third of a unit apart around a sandbar's place, from 0 to 1.
fn view_of(river: River, center: Vec2, silt: F32) -> List<Rgb> {
  List.filled_by(42 * 24, k => {
    at = center + vec2(F32(k % 42 - 15), F32(k / 42 - 12)) / 3
    var color = water.color(silt, 0.5, at)
    for bar in river.sandbars {
      sand = color_at(bar, at, 0)
      color = color.mix(sand.rgb(), sand.a)
    }

    color.to_srgb()
  })
}

// Whether three square units have changed by a sixth of the way from black to white, in any water.
fn looks_different(before: River, after: River, center: Vec2) -> Bool {
  [0.0, 0.5, 1.0].all(silt => {
    (was, now) = (view_of(before, center, F32(silt)), view_of(after, center, F32(silt)))
    changes = List.filled_by(was.size, k => (was[k] - now[k]).map(shading.abs))
    changes.count(change => max(change.r, max(change.g, change.b)) > 1.0 / 6.0) >= 3 * 9
  })
}

type Place = Int where 0 <= it < 6
type Tenths = Int where 0 <= it <= 20

// A press at one of six places, and the time before it, which is none in a pause.
type Presses = List<(Place, Tenths)> where it.size <= 10

test "each sandbar that a press raises or sinks looks different at once" (presses: Presses) {
  set_time_limit(2m)
  var river = River(1)
  for (place, tenths) in presses {
    for _ in 0..tenths { river.step(0.1) }
    (before, at) = (copy river, vec2(40 + F32(place) * 20, 45))
    expect river.sink_sandbar(at) or river.raise_sandbar(at)
    expect looks_different(before, river, at)
  }
}

test "the oldest sandbar looks different as soon as a sixth sinks it" {
  var river = River(1)
  for k in 0..5 { expect river.raise_sandbar(vec2(40 + F32(k) * 20, 45)) }
  for _ in 0..each(0, 5, 20) { river.step(0.1) }
  before = copy river
  expect river.raise_sandbar(vec2(140, 45)) and looks_different(before, river, vec2(40, 45))
}
