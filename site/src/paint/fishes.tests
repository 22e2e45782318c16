fn first_figure() -> Figure {
  world = World(1)
  figure_of(world.fish(0), :tetras, world)
}

test "a fish is drawn nose first, and is broader at the front" {
  figure = Figure {
    ..first_figure(),
    at: vec2(50, 50),
    heading: vec2(0, 1),
    length: 10,
    tail_phase: 0,
  }

  expect figure.spot(vec2(50, 54.5)).x.abs() < 0.001 and figure.spot(vec2(50, 45)).x > 0.9
  expect figure.half_width(0.3) > 2 * figure.half_width(0.75)
  expect figure.color_at(figure.spot(vec2(50, 52)), 0.01).a > 0.6
  expect figure.color_at(figure.spot(vec2(54, 52)), 0.01).a == 0
}

test "a fish in the wrong river glows white, and one at home doesn't" {
  world = World(1)
  stray = figure_of(Fish(0, vec2(8, 68), world.ledger.bodies[0]), :tetras, world)
  expect first_figure().stress == 0 and first_figure().halo(first_figure().at, 0).a < 0.1
  expect stray.stress == 1 and stray.halo(stray.at, 1) == white.with_alpha(0.4)
}

test "a spent fish loses its color" {
  (fresh, back) = (first_figure(), vec2(0.4, 0.06))
  expect Figure { ..fresh, vigor: 0 }.color_at(back, 0.01).b < fresh.color_at(back, 0.01).b * 0.7
}
