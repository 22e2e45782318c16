import ../paint/dolphins { color_at }
import ../world { World, all_fish, with_dolphin }

// ## A usual visit

test "it swims the length of the river without running aground, and comes back" {
  var river = River(1), surface = Surface(), dolphin = Dolphin { whereabouts: :visiting(0) }
  expect river.raise_sandbar(vec2(each(60.0, 104.0, 130.0), each(36.0, 46.0, 56.0)))
  for _ in 0..10 { river.step(0.2) }
  for _ in 0..40 * 60 {
    dolphin.step(river, edit surface)
    expect river.is_water(dolphin.at)
  }

  expect not dolphin.is_here() and dolphin.at == entrance
  for _ in 0..55 * 60 {
    if not dolphin.is_here() { dolphin.step(river, edit surface) }
  }

  expect dolphin.is_here()
}

test "fish get out of the dolphin's way" {
  // It starts in the gap between two shoals, and heads into one of them.
  var world = with_dolphin(World(1), vec2(72, 26))
  for _ in 0..3 * 60 {
    world.step()
    expect all_fish(world).count(fish => (fish.at - world.dolphin.at).length() < 3) <= 1
  }
}

// The steps at which the dolphin comes, goes and comes again, if it does within 140 seconds. Its
// places at every step are added up too.
fn dolphin_visits(sandbars: [Vec2]) -> (List<Int>, Int) {
  var world = World(1), steps = List<Int>(), course = 0
  for at in sandbars { expect world.toggle_sandbar(at) == :raised }
  while steps.size < 3 and world.steps < 140 * 60 {
    was_here = world.dolphin.is_here()
    world.step()
    if world.dolphin.is_here() != was_here { steps.push(world.steps) }
    course += ((world.dolphin.at.x + world.dolphin.at.y) * 100).to_int_clamped(0, 30_000)
  }

  (steps, course)
}

// These figures are a recording. They guard against any change to its timing or its path, such as a
// dive that cuts a usual visit short.
test "with only the first sandbar, the dolphin takes its usual course" {
  set_time_limit(3m)
  expect dolphin_visits([]) == ([1321, 2856, 6157], 118_511_426)
}

// ## A visit that ends in a dive

test "a dolphin that sandbars have trapped has gone by 82 seconds, and is back 55 seconds later" {
  set_time_limit(3m)
  sandbars =
    each<List<Vec2>>([vec2(119, 53), vec2(128, 38)], [vec2(71, 51), vec2(70, 37), vec2(50, 41)])
  expect dolphin_visits(sandbars).0 is [1321, went, back]
    and went <= 82 * 60
    and back - went == 3301
}

test "a dolphin that's penned in fades from sight over seconds, and so does the fright that it gives" {
  var river = River(1), surface = Surface(), dolphin = Dolphin { whereabouts: :visiting(0) }
  for at in [vec2(104, 46), vec2(119, 53), vec2(128, 38)] { expect river.raise_sandbar(at) }
  for _ in 0..10 { river.step(0.2) }

  // How much of the water it hides at its middle, and how hard a fish beside it flees.
  var opacities = List<F32>(), frights = List<F32>()
  while dolphin.is_here() {
    opacities.push(color_at(dolphin, dolphin.at, 0, 0).a)
    frights.push(dolphin.fright_at(dolphin.at).length())
    dolphin.step(river, edit surface)
  }

  last = opacities.size - 1
  expect 50 * 60 < last < 60 * 60 and opacities[last] < 0.01 and frights[last] < 0.1
  expect opacities[last - 2 * 60] > 0.1 and frights[last - 5 * 60] == 26
  expect every k in 0..last { (opacities[k + 1] - opacities[k]).abs() < 0.02 }
}
