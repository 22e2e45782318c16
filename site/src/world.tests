import ./life/fish { Fish }
import ./river/channel

fn run_for(edit world: World, seconds: Int) {
  for _ in 0..seconds * 60 { world.step() }
}

fn all_fish(world: World) -> List<Fish> { world.shoals.flat_map(shoal => shoal.fish) }

fn without_sandbars(seed: Int) -> World {
  var world = World(seed)
  expect world.river.sink_sandbar(vec2(104, 46))
  world
}

test "with no sandbar, each shoal keeps together in the river that it was born in" {
  set_time_limit(2m)
  var world = without_sandbars(2)
  run_for(edit world, 60)
  for shoal in world.shoals {
    home = birthplace(shoal.species)
    expect shoal.fish.all(fish => grades.gap(world.ledger.bodies[fish.id].tolerance, home) <= 1)
    expect shoal.fish.all(fish => grades.gap(world.river.grade_at(fish.at), home) <= 2)
    expect shoal.fish.count(fish => (fish.at - shoal.center()).length() < 15) >= 24
  }
}

test "fish that linger in a sandbar's lee come to be at home in mixed water" {
  set_time_limit(2m)
  var world = World(1)
  run_for(edit world, 60)
  expect world.ledger.bodies.count(body => 2 <= body.tolerance <= 6) >= shoal_size
}

test "fish stay in the water, and their tolerance follows the water that they're in" {
  set_time_limit(2m)
  var world = World(3)
  for _ in 0..40 * 60 {
    (fish_before, bodies_before) = (all_fish(world), world.ledger.bodies)
    world.step()
    for fish in fish_before {
      expect channel.offshore(fish.at) > 0 and 0 < fish.at.x < channel.length
      expect world.river.sandbars.all(bar => bar.distance_to(fish.at) > 0)
      (was, now) = (bodies_before[fish.id].tolerance, world.ledger.bodies[fish.id].tolerance)
      expect now == was or now - was == (world.river.grade_at(fish.at) - was).clamp(-1, 1)
    }
  }
}
