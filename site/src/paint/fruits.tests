import ../world { first_feast, lay_a_feast }
import ./close_up

test "a berry is large while it falls, and then stays at its fish's mouth wherever that swims" {
  var world = World(1)
  (small, large) = (4 * 28, 7 * 28)
  expect berry_of(small, 0, world).height == 1 and berry_of(small, 0, world).radius > 1.3
  for _ in 0..27 { world.step() }
  for _ in 0..5 * 60 {
    for id in [small, large] {
      (berry, fish) = (berry_of(id, 0, world), world.fish(id))
      expect berry.height < 0.001 and berry.radius < 0.61 and berry.opacity == 1

      // Its nose is 0.45 of its length from its middle, and no two fish are quite the same length.
      nose = fish.at + fish.heading * (world.shoal_of(id).species.length * 0.45 * 1.05)
      expect (berry.at - nose).length() < 0.7
    }

    world.step()
  }
}

// The feast has fish of every size dashing and turning.
test "any fish's berry is all inside its close-up, and leaves the fish's middle clear" {
  var world = World(1)
  lay_a_feast(edit world, first_feast)
  for _ in 0..5 * 60 {
    for id in 0..224 {
      berry = held_berry_of(id, world.steps, world)
      expect berry.radius
        < (berry.at - world.fish(id).at).length()
        < close_up.span / 2 - berry.radius
    }

    world.step()
  }
}
