import shading { vec2 }
import ../river/channel
import ../rules/body { starved_to }
import ../world { World }

const missed = Message { words: "Fruit has to fall on the water.", duration: 2s }
const full = Message { words: "The river is full of fruit.", duration: 2s }

test "a press with Fruit is refused for the land under it, before a full river" {
  var world = World(1)
  expect after_drop(world.drop_fruit(vec2(168, 30))) == full
  for _ in 0..20 { expect after_drop(world.drop_fruit(vec2(80, 30))) is none }
  expect after_drop(world.drop_fruit(vec2(80, 30))) == full
  expect after_drop(world.drop_fruit(each(vec2(80, 3), vec2(104, 46), vec2(168, 3)))) == missed
}

const too_far = "This sandbar is too far from the seam to be much help."
const too_late = "This sandbar is too near the river's end to be much help."

fn sandbar_warning(at: Vec2) -> Text? { after_sandbar(:raised, at)?.words }

test "a sandbar is raised, and can be sunk, whether or not it will help" {
  (at, warning) = each<(Vec2, Text?)>(
    (vec2(70, 44), none),
    (vec2(70, 53), none),
    (vec2(129, 46), none),
    (vec2(70, 54), some(too_far)),
    (vec2(70, 33), some(too_far)),
    (vec2(140, 62), some(too_far)),
    (vec2(131, 46), some(too_late)),
    (vec2(140, 46), some(too_late)),
  )
  var world = World(1)
  expect world.toggle_sandbar(at) == :raised and sandbar_warning(at) == warning
  expect world.river.sandbar_at(at) is not none
  expect world.toggle_sandbar(at) == :sunk and world.river.sandbar_at(at) is none
  expect after_sandbar(:sunk, at) is none
}

test "a sandbar may be just 10 units from the seam on either side, and just 130 down the river" {
  (x, side) = (F32(each(30, 50, 90, 130)), F32(each(-1, 1)))
  expect sandbar_warning(vec2(x, channel.midline(x) + side * 9.99)) is none
  expect sandbar_warning(vec2(x, channel.midline(x) + side * 10.01)) == too_far
  expect sandbar_warning(vec2(130.01, 46)) == too_late
}

test "after a season's last step, and no other, a message counts the fish with 600 or more" {
  bodies = [starved_to(600, 0), starved_to(599, 8), Body(4)]
  expect after_step(10_800, bodies)?.words
    == "High water is over. 2 of 3 fish came through well fed."
  expect after_step(21_600, bodies)?.words
    == "Low water is over. 2 of 3 fish came through well fed."
  expect after_step(each(1, 30, 10_799, 10_801, 21_599), bodies) is none
}
