import ../river/channel

const too_far = "This sandbar is too far from the seam to be much help."
const too_late = "This sandbar is too near the river's end to be much help."

test "a sandbar is raised, and can be sunk, whether or not it will help" {
  (at, warning) = each<(Vec2, Str?)>(
    (vec2(70, 44), none),
    (vec2(70, 53), none),
    (vec2(129, 46), none),
    (vec2(70, 54), some(too_far)),
    (vec2(70, 33), some(too_far)),
    (vec2(140, 62), some(too_far)),
    (vec2(131, 46), some(too_late)),
    (vec2(140, 46), some(too_late)),
  )
  var world = World(1)
  expect world.toggle_sandbar(at) == :raised and sandbar_warning(at) == warning
  expect world.river.sandbar_at(at) is not none
  expect world.toggle_sandbar(at) == :sunk and world.river.sandbar_at(at) is none
}

test "a sandbar may be just 10 units from the seam on either side, and just 130 down the river" {
  (x, side) = (F32(each(30, 50, 90, 130)), F32(each(-1, 1)))
  expect sandbar_warning(vec2(x, channel.midline(x) + side * 9.99)) is none
  expect sandbar_warning(vec2(x, channel.midline(x) + side * 10.01)) == too_far
  expect sandbar_warning(vec2(130.01, 46)) == too_late
}

fn ring_warns(tool: Tool, x: F32, y: F32) -> Bool {
  mark_for(tool, vec2(x, y), World(1)).is_warning
}

test ring_warns {
  :fruit, 80, 3    => true
  :fruit, 104, 46  => true
  :fruit, 80, 30   => false
  :sandbar, 80, 16 => true
  :sandbar, 60, 44 => false
  :follow, 80, 3   => false
}

// The sandbar's tail lies downstream, so the ring's center does too.
test "over a sandbar, the Sandbar tool's ring is a warning around all of it" {
  expect mark_for(:sandbar, vec2(103, 45), World(1))
    == Mark { at: vec2(105.8, 46), radius: 7.5, is_warning: true }
}
