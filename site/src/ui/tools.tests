fn ring_warns(tool: Tool, x: F32, y: F32) -> Bool {
  mark_for(tool, vec2(x, y), World(1)).is_warning
}

test ring_warns {
  :fruit, 80, 3    => true
  :fruit, 104, 46  => true
  :fruit, 80, 30   => false
  :sandbar, 80, 16 => true
  :sandbar, 60, 44 => false
  :follow, 80, 3   => false
}

// The sandbar's tail lies downstream, so the ring's center does too.
test "over a sandbar, the Sandbar tool's ring is a warning around all of it" {
  expect mark_for(:sandbar, vec2(103, 45), World(1))
    == Mark { at: vec2(105.8, 46), radius: 7.5, is_warning: true }
}
