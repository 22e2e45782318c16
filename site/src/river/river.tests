fn flow_for(edit river: River, seconds: Int) {
  for _ in 0..seconds * 10 { river.step(0.1) }
}

// How many squares across the river have mixed water at this distance downstream.
fn mixed_width(river: River, x: Int) -> Int {
  List.filled_by(60, k => 15 + k).count(y => grades.is_mixed(river.grade_at(vec2(F32(x), F32(y)))))
}

test "the rivers run side by side, and the seam between them swirls but stays narrow" {
  var river = River(1)
  flow_for(edit river, 40)
  columns = List.filled_by(130, k => 30 + k)
  expect columns.all(x => river.grade_at(vec2(F32(x), 22)) == grades.black)
  expect columns.all(x => river.grade_at(vec2(F32(x), 68)) == grades.brown)
  expect columns.sum(x => mixed_width(river, x)) < columns.size * 7

  expect columns.any(x => river.grade_at(vec2(F32(x), channel.midline(F32(x)) - 3)) == grades.brown)
}

test "both rivers run downstream, the brown one faster, and the land is still" {
  var river = River(1)
  flow_for(edit river, 1)
  expect 3 < river.current_at(vec2(80, 28)).x < river.current_at(vec2(80, 62)).x < 7
  expect river.current_at(vec2(80, 3)) == Vec2.zero()
  expect (river.current_in(30 * 160 + 80) - river.current_at(vec2(80.5, 30.5))).length() < 0.001
}
