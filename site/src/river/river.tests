fn flow_for(edit river: River, seconds: Int) {
  for _ in 0..seconds * 10 { river.step(0.1) }
}

// How many squares across the river have mixed water at this distance downstream.
fn mixed_width(river: River, x: Int) -> Int {
  List.filled_by(60, k => 15 + k).count(y => grades.is_mixed(river.grade_at(vec2(F32(x), F32(y)))))
}

test "the rivers run side by side, and the seam between them swirls but stays narrow" {
  var river = River(1)
  flow_for(edit river, 40)
  columns = List.filled_by(130, k => 30 + k)
  expect columns.all(x => river.grade_at(vec2(F32(x), 22)) == grades.black)
  expect columns.all(x => river.grade_at(vec2(F32(x), 68)) == grades.brown)
  expect columns.sum(x => mixed_width(river, x)) < columns.size * 7

  expect columns.any(x => river.grade_at(vec2(F32(x), channel.midline(F32(x)) - 3)) == grades.brown)
}

test "both rivers run downstream, the brown one faster, and the land is still" {
  var river = River(1)
  flow_for(edit river, 1)
  expect 3 < river.current_at(vec2(80, 28)).x < river.current_at(vec2(80, 62)).x < 7
  expect river.current_at(vec2(80, 3)) == Vec2.zero()
  expect (river.current_in(30 * 160 + 80) - river.current_at(vec2(80.5, 30.5))).length() < 0.001
}

test "a sandbar on the seam makes a wide lee with every grade of water in it" {
  var plain = River(1), barred = River(1)
  expect barred.raise_sandbar(vec2(70, 43))
  flow_for(edit plain, 20)
  flow_for(edit barred, 20)
  lee = List.filled_by(20, k => 85 + k)
  expect lee.sum(x => mixed_width(barred, x)) > 2 * lee.sum(x => mixed_width(plain, x))
  expect barred.current_at(vec2(70, 43)).length() < 0.1

  seen = lee.flat_map(x => List.filled_by(30, k => barred.grade_at(vec2(F32(x), F32(28 + k)))))
  expect Set.of(seen).size == 9
}

test "a sandbar needs open water, and can be sunk again" {
  var river = River(1)
  expect not river.raise_sandbar(vec2(80, 4)) and not river.raise_sandbar(vec2(12, 46))
  expect river.raise_sandbar(vec2(80, 40)) and not river.raise_sandbar(vec2(80, 48))
  flow_for(edit river, 2)
  expect not river.sink_sandbar(vec2(80, 50)) and river.sink_sandbar(vec2(82, 41))
  flow_for(edit river, 2)
  expect river.sandbars.is_empty()
}

test "a sixth sandbar sinks the oldest" {
  var river = River(1)
  for k in 0..7 { expect river.raise_sandbar(vec2(34 + F32(k) * 19, 44)) }
  flow_for(edit river, 2)
  expect river.sandbars.map(bar => bar.at.x) == [72, 91, 110, 129, 148]
}

test "each grade is a ninth of the way from no silt to all silt" {
  var river = River(1)
  cases: List<(F32, Grade)> = [
    (0, 0), (0.11, 0), (0.112, 1), (0.444, 3), (0.445, 4), (0.555, 4), (0.556, 5), (0.888, 7),
    (0.889, 8), (1, 8),
  ]
  for (silt, grade) in cases {
    river.silt = Field.of(at => if (at - vec2(80, 30)).length() < 1 { silt } else { 1 - silt })
    expect river.grade_at(vec2(80, 30)) == grade
  }
}
