import ../rules/grades { black, brown }

// Swims straight for the brown river for three seconds, and returns the water that it ends up in.
fn charge_the_seam(prospect: Prospect) -> Int {
  (river, body) = (River(1), Body(black))
  var fish = Fish(0, vec2(60, 35), body)
  fish.plan.prospect = prospect
  for _ in 0..180 {
    fish.drift(river, 1.0 / 60.0)
    fish.steer(vec2(0, 10), 12, river, 1.0 / 60.0)
    fish.stroke(body, river, 1.0 / 60.0)
  }

  river.grade_at(fish.at)
}

test "a fish stops at the seam unless there's enough for it on the other side" {
  expect charge_the_seam(Prospect(black, [brown], food: 99)) == brown
  expect charge_the_seam(Prospect(black, [brown], food: 98)) < brown
  expect charge_the_seam(Prospect(black, [brown])) <= 2
}

test "a sandbar that rises under a fish pushes it clear" {
  var river = River(1), fish = Fish(0, vec2(60, 30.5), Body(black))
  expect river.raise_sandbar(vec2(60, 30))
  for _ in 0..60 {
    river.step(0.05)
    fish.drift(river, 0.05)
  }

  expect river.sandbars[0].distance_to(fish.at) > 0
}

test "in open water, a fish that makes no stroke goes with the current, however hard it's swimming" {
  (river, start) = (River(1), vec2(70, each(28.0, 62.0)))
  var fish = Fish(0, start, Body(black))
  for _ in 0..each(0, 60) { fish.steer(vec2(0, 17), 17, river, 1.0 / 60.0) }
  fish.drift(river, 1)
  expect (fish.at - start - river.current_at(start) * 0.45).length() < 0.001
}
