import ../rules/crossing { Prospect }
import ../rules/grades { black, brown }

// It's far enough from the seam to feel the same water all round.
test "a fish bolts from a river that strains it, unless that's where its course leads" {
  (tolerance, bound_for) = (each(black..=brown), each(black..=brown))
  (water, y, homeward) = each((black, 28, 1), (brown, 62, -1))
  var fish = Fish(0, vec2(70, F32(y)), Body(tolerance))
  fish.plan.prospect = Prospect(tolerance, [bound_for], food: 200)
  is_bolting = shy_of_water(fish, Body(tolerance), River(1)).y * F32(homeward) > 0
  expect is_bolting == (strain(tolerance, water) > 0 and bound_for != water)
}
