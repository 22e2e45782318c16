import ../rules/grades { black, brown }

// In a new river the seam is straight, and lies at about y = 44 here.
const home = vec2(70, 30)
const far_side = vec2(70, 58)

// The plan of a black-water fish at home, whose mates are all bound for the far side.
fn plan_with(food_at_home: Worth, food_across: Worth, mates_across: Int) -> Plan {
  fish = Fish(0, home, Body(black))
  mates = [fish] + List.filled_by(mates_across, k => Fish(k + 1, far_side, Body(brown)))
  attractions = [
    Attraction { at: home + vec2(10, 0), food: food_at_home },
    Attraction { at: far_side, food: food_across },
  ]

  choose(fish, Body(black), mates, attractions, 70, River(1))
}

test "food and company together can outweigh a strain that neither does alone" {
  expect plan_with(0, 80, 0).goal != far_side and plan_with(0, 0, 27).goal != far_side
  expect plan_with(0, 80, 27).goal == far_side
  expect plan_with(0, 80, 27).prospect
    == Prospect { food: 80, company: 27, through: brown, blackest: black, brownest: brown }
}

test "a crossing that's worthwhile still loses to a better meal at home" {
  expect plan_with(30, 80, 27).goal == home + vec2(10, 0)
}

test "a fish remembers the best that it refused" {
  expect plan_with(5, 60, 3).passed_up == Prospect(black, [brown], food: 60, company: 3)
  expect plan_with(5, 99, 0).passed_up is none
}

test "with nowhere worth going, a fish draws back from the seam and expects nothing" {
  fish = Fish(0, vec2(70, 40), Body(black))
  plan = choose(fish, Body(black), [fish], [Attraction { at: far_side, food: 9 }], 70, River(1))
  expect plan.goal.y < 32 and plan.prospect == Prospect(black, [])
}

test "a fish that's in the wrong river goes home, unless what's there is worth the strain" {
  fish = Fish(0, far_side, Body(black))
  deeper = far_side + vec2(5, 10)
  for (food, is_staying) in [(22, false), (97, false), (99, true)] {
    plan = choose(fish, Body(black), [fish], [Attraction { at: deeper, food }], 70, River(1))
    expect River(1).grade_at(plan.goal) == if is_staying { brown } else { black }
  }
}

// The company that a fish expects at a goal that it's already bound for, if its mates are bound for
// these places. They're all still at home.
fn company_expected(goals: [Vec2]) -> Worth {
  goal = home + vec2(20, 0)
  var shoal = List.filled_by(goals.size + 1, id => Fish(id, home, Body(black)))
  shoal[0].plan.goal = goal
  for k, offset in goals { shoal[k + 1].plan.goal = goal + offset }
  choose(
    shoal[0],
    Body(black),
    shoal,
    [Attraction { at: goal, food: 5 }],
    70,
    River(1),
  ).prospect.company
}

test "company is the other fish that are bound for within 7 units, and never the fish itself" {
  expect company_expected([]) == 0
  expect company_expected([vec2(0, 0), vec2(-6.9, 0), vec2(0, 6.9)]) == 3
  expect company_expected([vec2(-20, 0), vec2(7.1, 0), vec2(5, -5)]) == 0
}

test "the way to a goal in a fish's own water is as strange as what lies between" {
  river = River(1)
  expect Prospect(black, waters_between(far_side, home, river)).through == brown
  expect Prospect(black, waters_between(home, home + vec2(20, 0), river)).through == black
}

test "a fish draws back to the river that suits it better, or else to the side that it's on" {
  for (tolerance, y, is_to_black) in [
    (3, 50, true), (5, 40, false), (4, 40, true), (4, 50, false),
  ] {
    body = Body(Grade(tolerance))
    plan = choose(Fish(0, vec2(70, F32(y)), body), body, [], [], 70, River(1))
    expect River(1).grade_at(plan.goal) == if is_to_black { black } else { brown }
  }
}
