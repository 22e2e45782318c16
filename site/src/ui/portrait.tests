import shading { Vec2, vec2 }
import ../life/choices { Attraction }
import ../life/fish { Fish }
import ../life/shoal { shoal_size, steps_per_beat }
import ../river/channel
import ../river/river { River }
import ../rules/crossing { Worth }
import ../rules/grades { Grade }
import ../world { across_from_tetras, lay_a_feast }
import ./reading { adds_up }

// In a new river, all nine grades lie within a unit of the midline.
const new_river = River(1)

// A place across the river, in eighths of a unit from the midline toward the brown bank.
fn across(eighths: Int) -> Vec2 { vec2(70, channel.midline(70) + F32(eighths) / 8) }

fn worn_by(tolerance: Grade, water: Grade, beats: Int) -> Body {
  var body = Body(tolerance)
  for _ in 0..beats { _ = body.soak(water, 12_000) }
  body
}

// The first place in this water, going from the black river to the brown one.
fn edge_of(water: Grade) -> Vec2 {
  List.filled_by(21, k => across(k - 10)).first_where(at => new_river.grade_at(at) == water)
    else panic("the seam has every grade")
}

// A fish feels the water at six places on its way, and this goal puts the first in `water`.
fn by_way_of(water: Grade, from: Vec2) -> Vec2 { from.mix(edge_of(water), 6) }

// A fish that has just chosen among some goals, each with its food and its company.
fn after_a_beat(body: Body, at: Vec2, goals: [(Vec2, Worth, Size)]) -> Fish {
  var fish = Fish(0, at, body)
  attractions = goals.map(((goal, food, _)) => Attraction { at: goal, food })
  mates = goals.flat_map(((goal, _, company)) => List.filled(company, Fish(1, goal, body)))
  fish.plan = choices.choose(fish, body, mates, attractions, at.x, new_river)
  fish
}

const in_black = across(-80)
const in_brown = across(80)

test "a fish that leaps for fruit has passed nothing up" {
  plan = after_a_beat(Body(0), in_black, [(in_brown, 183, 22)]).plan
  expect course_line(plan, Body(0)) == "Its course: food 183 + company 22, against strain 98."
  expect refusal_line(plan, Body(0)) == "It has passed nothing up."
}

test "a fish on its way home counts the relief of the water that it was in at its beat" {
  line = "Its course: food 3 + company 25 + relief 98, against strain 32."
  var fish = after_a_beat(Body(0), edge_of(8), [(by_way_of(5, edge_of(8)), 3, 25)])
  expect course_line(fish.plan, Body(0)) == line

  for _ in 0..steps_per_beat - 1 {
    if new_river.grade_at(fish.at) <= 3 { break }
    fish.steer(vec2(0, -6), 6, new_river, 1.0 / 60.0)
    fish.stroke(Body(0), new_river, 1.0 / 60.0)
  }

  expect new_river.grade_at(fish.at) == 3 and course_line(fish.plan, Body(0)) == line
}

test "a fish that stays in the water that strains it isn't crossing" {
  plan = after_a_beat(Body(0), in_brown, [(in_black, 3, 27)]).plan
  expect course_line(plan, Body(0))
    == "Its course: food 3 + company 27. It meets nothing worse than the strain 98 that it's already in."
}

test "relief shows even when the way home is no strain" {
  plan = after_a_beat(Body(8), edge_of(4), [(by_way_of(7, edge_of(4)), 3, 20)]).plan
  expect course_line(plan, Body(8))
    == "Its course: food 3 + company 20 + relief 18, against strain 0."
}

test "a fish at home shows what wasn't worth crossing for" {
  plan = after_a_beat(Body(0), in_black, [(in_black, 3, 27), (in_brown, 3, 0)]).plan
  expect course_line(plan, Body(0)) == "Its course: food 3 + company 27, against strain 0."
  expect refusal_line(plan, Body(0)) == "Passed up: food 3 + company 0, against strain 98."
}

test "a fish that can't pay for a worthwhile crossing is too tired" {
  body = worn_by(1, 8, 12)
  expect body.tolerance == 1 and body.energy == 200
  plan = after_a_beat(body, edge_of(1), [(in_brown, 60, 13)]).plan
  expect refusal_line(plan, body)
    == "Passed up: food 60 + company 13, against strain 72 (too tired)."
}

test "water that's as strange on the other side is a crossing, and no relief" {
  plan = after_a_beat(Body(4), edge_of(0), [(by_way_of(8, edge_of(0)), 3, 20)]).plan
  expect course_line(plan, Body(4)) == "Its course: food 3 + company 20, against strain 18."
}

const back_to_black = "Its course: nowhere is worth going, so it's drawing back to the black river."
const back_to_brown = "Its course: nowhere is worth going, so it's drawing back to the brown river."

test "a fish with nowhere worth going is drawing back, to the river that it chose" {
  tempted = after_a_beat(Body(0), vec2(70, 40), [(in_brown, 9, 0)]).plan
  expect course_line(tempted, Body(0)) == back_to_black
  expect refusal_line(tempted, Body(0)) == "Passed up: food 9 + company 0, against strain 98."

  idle = after_a_beat(Body(4), vec2(70, 50), []).plan
  expect course_line(idle, Body(4)) == back_to_brown
  expect refusal_line(idle, Body(4)) == "It has passed nothing up."
}

test "a fish that chose a place with nothing there keeps its sums, as does one before its first beat" {
  line = "Its course: food 0 + company 0, against strain 0."
  expect course_line(after_a_beat(Body(0), vec2(70, 40), [(in_black, 0, 0)]).plan, Body(0)) == line
  expect of(each(0, shoal_size), World(1)).choice == line
}

type NearSeam = Int where -10 <= it <= 10
type Reach = Int where -40 <= it <= 40
type Meal = Int where 0 <= it <= 120
type Count = Int where 0 <= it <= 27
data Offer { away: Reach, food: Meal, mates: Count }
type Offers = List<Offer> where it.size <= 4

// A fish at its beat: anywhere in the seam, however tired, and with any few places to make for.
data Beat { born_to: Grade, lived_in: Grade, beats_lived: Count, at: NearSeam, offers: Offers }

fn Beat.body(self) -> Body { worn_by(@born_to, @lived_in, @beats_lived) }

fn Beat.plan(self) -> Plan {
  goals: List<(Vec2, Worth, Size)> =
    @offers.map(offer => (across(@at + offer.away), offer.food, offer.mates))
  after_a_beat(@body(), across(@at), goals).plan
}

test "the lower line tells only of what the fish refused, whatever its course" (beat: Beat) {
  (plan, body) = (beat.plan(), beat.body())
  line = refusal_line(plan, body)
  if plan.passed_up is some(refused) {
    (food, company, cost) = (refused.food, refused.company, strain(body.tolerance, refused.through))
    sums = "Passed up: food {food} + company {company}, against strain {cost}"
    if food + company <= cost {
      expect line == "{sums}."
    } else {
      expect line == "{sums} (too tired)." and body.energy < 4 * cost
    }
  } else {
    expect line == "It has passed nothing up."
  }
}

// What the card should say of a course that was chosen in the water `here`.
fn expected_course(plan: Plan, tolerance: Grade, here: Grade) -> Text {
  if plan.drawing_back_to is not none {
    return if plan.goal.y < channel.midline(plan.goal.x) { back_to_black } else { back_to_brown }
  }

  prospect = plan.prospect
  gains = "Its course: food {prospect.food} + company {prospect.company}"
  cost = strain(tolerance, prospect.through)
  is_homeward = (prospect.through - tolerance).abs() < (here - tolerance).abs()
  if cost > 0 and prospect.through == here {
    "{gains}. It meets nothing worse than the strain {cost} that it's already in."
  } else if is_homeward and strain(tolerance, here) > 0 {
    "{gains} + relief {strain(tolerance, here)}, against strain {cost}."
  } else {
    "{gains}, against strain {cost}."
  }
}

test "both lines add up, and the course has all that the fish counted" (beat: Beat) {
  (plan, body) = (beat.plan(), beat.body())
  expect adds_up(course_line(plan, body)) and adds_up(refusal_line(plan, body))
  expect course_line(plan, body)
    == expected_course(plan, body.tolerance, new_river.grade_at(across(beat.at)))
}

// This goes by where the fish is bound, and by nothing else in its plan.
test "the card says that a fish is drawing back exactly when it's bound for no place on offer" (
  beat: Beat,
) {
  (plan, body) = (beat.plan(), beat.body())
  line = course_line(plan, body)
  if beat.offers.any(offer => across(beat.at + offer.away) == plan.goal) {
    expect line.starts_with("Its course: food ")
  } else {
    water = new_river.grade_at(plan.goal)
    expect (water == 0 and line == back_to_black) or (water == 8 and line == back_to_brown)
  }
}

test "with a feast every 20 seconds, every fish's card always adds up" {
  set_time_limit(3m)
  var world = World(1), lines = Set<Text>()
  for step in 0..120 * 60 {
    if step % (20 * 60) == 2 * 60 { lay_a_feast(edit world, across_from_tetras(world)) }
    world.step()
    if step % steps_per_beat != 0 { continue }
    for id in 0..world.ledger.bodies.size {
      card = of(id, world)
      lines.add(card.choice)
      lines.add(card.refusal)
    }
  }

  expect lines.keys().filter(line => not adds_up(line)) == []
  for words in ["relief", "nothing worse", "(too tired)", "nothing up", "drawing back"] {
    expect lines.any(line => line.contains(words))
  }
}

test "a card has the sums of the last beat until the next, whatever water the fish comes to" {
  set_time_limit(2m)
  var world = World(1), changes_of_water = 0
  var cards = List.filled_by(shoal_size, id => of(id, world))
  var waters = List.filled(shoal_size, grades.black)
  for step in 1..=15 * 60 {
    if step == 2 * 60 { lay_a_feast(edit world, across_from_tetras(world)) }
    places = world.shoals[0].fish.map(fish => fish.at)
    world.step()
    for id, at in places {
      (card, water) = (of(id, world), world.river.grade_at(at))
      if (id + step) % steps_per_beat == 0 {
        tolerance = world.ledger.bodies[id].tolerance
        expect card.choice == expected_course(world.fish(id).plan, tolerance, water)
        (cards[id], waters[id]) = (card, water)
      } else {
        expect card.choice == cards[id].choice and card.refusal == cards[id].refusal
        if water != waters[id] { changes_of_water += 1 }
      }
    }
  }

  expect changes_of_water > 100
}

test "a card's history has that fish's own water and tolerance, from every two seconds" {
  set_time_limit(2m)
  var world = World(1)
  var lives = world.ledger.bodies.map(body => List.filled(60, Entry {
    water: body.tolerance,
    tolerance: body.tolerance,
  }))

  lay_a_feast(edit world, across_from_tetras(world))
  for _ in 0..5 {
    for _ in 0..2 * 60 { world.step() }
    for id, body in world.ledger.bodies {
      lives[id].push(Entry {
        water: world.river.grade_at(world.fish(id).at),
        tolerance: body.tolerance,
      })
    }
  }

  expect lives.any(life => life.any(entry => entry.water != entry.tolerance))
  for id, life in lives { expect of(id, world).history == life[5..] }
}
