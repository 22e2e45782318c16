import shading { Vec2, vec2 }
import ../life/choices { Attraction }
import ../life/fish { Fish }
import ../life/shoal { shoal_size, steps_per_beat }
import ../river/channel
import ../river/river { River }
import ../rules/grades { Grade }
import ./reading { adds_up }

// In a new river, all nine grades lie within a unit of the midline.
const new_river = River(1)

// A place across the river, in eighths of a unit from the midline toward the brown bank.
fn across(eighths: Int) -> Vec2 { vec2(70, channel.midline(70) + F32(eighths) / 8) }

fn worn_by(tolerance: Grade, water: Grade, beats: Int) -> Body {
  var body = Body(tolerance)
  for _ in 0..beats { body.soak(water) }
  body
}

type NearSeam = Int where -10 <= it <= 10
type Reach = Int where -40 <= it <= 40
type Meal = Int where 0 <= it <= 120
type Count = Int where 0 <= it <= 27
data Offer { away: Reach, food: Meal, mates: Count }
type Offers = List<Offer> where it.size <= 4

// A fish at its beat: anywhere in the seam, however tired, and with any few places to make for.
data Beat { born_to: Grade, lived_in: Grade, beats_lived: Count, at: NearSeam, offers: Offers }

fn Beat.body(self) -> Body { worn_by(@born_to, @lived_in, @beats_lived) }

fn Beat.plan(self) -> Plan {
  attractions = @offers.map(offer => Attraction { at: across(@at + offer.away), food: offer.food })
  mates =
    @offers.flat_map(offer => List.filled(offer.mates, Fish(1, across(@at + offer.away), Body(0))))

  choices.choose(Fish(0, across(@at), @body()), @body(), mates, attractions, new_river)
}

test "the lower line tells only of what the fish refused, whatever its course" (beat: Beat) {
  (plan, body) = (beat.plan(), beat.body())
  line = refusal_line(plan, body)
  if plan.passed_up is some(refused) {
    (food, company, cost) = (refused.food, refused.company, strain(body.tolerance, refused.through))
    sums = "Passed up: food {food} + company {company}, against strain {cost}"
    if food + company <= cost {
      expect line == "{sums}."
    } else {
      expect line == "{sums} (too tired)." and body.energy < 4 * cost
    }
  } else {
    expect line == "It has passed nothing up."
  }
}

// What the card should say of a course that was chosen in the water `here`.
fn expected_course(prospect: Prospect, tolerance: Grade, here: Grade) -> Text {
  gains = "Its course: food {prospect.food} + company {prospect.company}"
  cost = strain(tolerance, prospect.through)
  is_homeward = (prospect.through - tolerance).abs() < (here - tolerance).abs()
  if cost > 0 and prospect.through == here {
    "{gains}. It meets nothing worse than the strain {cost} that it's already in."
  } else if is_homeward and strain(tolerance, here) > 0 {
    "{gains} + relief {strain(tolerance, here)}, against strain {cost}."
  } else {
    "{gains}, against strain {cost}."
  }
}

test "both lines add up, and the course has all that the fish counted" (beat: Beat) {
  (plan, body) = (beat.plan(), beat.body())
  expect adds_up(course_line(plan, body)) and adds_up(refusal_line(plan, body))
  expect course_line(plan, body)
    == expected_course(plan.prospect, body.tolerance, new_river.grade_at(across(beat.at)))
}

// Four handfuls, just across the seam from the tetras.
fn lay_a_feast(edit world: World) {
  x = world.shoals[0].center().x + 6
  for _ in 0..4 { _ = world.drop_fruit(vec2(x, channel.midline(x) + 6)) }
}

test "with a feast every 20 seconds, every fish's card always adds up" {
  set_time_limit(3m)
  var world = World(1), lines = Set<Text>()
  for step in 0..60 * 60 {
    if step % (20 * 60) == 2 * 60 { lay_a_feast(edit world) }
    world.step()
    if step % steps_per_beat != 0 { continue }
    for id in 0..world.ledger.bodies.size {
      card = of(id, world)
      lines.add(card.choice)
      lines.add(card.refusal)
    }
  }

  expect lines.keys().filter(line => not adds_up(line)) == []
  for words in ["relief", "nothing worse", "(too tired)", "nothing up"] {
    expect lines.any(line => line.contains(words))
  }
}

test "a card has the sums of the last beat until the next, whatever water the fish comes to" {
  set_time_limit(2m)
  var world = World(1), changes_of_water = 0
  var cards = List.filled_by(shoal_size, id => of(id, world))
  var waters = List.filled(shoal_size, grades.black)
  for step in 1..=15 * 60 {
    if step == 2 * 60 { lay_a_feast(edit world) }
    places = world.shoals[0].fish.map(fish => fish.at)
    world.step()
    for id, at in places {
      (card, water) = (of(id, world), world.river.grade_at(at))
      if (id + step) % steps_per_beat == 0 {
        tolerance = world.ledger.bodies[id].tolerance
        expect card.choice == expected_course(world.fish(id).plan.prospect, tolerance, water)
        (cards[id], waters[id]) = (card, water)
      } else {
        expect card.choice == cards[id].choice and card.refusal == cards[id].refusal
        if water != waters[id] { changes_of_water += 1 }
      }
    }
  }

  expect changes_of_water > 100
}
