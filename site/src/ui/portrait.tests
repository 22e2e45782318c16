import shading { Vec2, vec2 }
import ../life/choices { Attraction }
import ../life/fish { Fish }
import ../river/channel
import ../river/river { River }
import ../rules/grades { Grade }

// In a new river, all nine grades lie within a unit of the midline.
const new_river = River(1)

// A place across the river, in eighths of a unit from the midline toward the brown bank.
fn across(eighths: Int) -> Vec2 { vec2(70, channel.midline(70) + F32(eighths) / 8) }

fn worn_by(tolerance: Grade, water: Grade, beats: Int) -> Body {
  var body = Body(tolerance)
  for _ in 0..beats { body.soak(water) }
  body
}

type NearSeam = Int where -10 <= it <= 10
type Reach = Int where -40 <= it <= 40
type Meal = Int where 0 <= it <= 120
type Count = Int where 0 <= it <= 27
data Offer { away: Reach, food: Meal, mates: Count }
type Offers = List<Offer> where it.size <= 4

// A fish at its beat: anywhere in the seam, however tired, and with any few places to make for.
data Beat { born_to: Grade, lived_in: Grade, beats_lived: Count, at: NearSeam, offers: Offers }

fn Beat.body(self) -> Body { worn_by(@born_to, @lived_in, @beats_lived) }

fn Beat.plan(self) -> Plan {
  attractions = @offers.map(offer => Attraction { at: across(@at + offer.away), food: offer.food })
  mates =
    @offers.flat_map(offer => List.filled(offer.mates, Fish(1, across(@at + offer.away), Body(0))))

  choices.choose(Fish(0, across(@at), @body()), @body(), mates, attractions, new_river)
}

test "the lower line tells only of what the fish refused, whatever its course" (beat: Beat) {
  (plan, body) = (beat.plan(), beat.body())
  line = refusal_line(plan, body)
  if plan.passed_up is some(refused) {
    (food, company, cost) = (refused.food, refused.company, strain(body.tolerance, refused.through))
    sums = "Passed up: food {food} + company {company}, against strain {cost}"
    if food + company <= cost {
      expect line == "{sums}."
    } else {
      expect line == "{sums} (too tired)." and body.energy < 4 * cost
    }
  } else {
    expect line == "It has passed nothing up."
  }
}
