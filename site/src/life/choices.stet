// How a fish chooses where to go. It weighs each place that it might make for, and takes the best
// of those that are worth their strain.
import shading { Vec2, vec2 }
import ../river/channel
import ../river/river { River }
import ../rules/body { Body }
import ../rules/crossing { Prospect, Worth, is_willing, most_worth, relief }
import ../rules/grades { Grade, Side, gap, strain }
import ./fish { Fish, Plan }

// Companions count if they're bound for somewhere this near.
const company_range: F32 = 7

// A place to make for, and the food that's expected there.
pub data Attraction { at: Vec2, food: Worth }

// What there really is for a fish at an attraction: its food, a point of company for each other
// fish that's bound for within 7 units of it, and the water on the way.
pub spec fn Attraction.true_prospect(
  self,
  fish: Fish,
  body: Body,
  mates: [Fish],
  river: River,
) -> Prospect {
  others = mates.count(mate => mate.id != fish.id and (mate.plan.goal - @at).length() < 7)
  waters = waters_between(fish.at, @at, river)
  Prospect(body.tolerance, waters, food: @food, company: min(others, most_worth))
}

// Whether a plan was made for the fish as it is now: it's worth its strain, and what was passed up
// isn't, and it either draws back and expects nothing, or has the true company and water of a goal
// that leaves the fish no worse off than its own river would.
pub spec fn is_true_to_life(
  plan: Plan,
  fish: Fish,
  body: Body,
  mates: [Fish],
  river: River,
) -> Bool {
  goal = Attraction { at: plan.goal, food: plan.prospect.food }
  plan.chosen_in == river.grade_at(fish.at)
    and not is_refused(plan.prospect, body, plan.chosen_in)
    and (if plan.passed_up is some(lure) { is_refused(lure, body, plan.chosen_in) })
    and if plan.drawing_back_to is none {
      plan.prospect == goal.true_prospect(fish, body, mates, river)
        and not is_worse_than_home(plan.prospect, river.grade_at(plan.goal), body)
    } else {
      plan.prospect == Prospect(body.tolerance, [])
    }
}

// Whether a fish would be better off with nothing, in whichever river suits it, than with this food
// and company in this water.
spec fn is_worse_than_home(prospect: Prospect, water: Grade, body: Body) -> Bool {
  net = prospect.food + prospect.company - strain(body.tolerance, water)
  net < -strain(body.tolerance, 0) or net < -strain(body.tolerance, 8)
}

// `shoal_x` is how far down the river its shoal is making for.
pub fn choose(
  fish: Fish,
  body: Body,
  mates: [Fish],
  attractions: [Attraction],
  shoal_x: F32,
  river: River,
) -> Plan {
  claim result.chosen_in == river.grade_at(fish.at)
  claim is_true_to_life(result, fish, body, mates, river)

  // It draws back exactly when each place is either refused or worse than home. Otherwise it's
  // bound for one of them, and expects just what's there.
  claim (result.drawing_back_to is not none) == every offer in attractions {
    prospect = offer.true_prospect(fish, body, mates, river)
    is_refused(prospect, body, result.chosen_in)
      or is_worse_than_home(prospect, river.grade_at(offer.at), body)
  }

  claim result.drawing_back_to is not none or any offer in attractions {
    identical(result.goal, offer.at)
      and result.prospect == offer.true_prospect(fish, body, mates, river)
  }

  // What it passed up was really on offer, and was the best that it refused.
  claim if result.passed_up is some(lure) {
    is_refused(lure, body, result.chosen_in)
      and any offer in attractions { lure == offer.true_prospect(fish, body, mates, river) }
  }

  claim every offer in attractions {
    other = offer.true_prospect(fish, body, mates, river)
    if is_refused(other, body, result.chosen_in) {
      result.passed_up is some(lure) and lure.food + lure.company >= other.food + other.company
    }
  }

  // A course through other water that's a strain adds up to more than that strain.
  spec course = result.prospect
  spec cost = strain(body.tolerance, course.through)
  claim if cost > 0 and course.through != result.chosen_in {
    course.food + course.company + relief(body, result.chosen_in, course.through) > cost
  }

  // What's passed up has no relief, and is worth no more than its strain unless the fish is tired.
  claim if result.passed_up is some(lure) {
    relief(body, result.chosen_in, lure.through) == 0
      and (lure.food + lure.company <= strain(body.tolerance, lure.through)
        or body.energy < 4 * strain(body.tolerance, lure.through))
  }

  here = river.grade_at(fish.at)
  plans = attractions.map(attraction => plan_for(attraction, fish, body, here, mates, river))
  open = plans.filter(plan => {
    is_willing(body, plan.prospect, here, plan.prospect.through)
      and is_worth_staying_for(plan, body, river)
  })

  refused = plans.filter(plan => not is_willing(body, plan.prospect, here, plan.prospect.through))
  best = open.max_by(plan => appeal(plan, body, river)) else retreat(fish, body, here, shoal_x)
  Plan {
    ..best,
    passed_up: refused.map(plan => plan.prospect).max_by(lure => lure.food + lure.company),
  }
}

spec fn is_refused(prospect: Prospect, body: Body, here: Grade) -> Bool {
  not is_willing(body, prospect, here, prospect.through)
}

fn plan_for(
  attraction: Attraction,
  fish: Fish,
  body: Body,
  here: Grade,
  mates: [Fish],
  river: River,
) -> Plan {
  companions = mates.count(mate => {
    mate.id != fish.id and (mate.plan.goal - attraction.at).length() < company_range
  })

  waters = waters_between(fish.at, attraction.at, river)
  prospect =
    Prospect(body.tolerance, waters, food: attraction.food, company: min(companions, most_worth))
  Plan { goal: attraction.at, prospect, chosen_in: here }
}

// A course is judged by the water at six points, of which the last is its goal.
fn waters_between(from: Vec2, to: Vec2, river: River) -> [Grade; 6] {
  claim every k in 1..=6 { result[k - 1] == water_on_the_way(from, to, k, river) }

  var waters: [Grade; 6] = [grades.black; 6]
  for k in 1..=6 { waters[k - 1] = river.grade_at(from.mix(to, F32(k) / 6)) }
  waters
}

pub spec fn water_on_the_way(from: Vec2, to: Vec2, sixths: Int, river: River) -> Grade {
  require 1 <= sixths <= 6

  river.grade_at(from.mix(to, F32(sixths) / 6))
}

// A fish may always stay in the water that it's in, since that's no crossing. But it only wants to
// if the food and company make up for whatever strain its own river would spare it.
fn is_worth_staying_for(plan: Plan, body: Body, river: River) -> Bool {
  at_home = min(strain(body.tolerance, grades.black), strain(body.tolerance, grades.brown))
  on_arrival = strain(body.tolerance, river.grade_at(plan.goal))
  plan.prospect.food + plan.prospect.company >= on_arrival - at_home
}

// The water at the goal matters more than the water on the way, since the fish will stay in it.
fn appeal(plan: Plan, body: Body, river: River) -> Int {
  Prospect { food, company, through, .. } = plan.prospect
  on_arrival = strain(body.tolerance, river.grade_at(plan.goal))
  3 * (food + company) - 2 * on_arrival - strain(body.tolerance, through)
}

// With nowhere worth going, a fish draws back into the river that suits it better, abreast of its
// shoal. A fish steers for its own slot beside a goal, so it would chase one that moved with it.
fn retreat(fish: Fish, body: Body, here: Grade, shoal_x: F32) -> Plan {
  is_on_black_side = fish.at.y < channel.midline(fish.at.x)
  prefers_black = body.tolerance < 4 or (body.tolerance == 4 and is_on_black_side)
  side: Side = if prefers_black { :black } else { :brown }
  goal = vec2(shoal_x, channel.midline(shoal_x) + if side == :black { -16 } else { 16 })
  Plan { goal, prospect: Prospect(body.tolerance, []), chosen_in: here, drawing_back_to: side }
}
