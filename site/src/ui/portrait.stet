// What the page tells of the fish that's being followed.
import ../life/census
import ../life/fish { Plan }
import ../life/history { Entry }
import ../rules/body { Body }
import ../rules/crossing { Prospect, relief }
import ../rules/grades { strain }
import ../rules/ledger { FishId }
import ../world { World }

pub data Portrait { title: Text, energy: Int, history: List<Entry>, choice: Text, refusal: Text }

pub fn of(id: FishId, world: World) -> Portrait {
  (plan, body) = (world.fish(id).plan, world.ledger.bodies[id])
  name = world.shoal_of(id).species.singular
  water = census.name_of(census.home_of(body.tolerance))
  Portrait {
    title: "A {name}, at home in {water} water",
    energy: body.energy,
    history: world.histories[id].entries,
    choice: course_line(plan, body),
    refusal: refusal_line(plan, body),
  }
}

// A tolerance only moves at a beat, just before the fish chooses. So the plan and the body give the
// sums of its last beat, wherever it has got to since.
fn course_line(plan: Plan, body: Body) -> Text {
  claim result.starts_with("Its course: nowhere") == (plan.drawing_back_to is not none)

  if plan.drawing_back_to is some(side) {
    return "Its course: nowhere is worth going, so it's drawing back to the {side.name} river."
  }

  (prospect, here) = (plan.prospect, plan.chosen_in)
  cost = strain(body.tolerance, prospect.through)
  eased = relief(body, here, prospect.through)
  course = "Its course: {lures(prospect)}"
  if cost > 0 and prospect.through == here {
    "{course}. It meets nothing worse than the strain {cost} that it's already in."
  } else if eased > 0 {
    "{course} + relief {eased}, against strain {cost}."
  } else {
    "{course}, against strain {cost}."
  }
}

// A fish never refuses water that's nearer to its own, so there's no relief in what it passed up.
fn refusal_line(plan: Plan, body: Body) -> Text {
  prospect = plan.passed_up else return "It has passed nothing up."
  "Passed up: {weighing(prospect, body)}{excuse(prospect, body)}."
}

fn lures(prospect: Prospect) -> Text { "food {prospect.food} + company {prospect.company}" }

fn weighing(prospect: Prospect, body: Body) -> Text {
  "{lures(prospect)}, against strain {strain(body.tolerance, prospect.through)}"
}

// If a trip was worth its strain, the only other reason to refuse it is a lack of energy.
fn excuse(prospect: Prospect, body: Body) -> Str {
  is_worthwhile = prospect.food + prospect.company > strain(body.tolerance, prospect.through)
  if is_worthwhile { " (too tired)" } else { "" }
}

test "a portrait gives the sums that the fish did" {
  (fish, feast) = (Body(1), Prospect(1, [8], food: 60, company: 13))
  expect weighing(feast, fish) == "food 60 + company 13, against strain 72"
  expect excuse(feast, fish) == " (too tired)"
    and excuse(Prospect { ..feast, company: 12 }, fish) == ""
  expect of(28 * 2 - 1, World(1)).title == "A pacu, at home in brown water"
}
