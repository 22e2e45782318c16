// All that one step of the world may do to one fish. World.step claims it of every fish. It's only
// for proofs, and none of it runs.
//
// The proof goes up in three stages:
// 1. Each part of a shoal's step claims its own share. Shoal.eat claims `has_eaten`,
//    Shoal.soak_and_plan claims `has_soaked_and_planned`, and Shoal.swim `Fish.has_swum_from`.
// 2. World.step_shoals runs those in that order, and proves that they add up to `has_moved_on`,
//    which says that each fish's step `is_lawful`.
// 3. The lemmas at the end get README.md's promises from `is_lawful` alone.
import ../river/river { River }
import ../rules/body { Body }
import ../rules/crossing { is_willing }
import ../rules/grades { Grade, gap, strain }
import ../rules/ledger { FishId, Ledger }
import ../rules/pastures { Pastures }
import ./choices { is_true_to_life, water_on_the_way }
import ./fish { Fish, carried }
import ./fruit { Fruit, Scent, heap_at }
import ./shoal { Shoal, is_due, shoal_size }

// A fish and its body at one moment. If it has a berry waiting, `berry` is the step that it was
// tossed after.
pub spec data Life { fish: Fish, body: Body, berry: Int? }

// A fish swallows its berry at a beat, once the berry has had 27 steps to land and there's room for
// all 100 of it.
spec fn Life.swallows_berry(self, step: Int) -> Bool {
  is_due(@fish.id, step)
    and @berry is some(tossed)
    and step > tossed + 27
    and @body.energy + 100 <= 2000
}

// What a fish has around it in a step, or in one part of a step. Its mates, the fruit and the
// ledger are as that found them, and the river has already flowed. `pastures` have had the step's
// growth, and no grazing.
pub spec data Scene {
  step: Int,
  river: River,
  mates: List<Fish>,
  fruit: List<Fruit>,
  ledger: Ledger,
  pastures: Pastures,
}

// ## The parts of a beat

// Whether the fish has swallowed its berry if that was ready. Otherwise it has had one bite of a
// fruit in its reach, or else had none to take.
pub spec fn has_eaten(
  fish: Fish,
  fruit: [Fruit],
  before: Ledger,
  after: Ledger,
  step: Int,
) -> Bool {
  require fish.id < before.bodies.size, fish.id < after.bodies.size

  if before.is_berry_ready(fish.id, step) {
    return after.bodies[fish.id].condition() == before.bodies[fish.id].condition().after_eating(100)
      and not after.berries.has(fish.id)
      and identical(after.fruit, before.fruit)
  }

  if not identical(after.berries, before.berries) { return false }
  (any one in fruit {
    one.is_within_reach(fish.at)
      and before.left_in(one.id) > 0
      and after.is_after_bite(before, fish.id, one.id)
  })
    or (identical(after, before) and every one in fruit {
      not one.is_within_reach(fish.at) or before.left_in(one.id) == 0
    })
}

// Whether a fish that was due has soaked once and made a true plan, and any other is as it was.
pub spec fn has_soaked_and_planned(
  was: Fish,
  fish: Fish,
  ledger: Ledger,
  scents: [Scent],
  scene: Scene,
) -> Bool {
  require was.id < scene.ledger.bodies.size, was.id < ledger.bodies.size

  (body, now) = (scene.ledger.bodies[was.id], ledger.bodies[was.id])
  fish.id == was.id
    and identical(fish.at, was.at)
    and if is_due(was.id, scene.step) {
      ledger.has_soaked(was.id, body.condition(), scene.river.grade_at(was.at))
        and is_true_to_life(fish.plan, was, now, scene.mates, scene.river)
        and (fish.plan.expects_only_grazing(scene.pastures, scene.river) or any scent in scents {
          identical(scent.at, fish.plan.goal) and 40 * fish.plan.prospect.food <= scent.energy
        })
    } else {
      now == body and identical(fish.plan, was.plan)
    }
}

// ## A whole step

// Whether the step from this scene was lawful for each fish of the shoal.
pub spec fn has_moved_on(shoal: Shoal, ledger: Ledger, scene: Scene) -> Bool {
  shoal.fish.size == scene.mates.size and every k, fish in scene.mates {
    fish.id < scene.ledger.bodies.size
      and fish.id < ledger.bodies.size
      and is_lawful(
        Life { fish, body: scene.ledger.bodies[fish.id], berry: scene.ledger.berries.get(fish.id) },
        Life {
          fish: shoal.fish[k],
          body: ledger.bodies[fish.id],
          berry: ledger.berries.get(fish.id),
        },
        scene,
      )
      and (not is_due(fish.id, scene.step) or has_grazed_its_fill(fish, ledger, scene))
  }
}

// A fish only grazes less than it would like if its pasture is bare by the end of the step.
spec fn has_grazed_its_fill(fish: Fish, ledger: Ledger, scene: Scene) -> Bool {
  require fish.id < scene.ledger.bodies.size, fish.id < ledger.bodies.size

  was = scene.ledger.bodies[fish.id].condition()
  eaten = ledger.bodies[fish.id].from_fruit - was.from_fruit
  ledger.has_soaked(fish.id, was.after_eating(eaten), scene.river.grade_at(fish.at))
}

// Between its beats, a fish's body and plan stay as they are. On every step it's moved only by the
// river, and by a stroke that keeps the rule for crossing. Its berry waits until it's swallowed.
pub spec fn is_lawful(was: Life, now: Life, scene: Scene) -> Bool {
  now.fish.has_swum_from(was.fish.at, now.body, scene.river, 1.0 / 60.0)
    and now.berry == (if was.swallows_berry(scene.step) { none } else { was.berry })
    and if is_due(was.fish.id, scene.step) {
      has_had_one_beat(was, now.body, scene) and has_a_true_plan(was.fish, now, scene)
    } else {
      now.body == was.body and identical(now.fish.plan, was.fish.plan)
    }
}

// It swallows its berry, or else takes at most one bite, and only with a fruit in reach. Then it
// soaks once where it is.
spec fn has_had_one_beat(was: Life, body: Body, scene: Scene) -> Bool {
  (eaten, grazed) = (body.from_fruit - was.body.from_fruit, body.grazed - was.body.grazed)
  0 <= eaten <= 120
    and (if was.swallows_berry(scene.step) {
      eaten == 100
    } else {
      eaten == 0 or any one in scene.fruit { one.is_within_reach(was.fish.at) }
    })
    and body.condition() == was.body.condition()
      .after_eating(eaten)
      .after_soaking(scene.river.grade_at(was.fish.at), grazed)
}

// Its food is either what the pastures really hold, or a fruit that floats at its goal, in a heap
// with 40 energy for each point.
spec fn has_a_true_plan(fish: Fish, now: Life, scene: Scene) -> Bool {
  (goal, food) = (now.fish.plan.goal, now.fish.plan.prospect.food)
  is_true_to_life(now.fish.plan, fish, now.body, scene.mates, scene.river)
    and (now.fish.plan.expects_only_grazing(scene.pastures, scene.river)
      or (40 * food <= heap_at(goal, scene.fruit, scene.ledger)
        and any one in scene.fruit { one.is_afloat() and identical(one.at, goal) }))
}

// ## What follows for the fish

// The brief's three rules, in its own terms. They'd fail if `is_lawful` were ever loosened too far.
pub proof fn keeps_the_brief(was: Life, now: Life, scene: Scene) {
  require is_lawful(was, now, scene)

  spec water = scene.river.grade_at(was.fish.at)
  claim gap(now.body.tolerance, was.body.tolerance) <= 1
  claim now.body.tolerance == was.body.tolerance
    or gap(now.body.tolerance, water) < gap(was.body.tolerance, water)

  spec here = scene.river.grade_at(carried(was.fish.at, scene.river, 1.0 / 60.0))
  spec there = scene.river.grade_at(now.fish.at)
  spec cost = strain(now.body.tolerance, there)
  spec lure = now.fish.plan.prospect.food + now.fish.plan.prospect.company
  claim if cost > strain(now.body.tolerance, here) { lure > cost and now.body.energy >= cost + 3 }

  claim now.body.energy <= max(was.body.energy + now.body.from_fruit - was.body.from_fruit, 800)
  claim if now.body.from_fruit != was.body.from_fruit {
    (was.berry is not none and now.berry is none) or any one in scene.fruit { one.is_afloat() }
  }
}

// A berry is only ever gone because its own fish has gained all of it. A fish that has no other
// fruit in reach gains that or nothing, whatever berries are around it.
pub proof fn a_berry_is_eaten_whole_by_its_own_fish(was: Life, now: Life, scene: Scene) {
  require is_lawful(was, now, scene)

  spec gain = now.body.from_fruit - was.body.from_fruit
  claim now.berry == was.berry or (now.berry is none and gain == 100)
  claim if now.berry == was.berry and gain != 0 {
    any one in scene.fruit { one.is_within_reach(was.fish.at) }
  }
}

// Whether these are one fish's lives from the toss of a berry, and after each of the next 60 steps.
spec fn is_second_after_toss(lives: [Life], scenes: [Scene], id: FishId, tossed: Size) -> Bool {
  lives.size == 61 and scenes.size == 60 and lives[0].berry == tossed and every k in 0..60 {
    scenes[k].step == tossed + k + 1
      and lives[k].fish.id == id
      and is_lawful(lives[k], lives[k + 1], scenes[k])
  }
}

// A hungry fish has all of its berry within a second, whatever water and fruit it meets.
pub proof fn a_hungry_fish_soon_has_its_berry(
  lives: [Life],
  scenes: [Scene],
  id: FishId,
  tossed: Size,
) {
  require is_second_after_toss(lives, scenes, id, tossed), lives[0].body.energy < 600

  claim any k in 0..60 {
    lives[k].berry == tossed
      and lives[k + 1].berry is none
      and lives[k + 1].body.from_fruit == lives[k].body.from_fruit + 100
  }

  // This many steps come before its first beat with the berry landed.
  spec wait = 56 - (id + tossed + 57) % 30
  it_still_has_room(lives, scenes, id, tossed, wait, wait)

  // That beat is the one that the claim asks for.
  prove lives[wait].swallows_berry(scenes[wait].step)
}

// It has at most one beat while the berry falls, and that can't fill it.
proof fn it_still_has_room(
  lives: [Life],
  scenes: [Scene],
  id: FishId,
  tossed: Size,
  wait: Int,
  k: Size,
) {
  require is_second_after_toss(lives, scenes, id, tossed), lives[0].body.energy < 600
  require 27 <= wait <= 56, is_due(id, tossed + wait + 1), k <= wait

  claim lives[k].berry == tossed
    and lives[k].body.energy <= if k > max(wait - 30, 0) { 800 } else { 599 }

  if k > 0 {
    it_still_has_room(lives, scenes, id, tossed, wait, k - 1)
    prove is_lawful(lives[k - 1], lives[k], scenes[k - 1])
  }
}

// Any stroke that a fish makes from this beat until its next, into other water that's a strain and
// no nearer to its own, ends between its tolerance and the water at some point of its course.
// So it's no stranger than the water that the course was weighed by.
pub proof fn worse_water_is_on_its_way(
  was: Life,
  now: Life,
  scene: Scene,
  here: Grade,
  there: Grade,
) {
  require is_lawful(was, now, scene), is_due(was.fish.id, scene.step)
  require is_willing(now.body, now.fish.plan.prospect, here, there), there != here
  require gap(now.body.tolerance, there) >= max(gap(now.body.tolerance, here), 2)

  claim any sixths in 1..=6 {
    water = water_on_the_way(was.fish.at, now.fish.plan.goal, sixths, scene.river)
    min(now.body.tolerance, water) <= there <= max(now.body.tolerance, water)
  }

  claim gap(now.body.tolerance, there) <= gap(now.body.tolerance, now.fish.plan.prospect.through)
}

// With no fruit afloat, no fish makes a plan that could take it out into water 7 or 8 grades from
// its own, which is a leap from one river to the other.
pub proof fn only_fruit_is_worth_a_leap(
  was: Life,
  now: Life,
  scene: Scene,
  here: Grade,
  there: Grade,
) {
  require is_lawful(was, now, scene), is_due(was.fish.id, scene.step)
  require scene.mates.size == shoal_size, every one in scene.fruit { not one.is_afloat() }
  require gap(now.body.tolerance, there) > max(gap(now.body.tolerance, here), 6)

  claim not is_willing(now.body, now.fish.plan.prospect, here, there)
}
