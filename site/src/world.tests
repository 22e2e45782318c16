import ./life/fish { Fish }
import ./river/channel
import ./rules/body { Body, Energy, starved_to }
import ./rules/grades { Grade }
import ./rules/ledger { ledger_of, ledger_with }

// ## Helpers, some of which other tests share

fn run_for(edit world: World, seconds: Int) {
  for _ in 0..seconds * 60 { world.step() }
}

pub fn all_fish(world: World) -> List<Fish> { world.shoals.flat_map(shoal => shoal.fish) }

fn without_sandbars(seed: Int) -> World {
  var world = World(seed)
  expect world.river.sink_sandbar(vec2(104, 46))
  world
}

// The same world, but its fish have these bodies, which haven't yet eaten anything.
pub fn with_bodies(start: World, bodies: List<Body>) -> World {
  World { ..start, ledger: ledger_with(bodies, start.ledger.pastures) }
}

pub fn with_energies(start: World, energies: [Energy]) -> World {
  with_bodies(
    start,
    List.filled_by(
      energies.size,
      id => starved_to(energies[id], start.ledger.bodies[id].tolerance),
    ),
  )
}

// The same world, but the dolphin has just arrived at this place.
pub fn with_dolphin(start: World, at: Vec2) -> World {
  World { ..start, dolphin: Dolphin { at, whereabouts: :visiting(0) } }
}

// A place in the brown river that's across the seam from where the tetras begin.
pub const first_feast = vec2(30, 51)

// Such a place for wherever they've got to.
pub fn across_from_tetras(world: World) -> Vec2 {
  x = world.shoals[0].center().x + 6
  vec2(x, channel.midline(x) + 6)
}

// Four handfuls in one heap are worth a leap.
pub fn lay_a_feast(edit world: World, at: Vec2, handfuls: Int = 4) {
  for _ in 0..handfuls { expect world.drop_fruit(at) == :dropped }
}

// ## Shoals

// Fish begin by facing up the river, and a typical one is 3 units long and 1 wide.
test "the shoals begin with no fish on another, and with no gaps in them" {
  world = World(1)
  for fish in all_fish(world) {
    gaps = all_fish(world)
      .filter(other => other.id != fish.id)
      .map(other => ((other.at - fish.at) / vec2(3, 1)).length())
    expect gaps.min() is some(nearest) and 1 < nearest < 2
  }

  for shoal in world.shoals {
    for across in -2..=2 {
      for along in -2..=2 {
        place = shoal.center() + vec2(F32(along) * 4, F32(across) * 1.5)
        expect shoal.fish.any(fish => ((fish.at - place) / vec2(3, 1)).length() < 1.3)
      }
    }
  }
}

test "a press on any fish picks that one" {
  world = World(1)
  expect all_fish(world).all(fish => world.nearest_fish(fish.at) == fish.id)
}

fn strays_of(shoal: Shoal, world: World) -> Int {
  shoal.fish.count(
    fish => grades.gap(world.river.grade_at(fish.at), shoal.species.birthplace().grade()) > 2
  )
}

// Fruit can string a shoal out for a few seconds, and an eddy can sweep over a fish, so both are
// judged over the whole minute.
test "with no sandbar, each shoal keeps together in the river that it was born in" {
  set_time_limit(2m)
  var world = without_sandbars(2), together = 0, strays = 0
  for _ in 0..60 {
    run_for(edit world, 1)
    strays += world.shoals.sum(shoal => strays_of(shoal, world))
    together += world.shoals.sum(
      shoal => shoal.fish.count(fish => (fish.at - shoal.center()).length() < 15)
    )
  }

  expect together >= 60 * 8 * 24 and strays <= 60 * 2
  for shoal in world.shoals {
    home = shoal.species.birthplace().grade()
    expect shoal.fish.all(fish => grades.gap(world.ledger.bodies[fish.id].tolerance, home) <= 1)
  }
}

// In the first season, it's the shoals of the brown river that visit sandbars.
test "a sandbar in one river doesn't scatter the shoals of the other" {
  set_time_limit(2m)
  var world = without_sandbars(2)
  expect world.toggle_sandbar(vec2(70, each(66.0, 24.0))) == :raised
  run_for(edit world, 30)
  for shoal in world.shoals {
    expect shoal.fish.count(fish => (fish.at - shoal.center()).length() < 20) >= 24
  }
}

fn has_changed_sides(shoal: Shoal, world: World) -> Bool {
  shoal.tolerances(world.ledger)
    .all(tolerance => grades.gap(tolerance, shoal.species.birthplace().grade()) >= 6)
}

test "a whole shoal changes sides by way of a sandbar's lee" {
  set_time_limit(3m)
  var world = World(1)
  for _ in 0..240 {
    run_for(edit world, 1)
    if world.shoals.any(shoal => has_changed_sides(shoal, world)) { break }
  }

  expect world.shoals.any(shoal => has_changed_sides(shoal, world))
}

// ## Fruit

test "the fish gain exactly what the fruit that they finish contained" {
  var world = World(1), contained = Map<Int, Int>()
  expect world.drop_fruit(vec2(56, 26)) == :dropped
  for _ in 0..8 * 60 {
    world.step()
    for one in world.fruit { contained[one.id] = one.kind.energy }
  }

  // The three that were dropped are finished. Two windfalls have come down since, and may not be.
  expect world.fruit.all(one => one.id >= 3) and world.ledger.washed_away == 0
  expect contained.size == 5 and contained.values()[..3] == [1800, 2800, 3800]
  uneaten = world.fruit.sum(one => world.ledger.left_in(one.id))
  expect world.ledger.bodies.sum(body => body.from_fruit) == contained.values().sum() - uneaten
}

test "fruit can't be dropped on land, and what's on the water matches the ledger" {
  var world = World(1)
  expect world.drop_fruit(vec2(80, 3)) == :over_land
    and world.drop_fruit(vec2(104, 46)) == :over_land
  for k in 0..25 {
    expect world.drop_fruit(vec2(150 + F32(k) * 0.3, 70))
      == if k < 20 { :dropped } else { :river_full }
  }

  run_for(edit world, 8)
  expect world.ledger.washed_away > 0
  expect world.fruit.map(one => one.id).sorted() == world.ledger.fruit.keys().sorted()
}

test "the first windfall comes at step 240, even to a full river, and doesn't cost a handful" {
  var world = World(1)
  for _ in 0..239 { world.step() }
  expect world.fruit.is_empty()

  is_windfall_first = each(false, true)
  if is_windfall_first {
    world.step()
    expect world.fruit.size == 1
  }

  for k in 0..21 {
    expect world.drop_fruit(vec2(140, 70)) == if k < 20 { :dropped } else { :river_full }
  }

  if not is_windfall_first { world.step() }
  expect world.fruit.size == 61
}

test "a handful that's dropped beside the bank, a sandbar or the river's end all falls on the water" {
  var world = World(1)
  at = each(vec2(80, channel.black_bank(80) + 0.3), vec2(104, 42), vec2(159.9, 60), vec2(0.1, 60))
  expect world.drop_fruit(at) == :dropped and world.fruit.size == 3
  expect world.fruit.all(one => world.river.is_water(one.at) and 0 <= one.at.x <= 160)
}

// A drag goes on outside the window.
test "fruit can't be dropped past either end of the river" {
  var world = World(1)
  expect world.drop_fruit(vec2(each(-8.0, 168.0), 64)) == :past_the_end and world.fruit.is_empty()
}

test "fruit that's dropped on a shoal takes 0.45 seconds to land, and isn't bitten until then" {
  var world = World(1)
  expect world.drop_fruit(world.shoals[2].center()) == :dropped
  for _ in 0..26 { world.step() }
  expect world.fruit.map(one => (one.is_afloat(), world.ledger.left_in(one.id)))
    == [(false, 1800), (false, 2800), (false, 3800)]
  for _ in 0..2 { world.step() }
  expect world.fruit.all(one => one.is_afloat())
  run_for(edit world, 1)
  expect world.ledger.bodies.any(body => body.from_fruit > 0)
}

// Heaps fruit across the seam from the tetras, and counts the most that are ever in brown water.
fn most_tetras_tempted(start: World, handfuls: Int) -> Int {
  var world = copy start, most = 0
  run_for(edit world, 2)
  lay_a_feast(edit world, across_from_tetras(world), handfuls: handfuls)
  for _ in 0..40 {
    for _ in 0..10 { world.step() }
    most =
      max(most, world.shoals[0].fish.count(fish => world.river.grade_at(fish.at) == grades.brown))
  }

  most
}

test "hungry fish leap the seam for a feast, but not for nothing" {
  set_time_limit(2m)
  expect most_tetras_tempted(without_sandbars(1), 0) == 0
  expect most_tetras_tempted(without_sandbars(1), 4) >= 10
}

// Grazing can't be better than this, so fruit has the most to compete with.
test "with both pastures full, a handful still draws a shoal, and fish still leap for a feast" {
  var world = without_sandbars(1)
  world.ledger = Ledger(world.ledger.bodies.map(body => body.tolerance), pastures: Pastures {
    black: 12_000,
    brown: 12_000,
  })

  run_for(edit world, 2)
  expect world.shoals[2].fish.all(fish => fish.plan.prospect.food == 28)
  expect most_tetras_tempted(world, 4) >= 10

  expect world.drop_fruit(world.shoals[2].center() - vec2(0, 8)) == :dropped
  run_for(edit world, 5)
  expect world.shoals[2].fish.count(fish => world.ledger.bodies[fish.id].from_fruit > 0) >= 14
}

// ## Beats and strokes

test "fish stay in the water, and their tolerance follows the water that they're in" {
  set_time_limit(2m)
  var world = World(3)
  for _ in 0..40 * 60 {
    (fish_before, bodies_before) = (all_fish(world), world.ledger.bodies)
    world.step()
    for fish in fish_before {
      expect channel.offshore(fish.at) > 0 and 0 < fish.at.x < channel.length
      expect world.river.sandbars.all(bar => bar.distance_to(fish.at) > 0)
      (was, now) = (bodies_before[fish.id].tolerance, world.ledger.bodies[fish.id].tolerance)
      expect now == was or now - was == (world.river.grade_at(fish.at) - was).clamp(-1, 1)
    }
  }
}

test "each fish pays for one beat every half second, in the water that it's in, and never between" {
  set_time_limit(2m)
  var world = World(1), last_beats = Map<Int, Int>(), strained = 0
  lay_a_feast(edit world, first_feast)
  for step in 1..=6 * 60 {
    (fish_before, bodies_before) = (all_fish(world), world.ledger.bodies)
    world.step()
    for fish in fish_before {
      (was, now) = (bodies_before[fish.id], world.ledger.bodies[fish.id])
      if now == was { continue }
      if last_beats.get(fish.id) is some(last) {
        expect step == last + 30
      } else {
        expect step <= 30
      }

      last_beats[fish.id] = step

      cost =
        [3, 3, 5, 11, 21, 35, 53, 75, 101][(world.river.grade_at(fish.at) - was.tolerance).abs()]
      expect now.spent - was.spent == min(cost, was.energy + now.from_fruit - was.from_fruit)
      if cost > 3 { strained += 1 }
    }
  }

  expect (world.time() - 6).abs() < 0.001 and strained > 20
  expect last_beats.size == 224 and last_beats.values().all(last => last > 6 * 60 - 30)
}

// The viewer presses somewhere at random, five times a second.
test "however the viewer meddles, the fish and the fruit stay on the river" {
  set_time_limit(3m)
  seed = each(1..=3)
  var world = World(seed), rng = random.new(seed)
  for _ in 0..5 * 40 {
    (x, y) = rng.float32_pair()
    at = vec2(x, y) * channel.size
    if rng.chance(0.5) { _ = world.drop_fruit(at) } else { _ = world.toggle_sandbar(at) }
    for _ in 0..12 { world.step() }

    risen = world.river.sandbars.filter(bar => bar.age > 2.5 and not bar.is_sinking)
    for fish in all_fish(world) {
      expect channel.offshore(fish.at) > 0 and 0 < fish.at.x < channel.length
      expect risen.all(bar => bar.distance_to(fish.at) > 0)
    }

    expect world.fruit.all(one => channel.offshore(one.at) > 0)
    expect world.river.silt.values.all(silt => 0 <= silt <= 1)
  }

  // The ledger's own proof doesn't know which fruit is on the water, so count that here.
  afloat = world.fruit.sum(one => world.ledger.left_in(one.id))
  gained = world.ledger.bodies.sum(body => body.from_fruit)
  expect gained > 0 and gained + afloat + world.ledger.washed_away == world.ledger.dropped
}

// The blackest and the brownest of a fish's tolerance and the water at six points of its course.
fn span_of_course(from: Vec2, goal: Vec2, tolerance: Grade, river: River) -> (Grade, Grade) {
  waters = [tolerance] + List.filled_by(6, k => river.grade_at(from.mix(goal, F32(k + 1) / 6)))
  (waters.sorted()[0], waters.sorted()[6])
}

test "a fish only swims into worse water that's on its way" {
  set_time_limit(2m)
  var world = World(1), on_the_way = 0, astray = List<(Int, FishId)>()
  var spans = world.ledger.bodies.map(body => (body.tolerance, body.tolerance))
  for step in 1..=60 * 60 {
    fish_before = all_fish(world)
    world.step()
    for was in fish_before {
      (now, tolerance) = (world.fish(was.id), world.ledger.bodies[was.id].tolerance)
      if (was.id + step) % 30 == 0 {
        spans[was.id] = span_of_course(was.at, now.plan.goal, tolerance, world.river)
      }

      // Its stroke begins where the river has carried it.
      var carried = copy was
      carried.drift(world.river, step_seconds)
      (here, there) = (world.river.grade_at(carried.at), world.river.grade_at(now.at))
      if grades.strain(tolerance, there) <= grades.strain(tolerance, here) { continue }
      (blackest, brownest) = spans[was.id]
      if blackest <= there <= brownest { on_the_way += 1 } else { astray.push((step, was.id)) }
    }
  }

  expect astray == [] and on_the_way > 100
}

// ## Pastures and seasons

test "a new world's pastures grow at every 30th step, up to their limit" {
  var world = World(1)
  for (steps, black, brown) in [
    (0, 6000, 6000), (29, 6000, 6000), (30, 6600, 6060), (300, 12_000, 6600), (330, 12_000, 6660),
  ] {
    while world.steps < steps { world.step() }
    expect world.ledger.bodies.all(body => body.grazed == 0)
    expect (world.ledger.pastures.black, world.ledger.pastures.brown) == (black, brown)
  }
}

// Fish 0 is in the black river, and its beat falls on the 30th step.
test "a pasture grows before any fish grazes in that step" {
  var world = World(1)
  world.ledger = ledger_of(0, List.filled(224, 500), 0, 0)
  for _ in 0..30 { world.step() }
  expect world.ledger.bodies[0].energy == 509 and world.ledger.bodies[1].energy == 497
}

// Runs four seasons with no fruit from the viewer. Returns the fish that were well fed at the end
// of each, added up, and whether any shoal changed sides.
fn four_seasons(start: World) -> (Int, Bool) {
  var world = copy start, well_fed = 0, has_crossed = false
  for step in 1..=4 * 10_800 {
    world.step()
    if step % 10_800 == 0 {
      well_fed += world.ledger.bodies.count(body => body.energy >= 600)
    }

    if world.shoals.any(shoal => shoal.home != start.shoals[Int(shoal.species)].home) {
      has_crossed = true
    }
  }

  (well_fed, has_crossed)
}

test "with no sandbar no shoal changes sides, and the seasons leave many fish hungry" {
  set_time_limit(15m)
  runs = [1, 2, 3].map(seed => four_seasons(without_sandbars(seed)))
  expect runs.all(((_, has_crossed)) => not has_crossed)
  expect runs.sum(((well_fed, _)) => well_fed) < 12 * 190
}

test "two well placed sandbars keep nearly every fish fed" {
  set_time_limit(15m)
  runs = [1, 2, 3].map(seed => {
    var world = World(seed)
    expect world.toggle_sandbar(vec2(45, 43)) == :raised
    four_seasons(world)
  })

  expect runs.sum(((well_fed, _)) => well_fed) >= 12 * 210
}

// ## A recording

// All that the fish have had from fruit, grazed and spent, and their places added up, after a
// minute and a half with three handfuls of fruit.
fn totals_without_berries(seed: Int) -> (Int, Int, Int, Int) {
  var world = World(seed)
  for second in 0..90 {
    if second % 30 == 10 {
      expect world.drop_fruit(vec2(30 + F32(second), 51)) == :dropped
    }

    run_for(edit world, 1)
  }

  bodies = world.ledger.bodies
  (
    bodies.sum(body => body.from_fruit),
    bodies.sum(body => body.grazed),
    bodies.sum(body => body.spent),
    all_fish(world).sum(fish => ((fish.at.x + fish.at.y) * 100).to_int_clamped(0, 25_000)),
  )
}

// These figures guard against a change to how fish live that wasn't meant, since any would move
// them.
test "if nobody presses Feed, the fish eat, graze and swim just as recorded" {
  set_time_limit(3m)
  expect totals_without_berries(1) == (65_680, 27_140, 140_196, 2_478_600)
  expect totals_without_berries(2) == (66_376, 22_559, 133_930, 2_476_796)
}

// ## Berries

fn hungry_world() -> World { with_energies(World(1), List.filled(224, 310)) }

// Each fish that has had anything from fruit, and how much.
fn gains(world: World) -> List<(FishId, Int)> {
  all_fish(world)
    .map(fish => (fish.id, world.ledger.bodies[fish.id].from_fruit))
    .filter(((_, gain)) => gain > 0)
}

// The first windfall comes after four seconds, so there's no other fruit.
test "a hungry pacu in the middle of its shoal has its berry within two seconds, and draws no other" {
  set_time_limit(2m)
  var world = hungry_world()
  pacu = world.nearest_fish(world.shoals[1].center())
  is_fleeing = each(false, true)
  if is_fleeing {
    world = with_dolphin(world, world.fish(pacu).at + vec2(9, 0))
  }

  for _ in 0..each(0, 4, 5, 20) { world.step() }

  var unfed = copy world
  expect (world.dolphin.fright_at(world.fish(pacu).at).length() > 0) == is_fleeing
  expect world.toss_berry(pacu) == :tossed
  while world.ledger.berries.has(pacu) and world.steps < unfed.steps + 120 { world.step() }

  expect gains(world) == [(pacu, 100)] and world.ledger.berries.is_empty()

  // Up to that step, every other fish has planned just what it would have with no berry.
  while unfed.steps < world.steps { unfed.step() }
  expect all_fish(world).all(fish => fish.id == pacu or fish.plan == unfed.fish(fish.id).plan)
}

test "a berry takes as long to land as other fruit, and splashes once" {
  var world = World(1)
  expect (F32(berry_falling_steps) * step_seconds - fruit.falling_seconds).abs() < 0.001
  expect world.toss_berry(0) == :tossed
  for step in 1..30 {
    world.step()
    expect world.surface.ripples.size == if step < 27 { 0 } else { 1 }
  }

  expect (world.surface.ripples[0].at - world.fish(0).at).length() < 2.4
}

test "three tosses in one step give one berry, and another after it's swallowed gives a second" {
  var world = hungry_world()
  for total in [100, 200] {
    for expected in [Toss.tossed, Toss.already_waiting, Toss.already_waiting] {
      expect world.toss_berry(5) == expected
    }

    run_for(edit world, 1)
    expect gains(world) == [(5, total)]
  }
}

test "every fish can have a berry at once, and each swallows its own at its first beat after it lands" {
  var world = hungry_world()
  for id in 0..224 { expect world.toss_berry(id) == :tossed }
  for step in 1..=57 {
    world.step()
    for id, body in world.ledger.bodies {
      first_beat = 28 + (-id - 28).floor_mod(30)
      expect body.from_fruit == if step >= first_beat { 100 } else { 0 }
    }
  }

  expect world.ledger.berries.is_empty() and world.ledger.dropped == 22_400
}

test "a berry needs no room in the river, and leaves room for as much fruit" {
  var world = hungry_world()
  for id in 0..3 { expect world.toss_berry(id) == :tossed }
  for k in 0..21 {
    expect world.drop_fruit(vec2(140, 70)) == if k < 20 { :dropped } else { :river_full }
  }

  expect world.fruit.size == 60 and world.toss_berry(3) == :tossed
  run_for(edit world, 1)
  expect world.ledger.bodies[..5].map(body => body.from_fruit) == [100, 100, 100, 100, 0]
}

// It needs 34 beats of upkeep to make room, or more if it finds a windfall.
test "a full fish keeps its berry until there's room for all of it, and meanwhile no fish is affected" {
  set_time_limit(2m)
  var world = World(1)
  meal = world.ledger.drop_fruit(900)
  while world.ledger.bite(28, meal) > 0 {}
  world.ledger.wash_away(meal)

  var unfed = copy world
  expect world.toss_berry(28) == :tossed
  while world.ledger.bodies[28].energy > 1900 {
    world.step()
    unfed.step()
    expect world.ledger.berries.has(28) and world.ledger.bodies == unfed.ledger.bodies
  }

  expect all_fish(world) == all_fish(unfed) and world.fruit == unfed.fruit
  for _ in 0..30 { world.step() }
  expect world.ledger.berries.is_empty()
  expect world.ledger.bodies[28].from_fruit == unfed.ledger.bodies[28].from_fruit + 100
}

test "no berry falls on a sandbar that has just risen under its fish" {
  var world = World(1)
  expect world.toggle_sandbar(world.fish(28).at) == :raised
  expect world.toss_berry(28) == :over_land and world.ledger.berries.is_empty()
  run_for(edit world, 1)
  expect world.toss_berry(28) == :tossed
}

// The viewer feeds a fish at every step, and heaps fruit on the seam to draw them into every water.
test "amid other fruit and in any water, a hungry fish has its berry within a second" {
  set_time_limit(3m)
  var world = hungry_world()
  var rng = random.new(1)
  var deadlines = Map<FishId, Int>()
  var waters = Set<Grade>()
  for step in 0..40 * 60 {
    if step % 120 == 0 { _ = world.drop_fruit(vec2(30 + F32(rng.float()) * 120, 45)) }
    id = rng.below(224)
    if world.toss_berry(id) == :tossed and world.ledger.bodies[id].is_hungry() {
      deadlines[id] = step + 60
      waters.add(world.river.grade_at(world.fish(id).at))
    }

    world.step()
    deadlines.retain((fish, _) => world.ledger.berries.has(fish))
    expect deadlines.all((_, deadline) => world.steps < deadline)
  }

  expect waters.size == 9
}
