// A shoal roams up and down the river together. Which water each of its fish swims in is that
// fish's own choice, so a shoal can split along the seam, and join up again on either side.
import random { Rng }
import shading { Vec2, vec2 }
import ../river/river { River }
import ../river/surface { Surface }
import ../rules/grades { Grade, Side }
import ../rules/ledger { FishId, Ledger }
import ../rules/pastures { Pastures }
import ./census
import ./choices
import ./dolphin { Dolphin }
import ./fish { Fish }
import ./fruit { Fruit, Scent }
import ./haunts { Haunt }
import ./species { Species }
import ./steering
import ./turn { Scene, has_eaten, has_soaked_and_planned }

pub const shoal_size = 28

// Each fish feels the water, and thinks again, once in this many steps.
pub const steps_per_beat = 30

// `home` is the river that more than half of its fish were last at home in, or else its
// birthplace.
pub type Shoal {
  pub readonly species: Species,
  pub readonly fish: List<Fish>,
  pub readonly home: Side,
  haunt: Haunt,
  rng: Rng,
}
  // Each fish has a body of its own in the ledger.
  claim @fish.size == shoal_size
  claim every k, fish in @fish { fish.id == Int(@species) * shoal_size + k }
  claim every method { @species == old @species }
  claim every method except [roam] { identical(@haunt, old @haunt) }

spec fn Shoal.has(self, id: Int) -> Bool { 0 <= id - Int(@species) * shoal_size < shoal_size }

pub spec fn Shoal.is_in(self, ledger: Ledger) -> Bool {
  (Int(@species) + 1) * shoal_size <= ledger.bodies.size
}

// The river that more than half of its fish are at home in, if there is one.
pub spec fn Shoal.majority(self, ledger: Ledger) -> Side? {
  require @is_in(ledger)

  if @fish.count(fish => ledger.bodies[fish.id].tolerance <= 2) > 14 { return :black }
  if @fish.count(fish => ledger.bodies[fish.id].tolerance >= 6) > 14 { return :brown }
  none
}

// Whether a fish's beat falls on this step. There are 60 steps in a second.
pub spec fn is_due(id: Int, step: Int) -> Bool { (id + step) % 30 == 0 }

pub proof fn one_beat_in_any_half_second(id: FishId, first_step: Size) {
  claim any step in first_step..first_step + 30 {
    is_due(id, step)
      and every other in first_step..first_step + 30 { other == step or not is_due(id, other) }
  }

  prove is_due(id, first_step + 29 - (id + first_step + 29) % 30)
}

// The ledger has each species' fish together, in the order of the table.
pub fn Shoal.new(species: Species, center: Vec2, ledger: Ledger, seed: Int) -> Shoal {
  claim result.species == species
  claim result.is_in(ledger) and result.home == (result.majority(ledger) else species.birthplace())

  fish = List.filled_by(shoal_size, k => {
    id = Int(species) * shoal_size + k
    Fish(id, center + steering.slot_of(id), ledger.bodies[id])
  })

  haunt = Haunt { at: center, home_x: center.x }
  var shoal = Shoal {
    species,
    fish,
    home: species.birthplace(),
    haunt,
    rng: random.stream(seed, Int(species)),
  }

  shoal.update_home(ledger)
  shoal
}

pub fn Shoal.center(self) -> Vec2 {
  vec2(@fish.sum(fish => fish.at.x), @fish.sum(fish => fish.at.y)) / F32(shoal_size)
}

pub fn Shoal.tolerances(self, ledger: Ledger) -> List<Grade> {
  @fish.map(fish => ledger.bodies[fish.id].tolerance)
}

// A shoal has crossed as soon as more than half of its fish are at home in the other river.
pub fn Shoal.update_home(edit self, ledger: Ledger) {
  proved require @is_in(ledger)
  claim identical(self, Shoal { ..old self, home: (old self).majority(ledger) else old @home })

  @home = census.shared_river(@tolerances(ledger)) else @home
}

// ## A step
// World.step_shoals calls these four in this order, and turn.stet says what they add up to.

pub fn Shoal.roam(edit self, ledger: Ledger, river: River, seconds: F32) {
  claim identical(@fish, old @fish)

  // It's only bound for a lee to reach a much fuller pasture, or to finish a crossing that it
  // began.
  claim if @haunt.crossing is some(crossing) {
    ledger.pastures.much_fuller() == crossing.to
      or (identical(@haunt.crossing, old @haunt.crossing) and identical(@haunt.at, old @haunt.at))
  }

  // It never sets out for a river that all of its fish are already at home in.
  claim if @haunt.crossing is some(crossing) and old @haunt.crossing is none {
    any fish in @fish {
      tolerance = ledger.bodies[fish.id].tolerance
      if crossing.to == :black { tolerance > 2 } else { tolerance < 6 }
    }
  }

  @haunt.seconds_left -= seconds
  tolerances = @tolerances(ledger)
  if not @haunt.is_over(@center(), tolerances, ledger.pastures, river) { return }
  @haunt = @haunt.next(@center(), tolerances, ledger.pastures, river, edit @rng)
}

// A fish takes a bite on each beat that it's beside a fruit that has anything left in it, unless it
// swallows its berry instead.
pub fn Shoal.eat(self, edit ledger: Ledger, edit surface: Surface, fruit: [Fruit], step: Int) {
  proved require @is_in(ledger)
  claim ledger.bodies.size == old ledger.bodies.size and ledger.has_only_been_bitten(old ledger)
  claim ledger.pastures == old ledger.pastures and ledger.grown == old ledger.grown
  claim every id, body in old ledger.bodies {
    (@has(id) and is_due(id, step)) or ledger.bodies[id] == body
  }

  claim every id: FishId {
    (@has(id) and is_due(id, step)) or ledger.berries.get(id) == (old ledger.berries).get(id)
  }

  claim every fish in @fish {
    if is_due(fish.id, step) { has_eaten(fish, fruit, old ledger, ledger, step) }
  }

  for k, fish in @fish {
    invariant every j in 0..k {
      if is_due(@fish[j].id, step) { has_eaten(@fish[j], fruit, old ledger, ledger, step) }
    }

    invariant identical(ledger, old ledger) or any j in 0..k { is_due(@fish[j].id, step) }

    if (fish.id + step) % steps_per_beat != 0 { continue }
    if ledger.swallow_berry(fish.id, step) {
      surface.splash(fish.at + fish.heading, 2.4)
      continue
    }

    nearby = fruit.first_where(one => one.is_within_reach(fish.at) and ledger.left_in(one.id) > 0)
      else continue
    if ledger.bite(fish.id, nearby.id) > 0 { surface.splash(fish.at + fish.heading, 2.4) }
  }
}

// The fish take turns at their beats, which spreads the work and keeps them from acting as one.
// They plan from the `scents` and the `pastures` as they were before any fish ate in this step.
pub fn Shoal.soak_and_plan(
  edit self,
  edit ledger: Ledger,
  scents: [Scent],
  pastures: Pastures,
  river: River,
  step: Int,
) {
  proved require @is_in(ledger)

  // A fish that's due has one beat, in the water that it's in, and nothing else changes.
  claim ledger.bodies.size == old ledger.bodies.size and identical(ledger.fruit, old ledger.fruit)
  claim identical(ledger.berries, old ledger.berries)
  claim ledger.pastures.has_not_grown(old ledger.pastures) and ledger.grown == old ledger.grown
  claim every id, body in old ledger.bodies { @has(id) or ledger.bodies[id] == body }

  // The eating is over by now, and a fish knows of fruit only by its scent.
  spec scene = Scene { step, river, mates: old @fish, fruit: [], ledger: old ledger, pastures }
  claim every k, was in old @fish { has_soaked_and_planned(was, @fish[k], ledger, scents, scene) }

  for k in 0..@fish.size {
    invariant every j in 0..k {
      has_soaked_and_planned((old @fish)[j], @fish[j], ledger, scents, scene)
    }

    // At most one fish of a shoal is due, so it finds its mates as the step did.
    invariant (identical(self, old self) and identical(ledger, old ledger))
      or any j in 0..k { is_due((old @fish)[j].id, step) }
    invariant every id, body in old ledger.bodies {
      0 <= id - Int(@species) * shoal_size < k or ledger.bodies[id] == body
    }

    (id, at) = (@fish[k].id, @fish[k].at)
    if (id + step) % steps_per_beat != 0 { continue }
    ledger.soak(id, river.grade_at(at))
    body = ledger.bodies[id]
    waypoint = @haunt.waypoint(@center())
    attractions = @haunt.places(waypoint, pastures, river)
      + scents.filter_map(scent => scent.attraction_for(body, at))
    plan = choices.choose(@fish[k], body, @fish, attractions, waypoint.x, river)
    @fish[k].plan = plan
  }
}

pub fn Shoal.swim(
  edit self,
  ledger: Ledger,
  crowd: [Vec2],
  dolphin: Dolphin,
  river: River,
  seconds: F32,
) {
  claim @fish.size == old @fish.size
  claim every k, was in old @fish {
    @fish[k].id == was.id
      and identical(@fish[k].plan, was.plan)
      and @fish[k].has_swum_from(was.at, ledger.bodies[was.id], river, seconds)
  }

  for k in 0..@fish.size {
    body = ledger.bodies[@fish[k].id]
    wanted =
      steering.wanted_velocity(@fish[k], body, @fish, crowd, river) + dolphin.fright_at(@fish[k].at)
    edit fish = @fish[k]
    fish.drift(river, seconds)
    fish.steer(wanted, steering.top_speed(body), river, seconds)
    fish.stroke(body, river, seconds)
  }
}
