// A shoal roams up and down the river together. Which water each of its fish swims in is that
// fish's own choice, so a shoal can split along the seam, and join up again on either side.
import random { Rng }
import shading { Vec2, vec2 }
import ../river/river { River }
import ../river/surface { Surface }
import ../rules/grades { Grade }
import ../rules/ledger { Ledger }
import ./census { Home }
import ./choices
import ./dolphin { Dolphin }
import ./fish { Fish }
import ./fruit { Fruit, Scent }
import ./haunts { Haunt }
import ./species { Species }
import ./steering

pub const shoal_size = 28

// Each fish feels the water, and thinks again, once in this many steps.
pub const steps_per_beat = 30

// `home` is the river that nearly all of its fish were last at home in.
pub type Shoal {
  pub readonly species: Species,
  pub readonly fish: List<Fish>,
  pub readonly home: Home,
  haunt: Haunt,
  rng: Rng,
}

// The ledger has each species' fish together, in the order of the table.
pub fn Shoal.new(species: Species, center: Vec2, ledger: Ledger, seed: Int) -> Shoal {
  fish = List.filled_by(shoal_size, k => {
    id = Int(species) * shoal_size + k
    Fish(id, center + steering.slot_of(id), ledger.bodies[id])
  })

  haunt = Haunt { at: center, home_x: center.x }
  home = census.home_of(ledger.bodies[fish[0].id].tolerance)
  Shoal { species, fish, home, haunt, rng: random.stream(seed, Int(species)) }
}

pub fn Shoal.center(self) -> Vec2 {
  vec2(@fish.sum(fish => fish.at.x), @fish.sum(fish => fish.at.y)) / F32(shoal_size)
}

pub fn Shoal.tolerances(self, ledger: Ledger) -> List<Grade> {
  @fish.map(fish => ledger.bodies[fish.id].tolerance)
}

pub fn Shoal.roam(edit self, ledger: Ledger, river: River, seconds: F32) {
  @haunt.seconds_left -= seconds
  tolerances = @tolerances(ledger)
  @home = census.shared_river(tolerances) else @home
  if not @haunt.is_over(tolerances) { return }
  is_browner = tolerances.sum() > 4 * shoal_size
  neighbors = ledger.bodies.count(body => (body.tolerance > 4) == is_browner)
  @haunt =
    @haunt.next(@center(), tolerances, F32(neighbors) / F32(ledger.bodies.size), river, edit @rng)
}

// The fish take turns at their beats, which spreads the work and keeps them from acting as one.
pub fn Shoal.live(edit self, edit ledger: Ledger, scents: [Scent], river: River, step: Int) {
  for k in 0..@fish.size {
    (id, at) = (@fish[k].id, @fish[k].at)
    if (id + step) % steps_per_beat != 0 { continue }
    ledger.soak(id, river.grade_at(at))
    body = ledger.bodies[id]
    attractions =
      @haunt.places(@center(), river) + scents.filter_map(scent => scent.attraction_for(body, at))
    plan = choices.choose(@fish[k], body, @fish, attractions, river)
    @fish[k].plan = plan
  }
}

// A fish takes a bite on each beat that it's beside a fruit that has anything left in it.
pub fn Shoal.feed(self, edit ledger: Ledger, edit surface: Surface, fruit: [Fruit], step: Int) {
  for fish in @fish {
    if (fish.id + step) % steps_per_beat != 0 { continue }
    nearby = fruit.first_where(one => one.is_within_reach(fish.at) and ledger.left_in(one.id) > 0)
      else continue
    if ledger.bite(fish.id, nearby.id) > 0 { surface.splash(fish.at + fish.heading, 2.4) }
  }
}

pub fn Shoal.swim(
  edit self,
  ledger: Ledger,
  crowd: [Vec2],
  dolphin: Dolphin,
  river: River,
  seconds: F32,
) {
  claim @fish.size == old @fish.size
  claim every k, was in old @fish {
    @fish[k].id == was.id
      and identical(@fish[k].plan, was.plan)
      and @fish[k].has_swum_from(was.at, ledger.bodies[was.id], river, seconds)
  }

  for k in 0..@fish.size {
    body = ledger.bodies[@fish[k].id]
    wanted =
      steering.wanted_velocity(@fish[k], body, @fish, crowd, river) + dolphin.fright_at(@fish[k].at)
    edit fish = @fish[k]
    fish.drift(river, seconds)
    fish.steer(wanted, steering.top_speed(body), river, seconds)
    fish.stroke(body, river, seconds)
  }
}
