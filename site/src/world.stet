// Everything that moves. It knows nothing of the page or the GPU, so it outlasts a lost GPU and
// runs in ordinary tests.
import random { Rng }
import shading { Vec2, direction, vec2 }
import ./life/dolphin { Dolphin }
import ./life/fish { Fish }
import ./life/fruit { Fruit, heap_at }
import ./life/history { Entry, History, steps_per_entry }
import ./life/shoal { Shoal, is_due, shoal_size }
import ./life/species { Species }
import ./life/turn { Scene, has_moved_on }
import ./river/channel
import ./river/river { River }
import ./river/surface { Surface }
import ./rules/ledger { FishId, Ledger, berry_falling_steps }
import ./rules/pastures { Pastures }
import ./rules/seasons
import ./rules/timing { step_seconds }

// The water changes slowly, so it only moves on every few steps.
const steps_per_flow = 4

const most_fruit = 60

const steps_per_windfall = 4 * 60

pub type World {
  pub readonly river: River,
  pub readonly ledger: Ledger,
  pub readonly shoals: List<Shoal>,
  pub readonly histories: List<History>,
  pub readonly fruit: List<Fruit> = [],
  pub readonly dolphin: Dolphin = Dolphin {},
  pub readonly surface: Surface = Surface(),
  pub readonly steps: Int = 0,
  rng: Rng,
}
  // Each body in the ledger belongs to just one fish.
  claim @ledger.bodies.size == @shoals.size * shoal_size
  claim every k, shoal in @shoals { Int(shoal.species) == k }
  // A shoal's home is never behind its fish, even by a step.
  claim every shoal in @shoals { (shoal.majority(@ledger) else shoal.home) == shoal.home }
  // The ledger's fruit is just the fruit on the water, and none holds more than it fell with.
  claim every one in @fruit {
    @ledger.fruit.has(one.id) and @ledger.left_in(one.id) <= one.kind.energy
  }
  claim every id, _ in @ledger.fruit {
    any one in @fruit { one.id == id }
  }
  claim every later in 0..@fruit.size {
    every earlier in 0..later { @fruit[earlier].id != @fruit[later].id }
  }
  // Nothing that the viewer does changes a fish or a pasture, or makes time pass.
  claim every method except [step, step_shoals] {
    identical(@shoals, old @shoals)
      and identical(@ledger.bodies, old @ledger.bodies)
      and @ledger.pastures == old @ledger.pastures
      and @ledger.grown == old @ledger.grown
      and @steps == old @steps
  }
  // Only a step moves the dolphin, so no press can prolong its visit.
  claim every method except [step] { identical(@dolphin, old @dolphin) }
  // Only Feed makes a berry, and only a fish's beat ends one.
  claim every method except [step, step_shoals, toss_berry] {
    identical(@ledger.berries, old @ledger.berries)
  }

pub fn World.new(seed: Int) -> World {
  claim result.ledger.berries.is_empty()

  // Until its first beat, a fish expects nothing, and isn't drawing back.
  claim every shoal in result.shoals {
    every fish in shoal.fish {
      fish.plan.prospect.food + fish.plan.prospect.company == 0
        and fish.plan.drawing_back_to is none
    }
  }

  var river = River(seed)

  // When the viewer arrives, the seam is already swirling, and one sandbar shows what they do.
  _ = river.raise_sandbar(vec2(104, 46))
  for _ in 0..150 { river.step(0.2) }

  ledger =
    Ledger(Species.all.flat_map(species => List.filled(shoal_size, species.birthplace().grade())))
  prove ledger.bodies.size == 8 * shoal_size
  shoals = Species.all.map(species => {
    y: F32 = if species.birthplace() == :black { 26 } else { 64 }
    Shoal(species, vec2(24 + F32(Int(species)) * 16, y), ledger, seed)
  })

  histories = ledger.bodies.map(body => History(body.tolerance))
  World { river, ledger, shoals, histories, rng: random.new(seed + 1) }
}

pub fn World.time(self) -> F32 { F32(@steps) * step_seconds }

pub fn World.shoal_of(self, id: FishId) -> read Shoal { @shoals[id / shoal_size] }

pub fn World.fish(self, id: FishId) -> read Fish { @shoal_of(id).fish[id % shoal_size] }

pub fn World.nearest_fish(self, at: Vec2) -> FishId {
  var nearest: FishId = 0
  for id in 0..@ledger.bodies.size {
    if (@fish(id).at - at).length() < (@fish(nearest).at - at).length() { nearest = id }
  }

  nearest
}

// ## What the viewer does

pub type Drop = dropped | over_land | past_the_end | river_full

// Drops one fruit of each kind around a place. Any that would miss the water falls on the place
// itself.
pub fn World.drop_fruit(edit self, at: Vec2) -> Drop {
  if not @river.is_water(at) { return :over_land }
  if not fruit.can_fall_at(at, @river) { return :past_the_end }
  if @fruit.size >= most_fruit { return :river_full }
  turn = F32(@rng.float()) * 6
  for kind in fruit.Kind.all {
    aside = at + direction(turn + F32(Int(kind)) * 2.1) * 1.9
    @let_fall(kind, if fruit.can_fall_at(aside, @river) { aside } else { at })
  }

  :dropped
}

pub type Toss = tossed | already_waiting | over_land

// Tosses a berry to a fish. It's kept apart from the fruit that floats, so no other fish can bite
// it or smell it, and it takes up none of the river's room.
pub fn World.toss_berry(edit self, fish: FishId) -> Toss {
  require fish < @ledger.bodies.size

  // Like any fruit, it only falls on the water, and nothing else but a waiting berry stops it.
  spec at = (old self).fish(fish).at
  claim (result == :tossed)
    == (not (old @ledger.berries).has(fish) and @river.is_water(at) and 0 <= at.x <= 160)
  claim if result == :tossed {
    @ledger.berries.get(fish) == @steps
  } else {
    identical(self, old self)
  }

  // No other fish's berry changes, and nor does the fruit, or what will fall by chance.
  claim every other: FishId {
    other == fish or @ledger.berries.get(other) == (old @ledger.berries).get(other)
  }

  claim identical(self, World { ..old self, ledger: @ledger })
    and identical(@ledger.fruit, old @ledger.fruit)

  if @ledger.berries.has(fish) { return :already_waiting }
  if not fruit.can_fall_at(@fish(fish).at, @river) { return :over_land }
  @ledger.toss_berry(fish, @steps)
  :tossed
}

pub type SandbarChange = raised | sunk | refused

// Sinks the sandbar that's there, or else raises one, unless there's no room for it.
pub fn World.toggle_sandbar(edit self, at: Vec2) -> SandbarChange {
  is_sunk = @river.sink_sandbar(at)
  if not is_sunk and not @river.raise_sandbar(at) { return :refused }
  @surface.splash(at, 16)
  if is_sunk { :sunk } else { :raised }
}

// ## Time passing

spec fn World.scene_for(self, shoal: Int, river: River, pastures: Pastures, step: Int) -> Scene {
  require 0 <= shoal < @shoals.size

  Scene { step, river, mates: @shoals[shoal].fish, fruit: @fruit, ledger: @ledger, pastures }
}

// Whether this step, from the world as it `was`, has kept the rules for every fish. The
// `pastures` are as they were before any fish grazed.
spec fn World.follows_from(self, was: World, pastures: Pastures) -> Bool {
  @shoals.size == was.shoals.size and every k, shoal in @shoals {
    has_moved_on(shoal, @ledger, was.scene_for(k, @river, pastures, @steps))
  }
}

pub fn World.step(edit self) {
  spec grown = seasons.after_growth(old @ledger.pastures, old @steps + 1)
  claim @steps == old @steps + 1 and @follows_from(old self, grown)

  claim @dolphin.keeps_time_from(old @dolphin)

  // While neither river has most of a shoal, its home stays as it was.
  claim every k, shoal in @shoals {
    shoal.home == (shoal.majority(@ledger) else (old @shoals)[k].home)
  }

  // The pastures get this step's growth and no more, and then lose just what the fish graze.
  claim @ledger.pastures.has_not_grown(grown)
  claim @ledger.bodies.sum(body => body.grazed) - (old @ledger.bodies).sum(body => body.grazed)
    == grown.black + grown.brown - @ledger.pastures.black - @ledger.pastures.brown

  @steps += 1
  if @steps % steps_per_flow == 0 { @river.step(step_seconds * steps_per_flow) }
  if @steps % steps_per_windfall == 0 { @drop_windfall() }
  @ledger.grow(@steps)

  // The claims above are about the world as this step found it, and `step_shoals` starts from here.
  // So the pastures have to be the `grown` ones, and a windfall mustn't have added to any heap.
  prove @ledger.pastures == grown
  prove every at: Vec2 {
    heap_at(at, @fruit, @ledger) == heap_at(at, old @fruit, old @ledger)
  }

  @step_shoals()
  @move_fruit()
  @splash_berries()
  @dolphin.step(@river, edit @surface)
  @surface.step(@river, step_seconds)
  if @steps % steps_per_entry == 0 { @record_histories() }
}

// Ripe fruit falls by itself. Half comes from the trees on the spit, and rides down the seam.
fn World.drop_windfall(edit self) {
  // A fruit that's still falling is nothing to a fish.
  claim every at: Vec2 {
    heap_at(at, @fruit, @ledger) == heap_at(at, old @fruit, old @ledger)
  }

  claim every one in @fruit {
    not one.is_afloat() or any was in old @fruit { identical(was, one) }
  }

  x = 10 + F32(@rng.float()) * 130
  at = match @rng.below(4) {
    0 => vec2(x, channel.black_bank(x) + 3)
    1 => vec2(x, channel.brown_bank(x) - 3)
    2 => vec2(18, channel.midline(18) - 4)
    else => vec2(18, channel.midline(18) + 4)
  }

  if @rng.choice(fruit.Kind.all) is some(kind) and fruit.can_fall_at(at, @river) {
    @let_fall(kind, at)
  }
}

fn World.let_fall(edit self, kind: fruit.Kind, at: Vec2) {
  // It falls on the water, between the river's ends.
  proved require @river.is_water(at) and 0 <= at.x <= 160
  claim @fruit.last() is some(one) and identical(one.at, at)

  // It's entered in the ledger with the energy of its kind.
  claim @fruit.size == old @fruit.size + 1
  claim @fruit.last() is some(one) and one.kind == kind and @ledger.left_in(one.id) == kind.energy
  claim @ledger.dropped == old @ledger.dropped + kind.energy

  // It's no part of a heap until it lands.
  claim every place: Vec2 {
    heap_at(place, @fruit, @ledger) == heap_at(place, old @fruit, old @ledger)
  }

  id = @ledger.drop_fruit(kind.energy)
  @fruit.push(Fruit { id, kind, at })
}

// Each shoal in turn decides where to roam. Its fish that are due then have their beats, and all of
// them swim. Last, each shoal's home is brought up to date.
fn World.step_shoals(edit self) {
  claim @follows_from(old self, old @ledger.pastures) and @steps == old @steps
  claim @ledger.pastures.has_not_grown(old @ledger.pastures) and @ledger.grown == old @ledger.grown
  claim every k, shoal in @shoals {
    shoal.home == (shoal.majority(@ledger) else (old @shoals)[k].home)
  }

  crowd = @shoals.flat_map(shoal => shoal.fish.map(fish => fish.at))
  (scents, pastures) = (fruit.scents_of(@fruit, @ledger), @ledger.pastures)
  for turn, edit shoal in @shoals {
    invariant every k in 0..@shoals.size { Int(@shoals[k].species) == k }
    invariant every id in turn * shoal_size..@ledger.bodies.size {
      @ledger.bodies[id] == (old @ledger.bodies)[id]
    }

    invariant every id: FishId {
      id < turn * shoal_size or @ledger.berries.get(id) == (old @ledger.berries).get(id)
    }

    invariant every k in 0..turn {
      has_moved_on(@shoals[k], @ledger, (old self).scene_for(k, @river, pastures, @steps))
    }

    shoal.roam(@ledger, @river, step_seconds)
    shoal.eat(edit @ledger, edit @surface, @fruit, @steps)

    // Earlier shoals have left these fish's berries and bodies alone, so a berry was ready just now
    // if it was when the step began. That's how turn.stet puts it.
    prove every fish in shoal.fish {
      is_swallowed = is_due(fish.id, @steps) and (old @ledger).is_berry_ready(fish.id, @steps)
      @ledger.berries.get(fish.id)
        == if is_swallowed { none } else { (old @ledger.berries).get(fish.id) }
    }

    shoal.soak_and_plan(edit @ledger, scents, pastures, @river, @steps)
    shoal.swim(@ledger, crowd, @dolphin, @river, step_seconds)

    // The parts add up to a lawful step for this shoal, which the last invariant then takes in.
    prove has_moved_on(shoal, @ledger, (old self).scene_for(turn, @river, pastures, @steps))
  }

  for edit shoal in @shoals { shoal.update_home(@ledger) }
}

fn World.move_fruit(edit self) {
  // A fruit only takes energy away with it if it has sunk, or floated off the river's end.
  claim before Ledger.wash_away(ledger, id) {
    ledger.left_in(id) == 0 or (last Fruit.is_lost(one) returned true and one.id == id)
  }

  for edit one in @fruit {
    invariant every id, left in @ledger.fruit { (old @ledger.fruit).get(id) == left }

    was_falling = not one.is_afloat()
    one.drift(@river, step_seconds)
    if was_falling and one.is_afloat() { @surface.splash(one.at, one.kind.radius * 7) }
    if one.is_lost() or @ledger.left_in(one.id) == 0 { @ledger.wash_away(one.id) }
  }

  @fruit.retain(one => @ledger.fruit.has(one.id))
}

fn World.splash_berries(edit self) {
  for id, tossed in @ledger.berries {
    if @steps - tossed == berry_falling_steps {
      @surface.splash(@fish(id).at + @fish(id).heading, 4)
    }
  }
}

fn World.record_histories(edit self) {
  for id, body in @ledger.bodies {
    entry = Entry { water: @river.grade_at(@fish(id).at), tolerance: body.tolerance }
    @histories[id].record(entry)
  }
}
