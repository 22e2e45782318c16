// The accounts of all the fish, all the fruit and both pastures. Energy can only pass to a fish by
// `bite`, `swallow_berry` or `soak`, and the claims on the type hold whatever other modules do.
import ./body { Body, Condition }
import ./grades { Grade, Side }
import ./pastures { Pastures }
import ./seasons

pub const bite_size = 120
pub const berry_energy = 100

// A berry takes as long to land as other fruit does, which is 0.45 seconds.
pub const berry_falling_steps = 27

pub type FishId = Size
pub type FruitId = Int

// `fruit` has the energy that's left in each one. `dropped` is all that fruit ever contained, and
// `washed_away` is what was still in it when it left the river. `grown` is all that the pastures
// ever held. `berries` has each fish that has one waiting, and the step that it was tossed after. A
// berry is always whole, so there's nothing else to keep.
pub type Ledger {
  pub readonly bodies: List<Body>,
  pub readonly fruit: Map<FruitId, Size> = Map(),
  pub readonly berries: Map<FishId, Int> = Map(),
  pub readonly dropped: Int = 0,
  pub readonly washed_away: Int = 0,
  pub readonly pastures: Pastures,
  pub readonly grown: Int,
  next_id: FruitId = 0,
}
  claim @dropped
    == @bodies.sum(fish => fish.from_fruit)
      + @fruit.values().sum()
      + 100 * @berries.size
      + @washed_away
  claim every id, _ in @fruit { id < @next_id }
  // What fish gain by grazing is exactly what the pastures lose.
  claim @grown == @bodies.sum(fish => fish.grazed) + @pastures.black + @pastures.brown
  // Only the season's growth adds to a pasture, and only a beat takes from one.
  claim every pub method except [grow] {
    @pastures.has_not_grown(old @pastures) and @grown == old @grown
  }
  claim every pub method except [grow, soak] { @pastures == old @pastures }
  // A berry can't be bitten or washed away.
  claim every pub method except [toss_berry, swallow_berry] { identical(@berries, old @berries) }

pub fn Ledger.new(tolerances: [Grade], pastures: Pastures = Pastures {}) -> Ledger {
  claim result.bodies.size == tolerances.size and result.fruit.is_empty()
  claim result.pastures == pastures and result.berries.is_empty()

  Ledger {
    bodies: tolerances.map(tolerance => Body(tolerance)),
    pastures,
    grown: pastures.black + pastures.brown,
  }
}

pub fn Ledger.left_in(self, id: FruitId) -> Size {
  claim if @fruit.has(id) { @fruit.get(id) == result } else { result == 0 }

  @fruit.get(id) else 0
}

pub fn Ledger.soak(edit self, fish: FishId, water: Grade) {
  require fish < @bodies.size

  // It grazes from the one pasture that this water uses, which loses just what the fish gains.
  spec used = (old @pastures).grazed_in(water)
  claim @bodies[fish].condition()
    == (old @bodies[fish]).condition().after_soaking(water, (old @pastures).stock(used))
  claim every side: Side {
    lost = (old @pastures).stock(side) - @pastures.stock(side)
    lost == if side == used { @bodies[fish].grazed - old @bodies[fish].grazed } else { 0 }
  }

  claim @bodies.size == old @bodies.size and identical(@fruit, old @fruit)
  spec was = old @bodies[fish].tolerance
  claim max(min(was, water), was - 1) <= @bodies[fish].tolerance <= min(max(was, water), was + 1)
  claim every other in 0..@bodies.size { other == fish or @bodies[other] == (old @bodies)[other] }

  side = @pastures.grazed_in(water)
  eaten = @bodies[fish].soak(water, @pastures.stock(side))
  @pastures = @pastures.without(side, eaten)
}

pub fn Ledger.grow(edit self, step: Int) {
  claim identical(self, Ledger {
    ..old self,
    pastures: seasons.after_growth(old @pastures, step),
    grown: @grown,
  })

  next = seasons.after_growth(@pastures, step)
  @grown += next.black + next.brown - @pastures.black - @pastures.brown
  @pastures = next
}

pub fn Ledger.drop_fruit(edit self, energy: Size) -> FruitId {
  claim not (old @fruit).has(result) and @left_in(result) == energy
  claim every other: FruitId {
    other == result or @fruit.get(other) == (old @fruit).get(other)
  }

  claim @dropped == old @dropped + energy and identical(@bodies, old @bodies)

  id = @next_id
  @next_id += 1
  @fruit[id] = energy
  @dropped += energy
  id
}

// Returns the energy that passed from the fruit to the fish.
pub fn Ledger.bite(edit self, fish: FishId, id: FruitId) -> Size {
  require fish < @bodies.size

  // The fish gains exactly what the fruit loses, and that's a whole bite if it can be.
  claim @bodies[fish].energy == old @bodies[fish].energy + result
  claim @left_in(id) == old @left_in(id) - result
  claim result == min(bite_size, min(old @left_in(id), body.capacity - old @bodies[fish].energy))

  // Eating doesn't change a tolerance, and no other fish or fruit is touched.
  claim @bodies[fish].condition() == (old @bodies[fish]).condition().after_eating(result)
  claim @bodies[fish].tolerance == old @bodies[fish].tolerance
  claim every other in 0..@bodies.size { other == fish or @bodies[other] == (old @bodies)[other] }
  claim every other, left in old @fruit { other == id or @left_in(other) == left }

  left = @fruit.get(id) else return 0
  eaten = @bodies[fish].swallow(min(left, bite_size))
  @fruit[id] = left - eaten
  eaten
}

// Takes a fruit out of the river, along with anything that's left in it.
pub fn Ledger.wash_away(edit self, id: FruitId) {
  claim not @fruit.has(id) and @washed_away == old @washed_away + old @left_in(id)
  claim every other: FruitId { other == id or @fruit.get(other) == (old @fruit).get(other) }
  claim identical(@bodies, old @bodies)

  @washed_away += @fruit.swap_remove(id) else 0
}

// Does nothing if the fish already has a berry waiting.
pub fn Ledger.toss_berry(edit self, fish: FishId, after_step: Int) {
  require fish < @bodies.size

  claim if (old @berries).has(fish) {
    identical(self, old self)
  } else {
    @berries.get(fish) == after_step and @dropped == old @dropped + 100
  }

  claim every other: FishId {
    other == fish or @berries.get(other) == (old @berries).get(other)
  }

  claim identical(@bodies, old @bodies) and identical(@fruit, old @fruit)

  if @berries.has(fish) { return }
  @berries[fish] = after_step
  @dropped += berry_energy
}

// Whether the fish has a berry that had landed before this step, and room for all of it.
pub spec fn Ledger.is_berry_ready(self, fish: FishId, step: Int) -> Bool {
  require fish < @bodies.size

  @berries.get(fish) is some(tossed) and step > tossed + 27 and @bodies[fish].energy <= 1900
}

// Returns whether the fish swallowed its berry.
pub fn Ledger.swallow_berry(edit self, fish: FishId, step: Int) -> Bool {
  require fish < @bodies.size

  // The fish has the whole berry or none of it.
  claim result == (old self).is_berry_ready(fish, step)
  claim if result {
    @bodies[fish].condition() == (old @bodies[fish]).condition().after_eating(100)
      and not @berries.has(fish)
  } else {
    identical(self, old self)
  }

  // No other fish, berry or fruit is touched.
  claim @bodies.size == old @bodies.size and identical(@fruit, old @fruit)
  claim every other in 0..@bodies.size { other == fish or @bodies[other] == (old @bodies)[other] }
  claim every other: FishId {
    other == fish or @berries.get(other) == (old @berries).get(other)
  }

  tossed = @berries.get(fish) else return false
  has_room = @bodies[fish].energy + berry_energy <= body.capacity
  if step - tossed <= berry_falling_steps or not has_room { return false }
  _ = @bodies[fish].swallow(berry_energy)
  @berries.swap_remove(fish)
  true
}

// Whether the fish has had all that it could of one bite from this fruit, and no other fruit is
// touched.
pub spec fn Ledger.is_after_bite(self, before: Ledger, fish: FishId, id: FruitId) -> Bool {
  require fish < @bodies.size, fish < before.bodies.size

  was = before.bodies[fish].condition()
  eaten = min(120, min(before.left_in(id), 2000 - was.energy))
  @bodies[fish].condition() == was.after_eating(eaten) and every other: FruitId {
    @left_in(other) == before.left_in(other) - if other == id { eaten } else { 0 }
  }
}

// Whether it has the same fruit as `before`, and no more in any of it.
pub spec fn Ledger.has_only_been_bitten(self, before: Ledger) -> Bool {
  every id: FruitId {
    @fruit.has(id) == before.fruit.has(id) and @left_in(id) <= before.left_in(id)
  }
}

// Whether the fish has had one beat in this water since it `was` in that condition, and has grazed
// its fill unless its pasture has run out.
pub spec fn Ledger.has_soaked(self, fish: FishId, was: Condition, water: Grade) -> Bool {
  require fish < @bodies.size

  now = @bodies[fish].condition()
  gain = now.grazed - was.grazed
  gain >= 0
    and now == was.after_soaking(water, if @pastures.has_run_out(water) { gain } else { 12 })
}
