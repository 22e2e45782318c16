// The accounts of all the fish and all the fruit. Energy can only pass from one to the other by
// `bite`, and the claim on the type holds whatever other modules do.
import ./body { Body }
import ./grades { Grade }

pub const bite_size = 120

pub type FishId = Size
pub type FruitId = Int

// `fruit` has the energy that's left in each one. `dropped` is all that fruit ever contained, and
// `washed_away` is what was still in it when it left the river.
pub type Ledger {
  pub readonly bodies: List<Body>,
  pub readonly fruit: Map<FruitId, Size> = Map(),
  pub readonly dropped: Int = 0,
  pub readonly washed_away: Int = 0,
  next_id: FruitId = 0,
}
  claim @dropped == @bodies.sum(fish => fish.from_fruit) + @fruit.values().sum() + @washed_away
  claim every id, _ in @fruit { id < @next_id }

pub fn Ledger.new(tolerances: [Grade]) -> Ledger {
  claim result.bodies.size == tolerances.size and result.fruit.is_empty()

  Ledger { bodies: tolerances.map(tolerance => Body(tolerance)) }
}

pub fn Ledger.left_in(self, id: FruitId) -> Size {
  claim if @fruit.has(id) { @fruit.get(id) == result } else { result == 0 }

  @fruit.get(id) else 0
}

pub fn Ledger.soak(edit self, fish: FishId, water: Grade) {
  require fish < @bodies.size
  claim @bodies[fish].condition() == (old @bodies[fish]).condition().after_soaking(water)
  claim @bodies.size == old @bodies.size and identical(@fruit, old @fruit)
  spec was = old @bodies[fish].tolerance
  claim max(min(was, water), was - 1) <= @bodies[fish].tolerance <= min(max(was, water), was + 1)
  claim every other in 0..@bodies.size { other == fish or @bodies[other] == (old @bodies)[other] }

  @bodies[fish].soak(water)
}

pub fn Ledger.drop_fruit(edit self, energy: Size) -> FruitId {
  claim not (old @fruit).has(result) and @left_in(result) == energy
  claim every other: FruitId {
    other == result or @fruit.get(other) == (old @fruit).get(other)
  }

  claim @dropped == old @dropped + energy and identical(@bodies, old @bodies)

  id = @next_id
  @next_id += 1
  @fruit[id] = energy
  @dropped += energy
  id
}

// Returns the energy that passed from the fruit to the fish.
pub fn Ledger.bite(edit self, fish: FishId, id: FruitId) -> Size {
  require fish < @bodies.size

  // The fish gains exactly what the fruit loses, and that's a whole bite if it can be.
  claim @bodies[fish].energy == old @bodies[fish].energy + result
  claim @left_in(id) == old @left_in(id) - result
  claim result == min(bite_size, min(old @left_in(id), body.capacity - old @bodies[fish].energy))

  // Eating doesn't change a tolerance, and no other fish or fruit is touched.
  claim @bodies[fish].condition() == (old @bodies[fish]).condition().after_eating(result)
  claim @bodies[fish].tolerance == old @bodies[fish].tolerance
  claim every other in 0..@bodies.size { other == fish or @bodies[other] == (old @bodies)[other] }
  claim every other, left in old @fruit { other == id or @left_in(other) == left }

  left = @fruit.get(id) else return 0
  eaten = @bodies[fish].swallow(min(left, bite_size))
  @fruit[id] = left - eaten
  eaten
}

// Takes a fruit out of the river, along with anything that's left in it.
pub fn Ledger.wash_away(edit self, id: FruitId) {
  claim not @fruit.has(id) and @washed_away == old @washed_away + old @left_in(id)
  claim every other: FruitId { other == id or @fruit.get(other) == (old @fruit).get(other) }
  claim identical(@bodies, old @bodies)

  @washed_away += @fruit.swap_remove(id) else 0
}

// Whether the fish has had all that it could of one bite from this fruit, and no other fruit is
// touched.
pub spec fn Ledger.is_after_bite(self, before: Ledger, fish: FishId, id: FruitId) -> Bool {
  require fish < @bodies.size, fish < before.bodies.size

  was = before.bodies[fish].condition()
  eaten = min(120, min(before.left_in(id), 2000 - was.energy))
  @bodies[fish].condition() == was.after_eating(eaten) and every other: FruitId {
    @left_in(other) == before.left_in(other) - if other == id { eaten } else { 0 }
  }
}

// Whether it has the same fruit as `before`, and no more in any of it.
pub spec fn Ledger.has_only_been_bitten(self, before: Ledger) -> Bool {
  every id: FruitId {
    @fruit.has(id) == before.fruit.has(id) and @left_in(id) <= before.left_in(id)
  }
}
