// What a fish's history has made of it: its tolerance and its energy. Other modules can only change
// a Body through these methods, so the rules here hold however the fish swims.
import ./grades { Grade, gap, is_mixed, strain }

pub const capacity = 2000
pub const starting_energy = 1100

// A fish in comfortable water grazes until it's back at this level. Only fruit takes it any higher.
pub const grazing_level = 800

// A fish with less than this is hungry.
const well_fed_level = 600

const upkeep = 3
const mouthful = 12

// Tolerance moves a step when the exposure reaches this, which takes 8 beats in mixed water, and 24
// in either river.
const exposure_per_step = 24

pub type Energy = Int where 0 <= it <= capacity

// `exposure` is the progress toward the next step, and is positive toward browner water.
pub type Body {
  pub readonly tolerance: Grade,
  pub readonly exposure: Int = 0,
  pub readonly energy: Energy = starting_energy,
  pub readonly from_fruit: Int = 0,
  pub readonly grazed: Int = 0,
  pub readonly spent: Int = 0,
}
  claim -exposure_per_step < @exposure < exposure_per_step
  claim @energy == starting_energy + @from_fruit + @grazed - @spent
  // Only a beat moves a tolerance or grazes, and only swallowing counts as fruit.
  claim every pub method except [soak] {
    @tolerance == old @tolerance and @exposure == old @exposure and @grazed == old @grazed
  }
  claim every pub method except [swallow] { @from_fruit == old @from_fruit }

pub fn Body.new(tolerance: Grade) -> Body {
  claim result.tolerance == tolerance and result.from_fruit == 0

  Body { tolerance }
}

pub fn Body.is_hungry(self) -> Bool {
  claim result == (@energy < 600)

  @energy < well_fed_level
}

// Spends one beat, which is half a second, in this water. Returns how much it grazed of what was
// left in the `pasture`.
pub fn Body.soak(edit self, water: Grade, pasture: Size) -> Size {
  claim @condition() == (old self).condition().after_soaking(water, pasture)
  claim result == @grazed - old @grazed and result <= min(pasture, 12)

  // Tolerance moves by at most one step, and only toward the water.
  claim gap(@tolerance, old @tolerance) <= 1
  claim min(old @tolerance, water) <= @tolerance <= max(old @tolerance, water)

  // It never moves on two beats running, and every beat in other water brings the next step nearer.
  claim if @tolerance != old @tolerance { old @exposure != 0 and @exposure == 0 }
  claim if water > @tolerance == old @tolerance { @exposure > max(old @exposure, 0) }
  claim if water < @tolerance == old @tolerance { @exposure < min(old @exposure, 0) }

  // Straining water costs its strain on top of the upkeep, and no water feeds a fish as fruit does.
  spec cost = strain(old @tolerance, water)
  claim if cost > 0 { @energy == max(old @energy - cost - 3, 0) }
  claim @energy <= max(old @energy, 800) and @from_fruit == old @from_fruit

  discomfort = strain(@tolerance, water)
  @spend(upkeep + discomfort)
  found = if discomfort == 0 { @graze(pasture) } else { 0 }
  @adjust_to(water)
  found
}

fn Body.spend(edit self, cost: Size) {
  paid = min(cost, @energy)
  @energy -= paid
  @spent += paid
}

fn Body.graze(edit self, pasture: Size) -> Size {
  found = min((grazing_level - @energy).clamp(0, mouthful), pasture)
  @energy += found
  @grazed += found
  found
}

// Progress toward one river is lost as soon as the fish is in water that lies the other way.
fn Body.adjust_to(edit self, water: Grade) {
  direction = (water - @tolerance).clamp(-1, 1)
  pace = if is_mixed(water) { 3 } else { 1 }
  progress = max(@exposure * direction, 0) + pace
  if direction != 0 and progress >= exposure_per_step {
    @tolerance += direction
    @exposure = 0
  } else {
    @exposure = progress * direction
  }
}

// Eats as much of the offered energy as there's room for, and returns that amount.
pub fn Body.swallow(edit self, offered: Size) -> Size {
  claim result == min(offered, capacity - old @energy)
  claim @energy == old @energy + result and @from_fruit == old @from_fruit + result
  claim @tolerance == old @tolerance and @exposure == old @exposure

  eaten = min(offered, capacity - @energy)
  @energy += eaten
  @from_fruit += eaten
  eaten
}

// ## The same rules as plain sums, for claims about a whole beat

pub spec data Condition {
  tolerance: Grade,
  exposure: Int,
  energy: Int,
  from_fruit: Int,
  grazed: Int,
}

pub spec fn Body.condition(self) -> Condition {
  Condition {
    tolerance: @tolerance,
    exposure: @exposure,
    energy: @energy,
    from_fruit: @from_fruit,
    grazed: @grazed,
  }
}

pub spec fn Condition.after_eating(self, eaten: Int) -> Condition {
  Condition { ..self, energy: @energy + eaten, from_fruit: @from_fruit + eaten }
}

// A beat costs 3 and the strain. With no strain the fish then grazes 12, up to 800, or else what's
// left in the pasture. A step takes 8 beats in mixed water and 24 in either river, counting only
// those toward it.
pub spec fn Condition.after_soaking(self, water: Grade, pasture: Int) -> Condition {
  cost = strain(@tolerance, water)
  left = max(@energy - 3 - cost, 0)
  energy = if cost > 0 { left } else { max(left, min(left + min(pasture, 12), 800)) }
  fed = Condition { ..self, energy, grazed: @grazed + energy - left }
  pace = if 1 <= water <= 7 { 24 / 8 } else { 1 }
  if water > @tolerance {
    exposure = max(@exposure, 0) + pace
    if exposure < 24 { return Condition { ..fed, exposure } }
    return Condition { ..fed, exposure: 0, tolerance: @tolerance + 1 }
  }

  if water < @tolerance {
    exposure = min(@exposure, 0) - pace
    if exposure > -24 { return Condition { ..fed, exposure } }
    return Condition { ..fed, exposure: 0, tolerance: @tolerance - 1 }
  }

  Condition { ..fed, exposure: 0 }
}
