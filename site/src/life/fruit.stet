// Fruit falls, floats downstream, and is nibbled away. The ledger has what's left in each one.
import shading { Vec2, smoothstep }
import ../river/channel
import ../river/river { River }
import ../rules/body { Body, capacity }
import ../rules/crossing { most_worth }
import ../rules/ledger { FruitId, Ledger }
import ./choices { Attraction }

pub const falling_seconds: F32 = 0.45

// A fish can bite from this near.
const reach: F32 = 2.4

// Fruit that's this close together counts as one meal.
const heap_radius: F32 = 8

// Fruit that an eddy has kept for this long becomes waterlogged, and sinks.
pub const floating_seconds: F32 = 70

pub table Kind | energy: Size | radius: F32 | skin: u32 | flesh: u32 {
  acai         | 1800         | 0.85        | 0x7a2fb0  | 0xf0c8f0
  tucuma       | 2800         | 1.05        | 0xff8a12  | 0xffe08a
  guava        | 3800         | 1.25        | 0x9ad42c  | 0xff8f8f
}

pub data Fruit { id: FruitId, kind: Kind, at: Vec2, age: F32 = 0 }

// Whether there's water here, between the river's ends.
pub fn can_fall_at(at: Vec2, river: River) -> Bool {
  river.is_water(at) and 0 <= at.x <= channel.length
}

pub fn Fruit.is_afloat(self) -> Bool {
  claim result == (@age >= 0.45)

  @age >= falling_seconds
}

pub fn Fruit.is_within_reach(self, of: Vec2) -> Bool {
  claim result == (@is_afloat() and (@at - of).length() < 2.4)

  @is_afloat() and (@at - of).length() < reach
}

pub fn Fruit.is_lost(self) -> Bool {
  claim result == (@at.x > 161 or @age > 70)

  @at.x > channel.length + 1 or @age > floating_seconds
}

pub fn Fruit.drift(edit self, river: River, seconds: F32) {
  claim @id == old @id and @kind == old @kind and identical(@age, old @age + seconds)

  @age += seconds
  if not @is_afloat() { return }
  @at += (river.current_at(@at) * 0.6 + river.away_from_land(@at, 2.5) * 8) * seconds
}

// A floating fruit, and the energy of the whole heap that it's in.
pub data Scent { at: Vec2, energy: Int }

// The energy that's left in the fruit that floats within 8 units of a place.
pub spec fn heap_at(at: Vec2, fruit: [Fruit], ledger: Ledger) -> Int {
  fruit
    .filter(one => one.is_afloat())
    .sum(one => if (one.at - at).length() < 8 { ledger.left_in(one.id) } else { 0 })
}

pub fn scents_of(fruit: [Fruit], ledger: Ledger) -> List<Scent> {
  claim every scent in result {
    scent.energy == heap_at(scent.at, fruit, ledger)
      and any one in fruit { one.is_afloat() and identical(one.at, scent.at) }
  }

  claim every one in fruit {
    not one.is_afloat() or any scent in result { identical(scent.at, one.at) }
  }

  afloat = fruit.filter(one => one.is_afloat())
  afloat.map(one => Scent {
    at: one.at,
    energy: afloat.sum(other => if (other.at - one.at).length() < heap_radius {
      ledger.left_in(other.id)
    } else {
      0
    }),
  })
}

// A meal is worth more the larger and nearer it is, and the hungrier the fish. A lone fruit
// only draws the shoal beside it, while a heap can be smelled from the far bank.
pub fn Scent.attraction_for(self, body: Body, from: Vec2) -> Attraction? {
  // A point of food stands for at least 40 of the heap's energy.
  claim if result is some(meal) { identical(meal.at, @at) and 40 * meal.food <= @energy }

  range = min(20 + F32(@energy) / 280, 54)
  nearness = smoothstep(range, 6, (@at - from).length())
  hunger = 1 - F32(body.energy) / capacity
  prove 0 <= hunger <= 1
  prove not (nearness > 1.001) and not (nearness < 0)
  food = (min(F32(@energy) / 42, 420) * hunger * nearness).to_int_clamped(0, most_worth)
  if food < 4 { return none }
  Attraction { at: @at, food }
}

test "a meal is worth less to a fed fish, and nothing from far away" {
  (meal, near) = (Scent { at: shading.vec2(80, 40), energy: 4200 }, shading.vec2(80, 40))
  var fish = Body(0)
  expect meal.attraction_for(fish, near)?.food is some(44 | 45)
  expect meal.attraction_for(fish, shading.vec2(20, 40)) is none

  _ = fish.swallow(400)
  expect meal.attraction_for(fish, near)?.food == 25

  // This one can be smelled from 35 units, and is worth half as much halfway from there to 6.
  expect meal.attraction_for(fish, near + shading.vec2(0, 20.5))?.food == 12
}

test "a fruit is within reach from 2.4 units on every side, once it has landed" {
  (at, way) = (shading.vec2(80, 40), shading.direction(F32(each(0..8)) * 0.785))
  landed = Fruit { id: 0, kind: each(Kind.acai, Kind.guava), at, age: 0.45 }
  expect landed.is_within_reach(at) and landed.is_within_reach(at + way * 2.39)
  expect not landed.is_within_reach(at + way * 2.41)
  expect not Fruit { ..landed, age: 0.44 }.is_within_reach(at)
}

test "a scent has what's left in the floating fruit within 8 units" {
  var ledger = Ledger([0])
  fruit = [(80, 1), (87, 1), (89, 1), (81, 0)].map(((x, age)) => {
    Fruit { id: ledger.drop_fruit(1800), kind: :acai, at: shading.vec2(F32(x), 40), age: F32(age) }
  })

  expect ledger.bite(0, fruit[0].id) == 120
  expect scents_of(fruit, ledger).map(scent => scent.energy) == [3480, 5280, 3600]
}
