import ./body { Energy, starved_to }
import ./pastures { Stock }

test "fish that finish a fruit have gained just what it contained" {
  var ledger = Ledger([0, 8])
  id = ledger.drop_fruit(500)
  bites = [0, 1, 0, 1, 0, 1].map(fish => ledger.bite(fish, id))
  expect bites == [120, 120, 120, 120, 20, 0]
  expect ledger.bodies.map(fish => fish.energy) == [1100 + 260, 1100 + 240]
}

test "a full fish leaves the rest in the fruit, which the river carries off" {
  var ledger = Ledger([0])
  id = ledger.drop_fruit(3000)
  for _ in 0..20 { _ = ledger.bite(0, id) }
  expect (ledger.bodies[0].energy, ledger.left_in(id)) == (2000, 2100)

  ledger.wash_away(id)
  ledger.soak(0, 0)
  expect (ledger.washed_away, ledger.bite(0, id)) == (2100, 0)
}

// A ledger for fish that haven't yet eaten anything.
pub fn ledger_with(bodies: List<Body>, pastures: Pastures) -> Ledger {
  Ledger { bodies, pastures, grown: pastures.black + pastures.brown }
}

// A ledger whose fish have one tolerance and these energies.
pub fn ledger_of(tolerance: Grade, energies: [Energy], black: Stock, brown: Stock) -> Ledger {
  bodies = energies.map(energy => starved_to(energy, tolerance))
  ledger_with(bodies, Pastures { black, brown })
}

// A fish's energy and the two pastures, after one beat.
fn after_a_beat(
  tolerance: Grade,
  energy: Energy,
  water: Grade,
  black: Stock,
  brown: Stock,
) -> (Int, Int, Int) {
  var ledger = ledger_of(tolerance, [energy], black, brown)
  ledger.soak(0, water)
  (ledger.bodies[0].energy, ledger.pastures.black, ledger.pastures.brown)
}

test after_a_beat {
  0, 500, 1, 1000, 1000 => (509, 988, 1000)
  0, 800, 1, 1000, 1000 => (800, 997, 1000)
  0, 900, 1, 1000, 1000 => (897, 1000, 1000)
  0, 500, 2, 1000, 1000 => (495, 1000, 1000)
  4, 500, 4, 300, 301   => (509, 300, 289)
  4, 500, 4, 300, 300   => (509, 288, 300)
  4, 500, 3, 0, 12_000  => (497, 0, 12_000)
  4, 500, 5, 0, 12_000  => (509, 0, 11_988)
}

test "a fish gets only what's left in its own pasture" {
  var ledger = ledger_of(0, [500], 5, 1000)
  ledger.soak(0, 1)
  expect ledger.bodies[0].energy == 502 and ledger.pastures == Pastures { black: 0, brown: 1000 }
  ledger.soak(0, 1)
  expect ledger.bodies[0].energy == 499 and ledger.pastures == Pastures { black: 0, brown: 1000 }
}

test "of two fish that graze in one step, the second gets what the first has left" {
  var ledger = ledger_of(4, [500, 500], 0, 15)
  for fish in 0..2 { ledger.soak(fish, 5) }
  expect ledger.bodies.map(fish => fish.energy) == [509, 500]
  expect ledger.pastures == Pastures { black: 0, brown: 0 }
}

test "a fish has one berry at a time, which is its own, and swallows it once it has landed" {
  var ledger = Ledger([0, 0])
  for after_step in [10, 10, 20] { ledger.toss_berry(1, after_step) }
  expect ledger.dropped == 100
  expect not ledger.swallow_berry(1, 37) and not ledger.swallow_berry(0, 38)
  expect ledger.swallow_berry(1, 38) and not ledger.swallow_berry(1, 68)
  expect ledger.bodies.map(fish => fish.energy) == [1100, 1200] and ledger.berries.is_empty()
}

// A fish's energy after it has tried a berry that has landed, and whether that's still waiting.
fn after_a_berry(energy: Energy) -> (Int, Bool) {
  var ledger = Ledger([0])
  id = ledger.drop_fruit(energy - 1100)
  while ledger.bite(0, id) > 0 {}
  ledger.toss_berry(0, 0)
  _ = ledger.swallow_berry(0, 30)
  (ledger.bodies[0].energy, ledger.berries.has(0))
}

test after_a_berry {
  1900 => (2000, false)
  1901 => (1901, true)
  2000 => (2000, true)
}
