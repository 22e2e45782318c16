test "fish that finish a fruit have gained just what it contained" {
  var ledger = Ledger([0, 8])
  id = ledger.drop_fruit(500)
  bites = [0, 1, 0, 1, 0, 1].map(fish => ledger.bite(fish, id))
  expect bites == [120, 120, 120, 120, 20, 0]
  expect ledger.bodies.map(fish => fish.energy) == [1100 + 260, 1100 + 240]
}

test "a full fish leaves the rest in the fruit, which the river carries off" {
  var ledger = Ledger([0])
  id = ledger.drop_fruit(3000)
  for _ in 0..20 { _ = ledger.bite(0, id) }
  expect (ledger.bodies[0].energy, ledger.left_in(id)) == (2000, 2100)

  ledger.wash_away(id)
  ledger.soak(0, 0)
  expect (ledger.washed_away, ledger.bite(0, id)) == (2100, 0)
}
