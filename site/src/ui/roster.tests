import ../rules/body { Energy }
import ../world { with_energies }

test "a row counts its own hungry fish, and a press follows the first with the least energy" {
  var energies: List<Energy> = List.filled(224, 800)
  (energies[28], energies[29], energies[30]) = (600, 310, 310)

  // The last tetra and the first pencilfish are on either side of the pacus.
  (energies[27], energies[56]) = (100, 599)
  world = with_energies(World(1), energies)
  expect rows(world)[1] == Row { species: :pacus, river: "brown", hungry: 2 }
  expect rows(world).map(row => row.hungry) == [1, 2, 1, 0, 0, 0, 0, 0]
  expect Species.all.map(species => hungriest(species, world.ledger.bodies))
    == [27, 29, 56, 84, 112, 140, 168, 196]
}
