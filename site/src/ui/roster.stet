// What the list of shoals says of each, and which of its fish a press follows.
import fields
import ../life/shoal { shoal_size }
import ../life/species { Species }
import ../rules/body { Body }
import ../rules/grades { Side }
import ../rules/ledger { FishId }
import ../world { World }

pub data Row { species: Species, river: Side, hungry: Int }

pub Row is fields.Fields

pub fn rows(world: World) -> List<Row> {
  claim result.size == world.shoals.size
  claim every k, row in result {
    Int(row.species) == k
      and row.river == world.shoals[k].home
      and row.hungry
        == world.shoals[k].fish.count(fish => world.ledger.bodies[fish.id].energy < 600)
  }

  // A row never names one river while more than half of its shoal is at home in the other.
  claim every k, row in result {
    tolerances = world.shoals[k].fish.map(fish => world.ledger.bodies[fish.id].tolerance)
    (row.river == :black or 2 * tolerances.count(tolerance => tolerance <= 2) <= tolerances.size)
      and (row.river == :brown
        or 2 * tolerances.count(tolerance => tolerance >= 6) <= tolerances.size)
  }

  world.shoals.map(shoal => Row {
    species: shoal.species,
    river: shoal.home,
    hungry: shoal.fish.count(fish => world.ledger.bodies[fish.id].is_hungry()),
  })
}

// The fish of this shoal that has the least energy, or the first such.
pub fn hungriest(species: Species, bodies: [Body]) -> FishId {
  require (Int(species) + 1) * shoal_size <= bodies.size
  claim result / shoal_size == Int(species)
  claim every id in Int(species) * shoal_size..(Int(species) + 1) * shoal_size {
    bodies[result].energy < bodies[id].energy
      or (bodies[result].energy == bodies[id].energy and result <= id)
  }

  first = Int(species) * shoal_size
  var least: FishId = first
  for id in first..first + shoal_size {
    if bodies[id].energy < bodies[least].energy { least = id }
  }

  least
}
