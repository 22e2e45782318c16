import ../rules/body { Energy }
import ../rules/grades { Grade }
import ../world { with_bodies, with_energies }

test "a row counts its own hungry fish, and a press follows the first with the least energy" {
  var energies: List<Energy> = List.filled(224, 800)
  (energies[28], energies[29], energies[30]) = (600, 310, 310)

  // The last tetra and the first pencilfish are on either side of the pacus.
  (energies[27], energies[56]) = (100, 599)
  world = with_energies(World(1), energies)
  expect rows(world)[1] == Row { species: :pacus, river: :brown, hungry: 2 }
  expect rows(world).map(row => row.hungry) == [1, 2, 1, 0, 0, 0, 0, 0]
  expect Species.all.map(species => hungriest(species, world.ledger.bodies))
    == [27, 29, 56, 84, 112, 140, 168, 196]
}

// Gives the pacus so many fish of each tolerance, and reads their row after the next step.
fn pacus_row_with(edit world: World, groups: [(Size, Grade)]) -> Side {
  tolerances = groups.flat_map(((count, tolerance)) => List.filled(count, tolerance))
  bodies = world.ledger.bodies
  world =
    with_bodies(world, bodies[..28] + tolerances.map(tolerance => Body(tolerance)) + bodies[56..])
  world.step()
  rows(world)[1].river
}

test "a row changes when 15 of the 28 are at home in the other river, and not before" {
  var world = World(1)
  expect pacus_row_with(edit world, [(14, 2), (14, 3)]) == :brown
  expect pacus_row_with(edit world, [(15, 2), (13, 3)]) == :black
  expect pacus_row_with(edit world, [(26, 2), (2, 3)]) == :black
  expect pacus_row_with(edit world, [(14, 2), (14, 6)]) == :black
  expect pacus_row_with(edit world, [(28, 4)]) == :black
  expect pacus_row_with(edit world, [(15, 6), (13, 0)]) == :brown
}

// The counts of well fed fish are those in README.md's table. They guard against the rule for rows
// coming to affect how fish live.
test "in world 1 the jaraquis' row follows them to the black river and back, and the rows count the hungry" {
  set_time_limit(10m)
  var world = World(1), jaraquis = List<Side>(), well_fed = List<Int>()
  for step in 1..=4 * 10_800 {
    world.step()
    if [420 * 60, 500 * 60, 590 * 60].has(step) { jaraquis.push(rows(world)[7].river) }
    if step % 10_800 == 0 { well_fed.push(224 - rows(world).sum(row => row.hungry)) }
  }

  expect well_fed == [224, 221, 221, 214]
  expect jaraquis == [:black, :black, :brown]
}
