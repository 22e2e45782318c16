import ./grades { black, brown }

// A pasture that's too large to run out.
const plenty = 12_000

fn soak_for(edit body: Body, water: Grade, beats: Int) {
  for _ in 0..beats { _ = body.soak(water, plenty) }
}

// A fish that has gone without in its own water until it has this much energy, which is 1094 or
// less.
pub fn starved_to(energy: Energy, tolerance: Grade) -> Body {
  var body = Body(tolerance)

  // A beat costs 5 in water that's two grades away, and otherwise 3.
  straining = if tolerance < 4 { tolerance + 2 } else { tolerance - 2 }
  while (body.energy - energy) % 3 != 0 { _ = body.soak(straining, 0) }
  while body.energy > energy { _ = body.soak(tolerance, 0) }
  expect (body.energy, body.tolerance) == (energy, tolerance)
  body
}

test "a step takes 8 beats in mixed water, and 24 in the other river" {
  for (water, beats) in [(4, 8), (brown, 24)] {
    var body = Body(black)
    soak_for(edit body, water, beats - 1)
    expect body.tolerance == 0
    soak_for(edit body, water, 1)
    expect body.tolerance == 1
  }
}

test "a fish ends up at home in any water that it stays in" {
  (start, water) = (each(0..=brown), each(0..=brown))
  var body = Body(start)
  soak_for(edit body, water, 8 * 24)
  expect body.tolerance == water
}

test "a moment at home undoes the progress of a short visit" {
  var body = Body(black)
  for _ in 0..10 {
    soak_for(edit body, 4, 7)
    soak_for(edit body, black, 1)
  }

  expect body.tolerance == black
}

test "crossing by steps costs only the upkeep, and a leap costs everything" {
  var patient = Body(black), hasty = Body(black)
  for water in 1..brown { soak_for(edit patient, water, 8) }
  soak_for(edit patient, brown, 1)
  soak_for(edit hasty, brown, 11)
  expect (patient.tolerance, patient.energy) == (7, 1100 - 57 * 3)
  expect (hasty.tolerance, hasty.energy) == (0, 0)
}

test "a spent fish recovers in its own water, but only to the grazing level" {
  var body = Body(black)
  soak_for(edit body, brown, 11)
  soak_for(edit body, black, 200)
  expect body.energy == 800
}
