// Water is graded in whole steps, from the black river to the brown one. A fish's tolerance is on
// the same scale: it's the grade in which the fish feels most at home.

pub const black = 0
pub const brown = 8

pub type Grade = Int where black <= it <= brown

// One of the two rivers. Its `name` is what the page calls it.
pub type Side = black | brown

// The grade of a river's own water.
pub fn Side.grade(self) -> Grade {
  if self == :black { black } else { brown }
}

pub const worst_strain = 98

pub type Strain = Int where 0 <= it <= worst_strain

pub fn gap(a: Grade, b: Grade) -> Grade {
  claim result == max(a, b) - min(a, b)

  (a - b).abs()
}

pub fn is_mixed(water: Grade) -> Bool { black < water < brown }

// The discomfort of being in this water, which is also the energy that a beat in it costs. It grows
// with the square of the gap, so that several small steps cost far less than one leap.
pub fn strain(tolerance: Grade, water: Grade) -> Strain {
  claim (result == 0) == (gap(tolerance, water) <= 1)
  claim result == [0, 0, 2, 8, 18, 32, 50, 72, 98][gap(tolerance, water)]

  excess = max(gap(tolerance, water) - 1, 0)
  2 * excess * excess
}

pub proof fn stranger_water_strains_more(tolerance: Grade, near: Grade, far: Grade) {
  claim if gap(tolerance, far) > max(gap(tolerance, near), 1) {
    strain(tolerance, far) > strain(tolerance, near)
  }
}

expect [0, 1, 2, 3, 4, 8].map(water => strain(black, water)) == [0, 0, 2, 8, 18, 98]
expect strain(brown, black) == worst_strain
