// Whether other water is worth entering. A fish asks this when it chooses where to go, and again
// before every stroke, since the water keeps moving.
import ./body { Body }
import ./grades { Grade, Strain, gap, strain }

// A fish has to be able to pay the strain for this many beats before it takes it on.
const reserve_beats = 4

// Food and company are weighed in the same units as strain.
pub const most_worth = 1000

pub type Worth = Int where 0 <= it <= most_worth

// What a fish expects to find where it's going. `through` is the strangest water on the way there.
// The way counts as every grade from `blackest` to `brownest`, and takes in the fish's tolerance.
pub data Prospect { food: Worth, company: Worth, through: Grade, blackest: Grade, brownest: Grade }
  where blackest <= through <= brownest

// The prospect of a fish with this tolerance, whose course runs through these waters.
pub fn Prospect.new(
  tolerance: Grade,
  waters: [Grade],
  food: Worth = 0,
  company: Worth = 0,
) -> Prospect {
  claim result.food == food and result.company == company
  claim result.blackest <= tolerance <= result.brownest
  claim every water in waters {
    result.blackest <= water <= result.brownest
      and gap(tolerance, water) <= gap(tolerance, result.through)
  }

  claim result.through == tolerance or waters.has(result.through)
  claim result.blackest == tolerance or waters.has(result.blackest)
  claim result.brownest == tolerance or waters.has(result.brownest)

  var through = tolerance, blackest = tolerance, brownest = tolerance
  for water in waters {
    if gap(tolerance, water) > gap(tolerance, through) { through = water }
    blackest = min(blackest, water)
    brownest = max(brownest, water)
  }

  Prospect { food, company, through, blackest, brownest }
}

pub fn Prospect.is_on_the_way(self, water: Grade) -> Bool { @blackest <= water <= @brownest }

// Leaving the water `here` is worth the strain of it, if `there` is nearer to home.
pub fn relief(body: Body, here: Grade, there: Grade) -> Strain {
  spec is_nearer = (there - body.tolerance).abs() < (here - body.tolerance).abs()
  claim result == if is_nearer { strain(body.tolerance, here) } else { 0 }

  is_homeward = gap(body.tolerance, there) < gap(body.tolerance, here)
  if is_homeward { strain(body.tolerance, here) } else { 0 }
}

// What the fish stands to gain by leaving the water `here` for `there`. Food and company only count
// for water that's on the way to them.
pub fn benefit(body: Body, prospect: Prospect, here: Grade, there: Grade) -> Size {
  spec lure = prospect.food + prospect.company
  spec is_astray = there < prospect.blackest or there > prospect.brownest
  claim result == relief(body, here, there) + if is_astray { 0 } else { lure }
  claim result <= lure + strain(body.tolerance, here)
  claim if gap(body.tolerance, there) >= gap(body.tolerance, here) { result <= lure }

  attraction = if prospect.is_on_the_way(there) { prospect.food + prospect.company } else { 0 }
  attraction + relief(body, here, there)
}

// Staying in the same water isn't a crossing, and nor is moving to water that's no strain at all.
pub fn is_willing(body: Body, prospect: Prospect, here: Grade, there: Grade) -> Bool {
  spec cost = strain(body.tolerance, there)
  spec lure = prospect.food + prospect.company

  // It only crosses when the benefit exceeds the strain.
  claim if result and there != here and cost > 0 { benefit(body, prospect, here, there) > cost }

  // It's never trapped: however tired it is, it may always swim toward its own water.
  claim if gap(body.tolerance, there) < gap(body.tolerance, here) { result }

  // It never takes on worse water for nothing, or when it couldn't pay for it.
  claim if result and cost > strain(body.tolerance, here) {
    lure > cost and body.energy >= 4 * cost
  }

  // Nor does it go into straining water that isn't on its way, except homeward.
  claim if result and there != here and cost > 0 {
    prospect.blackest <= there <= prospect.brownest
      or gap(body.tolerance, there) < gap(body.tolerance, here)
  }

  // A fish that has the energy does go where the food and company outweigh the strain.
  claim if prospect.blackest <= there <= prospect.brownest and lure > cost {
    result or body.energy < 4 * cost
  }

  claim if there == here or cost == 0 { result }

  discomfort = strain(body.tolerance, there)
  if there == here or discomfort == 0 { return true }
  can_afford =
    discomfort < strain(body.tolerance, here) or body.energy >= discomfort * reserve_beats
  can_afford and benefit(body, prospect, here, there) > discomfort
}
