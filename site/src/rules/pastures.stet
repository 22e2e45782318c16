// What there is to graze in each river. The ledger has the world's own pastures.
import ./grades { Grade, Side }

pub const fullest = 12_000

// The food that a fish expects of a place with no fruit, if its pasture is full.
pub const best_grazing = 28

// A pasture is worth crossing for if it holds this much more than the other.
const tempting_lead = 4000

pub type Stock = Int where 0 <= it <= fullest

pub data Pastures { black: Stock = 6000, brown: Stock = 6000 }

pub fn Pastures.stock(self, side: Side) -> Stock {
  match side {
    :black => @black
    :brown => @brown
  }
}

// The pasture that a fish grazes from, in this water.
pub fn Pastures.grazed_in(self, water: Grade) -> Side {
  claim (result == :black) == (water <= 3 or (water == 4 and @black >= @brown))

  if water < 4 or (water == 4 and @black >= @brown) { :black } else { :brown }
}

pub fn Pastures.without(self, side: Side, eaten: Size) -> Pastures {
  proved require eaten <= @stock(side)

  match side {
    :black => Pastures { ..self, black: @black - eaten }
    :brown => Pastures { ..self, brown: @brown - eaten }
  }
}

// The food that a fish expects at a place with no fruit, in this water.
pub fn Pastures.food_in(self, water: Grade) -> Size {
  claim result == 28 * (@black * (8 - water) + @brown * water) / 96_000

  // It never expects more than the fuller pasture warrants, or less than the barer.
  claim 28 * min(@black, @brown) / 12_000 <= result <= 28 * max(@black, @brown) / 12_000

  blend = @black * (grades.brown - water) + @brown * water
  best_grazing * blend / (grades.brown * fullest)
}

// The river that's worth crossing to, if either is.
pub fn Pastures.much_fuller(self) -> Side? {
  claim (result == :black) == (@black - @brown >= 4000)
  claim (result == :brown) == (@brown - @black >= 4000)

  if (@black - @brown).abs() < tempting_lead { return none }
  if @black > @brown { :black } else { :brown }
}

// Whether neither pasture holds more than it did `before`.
pub spec fn Pastures.has_not_grown(self, before: Pastures) -> Bool {
  @black <= before.black and @brown <= before.brown
}

// Whether a pasture that this water may use is bare.
pub spec fn Pastures.has_run_out(self, water: Grade) -> Bool {
  (water <= 4 and @black == 0) or (water >= 4 and @brown == 0)
}

test "the food that's expected in each grade blends the two pastures" {
  (lopsided, even) = (Pastures { black: 12_000, brown: 0 }, Pastures {})
  expect List.filled_by(9, water => lopsided.food_in(water)) == [28, 24, 21, 17, 14, 10, 7, 3, 0]
  expect even.food_in(each(0..=8)) == 14
  expect Pastures { black: 1000, brown: 9000 }.food_in(3) == 9
}
