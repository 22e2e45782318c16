// What there is to graze in each river. The ledger has the world's own pastures.
import ./grades { Grade, Side }

pub const fullest = 12_000

pub type Stock = Int where 0 <= it <= fullest

pub data Pastures { black: Stock = 6000, brown: Stock = 6000 }

pub fn Pastures.stock(self, side: Side) -> Stock {
  match side {
    :black => @black
    :brown => @brown
  }
}

// The pasture that a fish grazes from, in this water.
pub fn Pastures.grazed_in(self, water: Grade) -> Side {
  claim (result == :black) == (water <= 3 or (water == 4 and @black >= @brown))

  if water < 4 or (water == 4 and @black >= @brown) { :black } else { :brown }
}

pub fn Pastures.without(self, side: Side, eaten: Size) -> Pastures {
  proved require eaten <= @stock(side)

  match side {
    :black => Pastures { ..self, black: @black - eaten }
    :brown => Pastures { ..self, brown: @brown - eaten }
  }
}

// Whether neither pasture holds more than it did `before`.
pub spec fn Pastures.has_not_grown(self, before: Pastures) -> Bool {
  @black <= before.black and @brown <= before.brown
}

// Whether a pasture that this water may use is bare.
pub spec fn Pastures.has_run_out(self, water: Grade) -> Bool {
  (water <= 4 and @black == 0) or (water >= 4 and @brown == 0)
}
