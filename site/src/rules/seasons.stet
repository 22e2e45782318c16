// High water and low water take turns, and each makes one river rich. Steps are counted from 1.
import ./grades { Side }
import ./pastures { Pastures, fullest }

pub const steps_per_season = 10_800

const steps_per_growth = 30
const rich_growth = 600
const lean_growth = 60

pub table Season | title: Str   | rich: Side {
  high_water     | "High water" | :black
  low_water      | "Low water"  | :brown
}

pub fn season_of(step: Int) -> Season {
  claim (result == :high_water) == (1 <= step.floor_mod(21_600) <= 10_800)

  if (step - 1).floor_div(steps_per_season) % 2 == 0 { :high_water } else { :low_water }
}

// The pastures once they've had whatever growth this step brings.
pub fn after_growth(pastures: Pastures, step: Int) -> Pastures {
  spec is_high_water = 1 <= step.floor_mod(21_600) <= 10_800
  claim if step % 30 != 0 { result == pastures }
  claim if step % 30 == 0 {
    result.black == min(pastures.black + if is_high_water { 600 } else { 60 }, 12_000)
      and result.brown == min(pastures.brown + if is_high_water { 60 } else { 600 }, 12_000)
  }

  if step % steps_per_growth != 0 { return pastures }
  Pastures {
    black: min(pastures.black + season_of(step).growth_in(:black), fullest),
    brown: min(pastures.brown + season_of(step).growth_in(:brown), fullest),
  }
}

fn Season.growth_in(self, side: Side) -> Size {
  if side == @rich { rich_growth } else { lean_growth }
}

test "a season's last step has its own growth, and the next growth is the other season's" {
  low = Pastures { black: 100, brown: 200 }
  for step in [10_800, 21_630] {
    expect after_growth(low, step) == Pastures { black: 700, brown: 260 }
  }

  for step in [10_830, 21_600] {
    expect after_growth(low, step) == Pastures { black: 160, brown: 800 }
  }

  expect after_growth(low, 10_801) == low
}
