// A chart of how many fish have each tolerance. It's also the key to their colors.
import ../life/census
import ../paint/fishes
import ../rules/grades { Grade }

// A bar is full when it has about three fish in five. Its height goes by the square root of its
// count, so that a few fish in mixed water still show.
const full_height = 130.0

pub view CensusChart(tolerances: [Grade]) {
  <section class="glass census">
    <h2>"Fish, by the water that suits them"</h2>
    <div class="bars" aria-hidden="true">
      for grade in grades.black..=grades.brown {
        share =
          F64(tolerances.count(tolerance => tolerance == grade)) / F64(max(tolerances.size, 1))
        <Swatch color={fishes.coat(grade)} percent={min(share.sqrt() * full_height, 100.0)}/>
      }
    </div>
    <ul>
      for k, home in census.homes key k {
        <li><b>"{census.count_in(tolerances, home)}"</b>" {census.name_of(home)}"</li>
      }
    </ul>
  </section>
}

// A bar of one color, which is given as 0xrrggbb.
pub view Swatch(color: u32, percent: F64 = 100.0) {
  <span
    style.height="{percent}%"
    style.background-color="rgb({color >> 16} {(color >> 8) & 255} {color & 255})"
  ></span>
}
