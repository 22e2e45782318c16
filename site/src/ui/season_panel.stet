// The season's clock, and a gauge for each river's pasture.
import ../rules/grades { Side }
import ../rules/pastures { Pastures, fullest }

table label_of(side: Side) -> Str {
  :black => "Black pasture"
  :brown => "Brown pasture"
}

pub view SeasonPanel(line: Str, pastures: Pastures) {
  <section class="glass season" aria-label="Season">
    <p>{line}</p>
    for side in Side.all {
      <div class="gauge">
        <span>{label_of(side)}</span>
        <b>{pastures.stock(side).with_commas()}</b>
        <meter aria-label={label_of(side)} max={fullest} value={pastures.stock(side)}></meter>
      </div>
    }
  </section>
}
