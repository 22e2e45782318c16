// The card that shows the followed fish's history, and what it's weighing up.
import icons { Icon }
import ../paint/fishes
import ../rules/body { capacity }
import ./census_chart { Swatch }
import ./portrait { Portrait }

const water_colors: [u32; 9] = [
  0x0b151e, 0x281e1b, 0x432616, 0x603818, 0x7d4a20, 0x99622c, 0xb17e45, 0xc69a60, 0xd8b07a,
]

// `children` is the close-up of the fish.
pub view FishCard(portrait: Portrait, children: view(), on.feed, on.close) {
  <aside class="glass fish-card" aria-label="The fish that you're following">
    <h2>{portrait.title}</h2>
    <button class="ghost icon small" aria-label="Stop following" on.click={on.close()}>
      <Icon name={icons.x}/>
    </button>
    <dl>
      <dt>"Water"</dt>
      <dd class="strip">
        for k, entry in portrait.history key k { <Swatch color={water_colors[entry.water]}/> }
      </dd>
      <dt>"Tolerance"</dt>
      <dd class="strip">
        for k, entry in portrait.history key k { <Swatch color={fishes.coat(entry.tolerance)}/> }
      </dd>
      <dd class="time-axis muted"><span>"2 minutes ago"</span><span>"now"</span></dd>
      <dt>"Energy"</dt>
      <dd class="energy">
        <meter aria-label="Energy" max={capacity} value={portrait.energy}></meter>
        <span>"{portrait.energy}"</span>
      </dd>
    </dl>
    <div class="feeding">
      children()
      // Enter repeats while it's held down, and would press this again each time.
      <button
        class="primary small"
        data-tip="Toss it a berry"
        data-tip-keys="F"
        data-tip-side="right"
        on.click={on.feed()}
        on.keydown={if event.key == "Enter" and event.repeat { event.prevent_default() }}
      >
        "Feed"
      </button>
    </div>
    <div class="sums">
      <p>{portrait.choice}</p>
      <p class="muted">{portrait.refusal}</p>
    </div>
  </aside>
}
