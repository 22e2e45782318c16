// Everything that moves. It knows nothing of the page or the GPU, so it outlasts a lost GPU and
// runs in ordinary tests.
import shading { vec2 }
import ./life/shoal { Shoal, shoal_size }
import ./life/species { Species }
import ./river/river { River }
import ./rules/grades { Grade }
import ./rules/ledger { Ledger }

pub const step_seconds: F32 = 1.0 / 60.0

// The water changes slowly, so it only moves on every few steps.
const steps_per_flow = 4

pub type World {
  pub readonly river: River,
  pub readonly ledger: Ledger,
  pub readonly shoals: List<Shoal>,
  steps: Int = 0,
}

pub fn World.new(seed: Int) -> World {
  var river = River(seed)

  // When the viewer arrives, the seam is already swirling, and one sandbar shows what they do.
  _ = river.raise_sandbar(vec2(104, 46))
  for _ in 0..150 { river.step(0.2) }

  ledger = Ledger(Species.all.flat_map(species => List.filled(shoal_size, birthplace(species))))
  shoals = Species.all.map(species => {
    y: F32 = if birthplace(species) == grades.black { 26 } else { 64 }
    Shoal(species, vec2(24 + F32(Int(species)) * 16, y), ledger, seed)
  })

  World { river, ledger, shoals }
}

// Half of the shoals begin in each river.
fn birthplace(species: Species) -> Grade {
  if Int(species) % 2 == 0 { grades.black } else { grades.brown }
}

pub fn World.time(self) -> F32 { F32(@steps) * step_seconds }

pub fn World.step(edit self) {
  @steps += 1
  if @steps % steps_per_flow == 0 { @river.step(step_seconds * steps_per_flow) }
  crowd = @shoals.flat_map(shoal => shoal.fish.map(fish => fish.at))
  for edit shoal in @shoals {
    shoal.live(edit @ledger, @river, @steps)
    shoal.swim(@ledger, crowd, @river, step_seconds)
  }
}
