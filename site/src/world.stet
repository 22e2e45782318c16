// Everything that moves. It knows nothing of the page or the GPU, so it outlasts a lost GPU and
// runs in ordinary tests.
import shading { vec2 }
import ./river/river { River }

pub const step_seconds: F32 = 1.0 / 60.0

// The water changes slowly, so it only moves on every few steps.
const steps_per_flow = 4

pub type World { pub readonly river: River, steps: Int = 0 }

pub fn World.new(seed: Int) -> World {
  var river = River(seed)

  // When the viewer arrives, the seam is already swirling, and one sandbar shows what they do.
  _ = river.raise_sandbar(vec2(104, 46))
  for _ in 0..150 { river.step(0.2) }
  World { river }
}

pub fn World.time(self) -> F32 { F32(@steps) * step_seconds }

pub fn World.step(edit self) {
  @steps += 1
  if @steps % steps_per_flow == 0 { @river.step(step_seconds * steps_per_flow) }
}
