// A sandbar parts the current. Behind it is a long lee, where the water slows, eddies and mixes.
import shading { Vec2, exp, mix, smoothstep, vec2 }
import ./channel
import ./eddies { Eddy }
import ./field { Field }

pub const full_radius: F32 = 3.6
const lee_length: F32 = 52

// A sandbar only gives a way across if its lee takes in both rivers, and has room before their end.
const farthest_from_seam: F32 = 10
const farthest_downstream: F32 = 130

const rising_seconds: F32 = 1.5
const seconds_between_eddies: F32 = 2.3

// `height` runs from 0 to 1 as it rises, and back once it's sinking. `side` is 1 or -1, and says
// which side sheds the next eddy.
pub data Sandbar {
  at: Vec2,
  height: F32 = 0,
  age: F32 = 0,
  is_sinking: Bool = false,
  next_eddy_in: F32 = 0.4,
  side: F32 = 1,
}

// There has to be room for the water, and the fish, to pass on both sides.
pub fn has_room(at: Vec2, others: [Sandbar]) -> Bool {
  is_crowded =
    others.any(other => not other.is_sinking and ((other.at - at) * vec2(0.6, 1)).length() < 11)
  not is_crowded and channel.offshore(at) > full_radius + 3 and 6 < at.x < channel.length - 6
}

pub fn is_far_from_seam(at: Vec2) -> Bool {
  (at.y - channel.midline(at.x)).abs() > farthest_from_seam
}

pub fn is_near_the_end(at: Vec2) -> Bool { at.x > farthest_downstream }

pub fn Sandbar.is_well_placed(self) -> Bool {
  not is_far_from_seam(@at) and not is_near_the_end(@at)
}

pub fn Sandbar.radius(self) -> F32 { full_radius * smoothstep(-0.2, 1, @height) }

pub fn Sandbar.is_gone(self) -> Bool { @is_sinking and @height <= 0 }

// Roughly how far a place is outside it. It has a blunt head, and a tail that the current draws
// out.
pub fn Sandbar.distance_to(self, place: Vec2) -> F32 {
  offset = place - @at
  along = offset.x * (if offset.x > 0 { 0.42 } else { 0.85 })
  vec2(along, offset.y * (1 + max(offset.x, 0) * 0.05)).length() - @radius()
}

// How far into its lee a place is, from 0 to 1.
pub fn Sandbar.shelter_at(self, place: Vec2) -> F32 {
  offset = place - @at
  if not (0 < offset.x < lee_length) { return 0 }
  aside = offset.y / (7 + offset.x * 0.16)
  @height * smoothstep(0, 8, offset.x) * smoothstep(lee_length, 22, offset.x) * exp(-aside * aside)
}

// Returns the eddy that it sheds, if one is due. They come from each side in turn.
pub fn Sandbar.step(edit self, seconds: F32) -> Eddy? {
  @age += seconds
  @height = (@height + (if @is_sinking { -seconds } else { seconds }) / rising_seconds).clamp(0, 1)
  @next_eddy_in -= seconds
  if @next_eddy_in > 0 or @is_sinking { return none }
  @next_eddy_in = seconds_between_eddies
  @side = -@side
  Eddy { at: @at + vec2(8, @side * 4), full_radius: 13, spin: @side * 3.6, lifespan: 20 }
}

// Water doesn't cross a contour of the stream function, so flattening it here sends the current
// around.
pub fn Sandbar.part(self, edit stream: Field) {
  level = stream.at(@at)
  stream.change_around(@at + vec2(8, 0), 22, (place, open_level) => {
    stillness = smoothstep(5.5, -0.5, @distance_to(place)) * @height
    mix(open_level, level, stillness)
  })
}
