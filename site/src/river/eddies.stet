// Eddies are patches of turning water. They drift with the river, and swell and fade as they go.
import shading { Vec2, smoothstep }
import ./field { Field }

// `spin` is the speed of its quickest water, and is negative if it turns clockwise.
pub data Eddy { at: Vec2, full_radius: F32, spin: F32, lifespan: F32, age: F32 = 0 }

fn Eddy.radius(self) -> F32 {
  @full_radius * (0.5 + 0.5 * smoothstep(0, @lifespan * 0.4, @age))
}

pub fn Eddy.is_spent(self) -> Bool { @age >= @lifespan }

// An eddy is a round hill in the stream function, whose steepest slope is its spin.
pub fn Eddy.add_to(self, edit stream: Field) {
  (center, radius) = (@at, @radius())
  vigor = smoothstep(0, 1.2, @age) * smoothstep(@lifespan, @lifespan * 0.3, @age)
  height = @spin * vigor * radius / 1.72
  stream.change_around(center, radius, (at, level) => {
    nearness = max(1 - (at - center).length_squared() / (radius * radius), 0)
    level + height * nearness * nearness * nearness
  })
}
