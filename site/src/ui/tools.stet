// What a press on the river can do.
import shading { Vec2, vec2 }
import ../paint/marks { Mark }
import ../river/sandbars
import ../world { World }

pub table Tool | label: Str | key: Str | hint: Str {
  fruit        | "Fruit"    | "1"      | "Drop fruit across the seam from a shoal. A big enough heap is worth the leap."
  sandbar      | "Sandbar"  | "2"      | "Raise a sandbar on the seam, and shoals can cross gently behind it. Press one to sink it."
  follow       | "Follow"   | "3"      | "Pick a fish, to see its last two minutes and what it's weighing up."
}

pub fn mark_for(tool: Tool, at: Vec2, world: World) -> Mark {
  match tool {
    :fruit => Mark { at, radius: 3, is_warning: not world.river.is_water(at) }
    :follow => Mark { at, radius: 0.8 }
    :sandbar => if world.river.sandbar_at(at) is some(found) {
      Mark { at: world.river.sandbars[found].at + vec2(1.8, 0), radius: 7.5, is_warning: true }
    } else {
      Mark {
        at,
        radius: sandbars.full_radius,
        is_warning: not sandbars.has_room(at, world.river.sandbars),
      }
    }
  }
}
