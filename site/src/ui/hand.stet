// The tool that the viewer holds, and the drags that are scattering fruit.
import shading { Vec2 }
import ./tools { Tool }

// Dragging drops another handful of fruit each time that the pointer has gone this far.
const scatter_spacing: F32 = 9

// A mouse, a pen and each finger that's down have their own.
pub type PointerId = Int

// `last_drops` has where fruit last fell in each drag that's under way.
pub type Hand { pub readonly tool: Tool = :fruit, last_drops: Map<PointerId, Vec2> = Map() }
  claim @tool == :fruit or @last_drops.is_empty()

pub fn Hand.new() -> Hand { Hand {} }

pub fn Hand.choose(edit self, tool: Tool) {
  @tool = tool
  if tool != :fruit { @last_drops.clear() }
}

pub fn Hand.press(edit self, pointer: PointerId, at: Vec2) {
  if @tool == :fruit { @last_drops[pointer] = at }
}

// Returns whether another handful should fall here.
pub fn Hand.drag(edit self, pointer: PointerId, at: Vec2) -> Bool {
  claim if result { @tool == :fruit }

  last = @last_drops.get(pointer) else return false
  if (at - last).length() <= scatter_spacing { return false }
  @last_drops[pointer] = at
  true
}

pub fn Hand.release(edit self, pointer: PointerId) { _ = @last_drops.swap_remove(pointer) }
