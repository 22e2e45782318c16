// The page's state: the world, and what the viewer is doing to it.
import shading { Vec2 }
import widgets/toasts
import ../paint/marks { Mark }
import ../river/channel
import ../rules/ledger { FishId }
import ../world { World }
import ./portrait
import ./tools { Tool }

// Dragging drops another handful of fruit each time that the pointer has gone this far.
const scatter_spacing: F32 = 9

pub var world = World(Random.below(1_000_000))
pub var tool = Tool.fruit
pub var is_paused = false
pub var is_hurried = false

var followed: FishId? = none

pub live followed_portrait = @followed.map(id => portrait.of(id, @world))
pub live tolerances = @world.ledger.bodies.map(body => body.tolerance)

// Where the pointer or the arrow keys have left the viewer's hand.
var aim: Vec2? = none

// Where fruit last fell in the drag that's under way.
var last_drop: Vec2? = none

pub fn choose(tool: Tool) { @tool = tool }

pub fn stop_following() { @followed = none }

pub fn toggle_pause() { @is_paused = not @is_paused }

pub fn toggle_hurry() { @is_hurried = not @is_hurried }

// Runs the steps that are due at the usual pace, and returns how many it really took.
pub fn advance(due: Int) -> Int {
  steps = if @is_paused { 0 } else if @is_hurried { due * 3 } else { due }
  homes = @world.shoals.map(shoal => shoal.home)
  for _ in 0..steps { @world.step() }
  for k, shoal in @world.shoals {
    if shoal.home == homes[k] { continue }
    toasts.show("The {shoal.species.title} have crossed to the {shoal.home.title} river.")
  }

  steps
}

pub fn press(at: Vec2) {
  @aim = at
  use_tool()
  if @tool == :fruit { @last_drop = at }
}

pub fn move(at: Vec2) {
  @aim = at
  if @last_drop is some(last) and (at - last).length() > scatter_spacing {
    _ = @world.drop_fruit(at)
    @last_drop = at
  }
}

pub fn release() { @last_drop = none }

pub fn withdraw() { (@aim, @last_drop) = (none, none) }

pub fn nudge(by: Vec2) {
  @aim = ((@aim else channel.size / 2) + by).max(Vec2.zero()).min(channel.size)
}

pub fn use_tool() {
  at = @aim else channel.size / 2
  match @tool {
    :fruit => if not @world.drop_fruit(at) {
      toasts.show(
        if @world.river.is_water(at) {
          "The river is full of fruit."
        } else {
          "Fruit has to fall on the water."
        },
        duration: 2s,
      )
    }
    :follow => @followed = @world.nearest_fish(at)
    :sandbar => if not @world.toggle_sandbar(at) {
      toasts.show("A sandbar needs open water all around it.", duration: 2s)
    }
  }
}

// The rings to draw over the world, which show what a press would do and which fish is followed.
pub fn marks() -> List<Mark> {
  var rings = List<Mark>()
  if @aim is some(at) { rings.push(tools.mark_for(@tool, at, @world)) }
  if @followed is some(id) { rings.push(Mark { at: @world.fish(id).at, radius: 2.6 }) }
  rings
}
