// The buttons along the bottom of the window, and the keys for those and for the card's Feed.
import icons { Icon }
import widgets/shortcuts { Command }
import ./stage
import ./tools { Tool }

pub type Order = choose(Tool) | pause | hurry | feed

pub live commands = Tool.all.map(tool => Command {
  id: Order.choose(tool),
  label: tool.label,
  keys: tool.key,
})
  + [
    Command { id: Order.pause, label: "Pause", keys: "p" },
    Command { id: Order.hurry, label: "Hurry", keys: "h" },
    Command { id: Order.feed, label: "Feed", keys: "f" },
  ]

pub fn obey(order: Order) {
  match order {
    :choose(tool) => stage.choose(tool)
    :pause => stage.toggle_pause()
    :hurry => stage.toggle_hurry()
    :feed => stage.feed_followed()
  }
}

fn icon_of(tool: Tool) -> icons.Drawing {
  match tool {
    :fruit => icons.cherry
    :sandbar => icons.tree_palm
    :follow => icons.fish
  }
}

pub view Toolbar() {
  <footer>
    <div class="hints">
      for tool in Tool.all {
        <p class="glass hint" class.current={stage.tool == tool}>{tool.hint}</p>
      }
    </div>
    <div class="glass row" role="toolbar" aria-label="Tools">
      for tool in Tool.all {
        <button
          class="ghost"
          aria-pressed={stage.tool == tool}
          data-tip={tool.label}
          data-tip-keys={tool.key}
          on.click={stage.choose(tool)}
        >
          <Icon name={icon_of(tool)}/>{tool.label}
        </button>
      }
      <button
        class="ghost icon"
        aria-label="Pause"
        aria-pressed={stage.is_paused}
        data-tip="Pause"
        data-tip-keys="P"
        on.click={stage.toggle_pause()}
      >
        <Icon name={icons.pause}/>
      </button>
      <button
        class="ghost icon"
        aria-label="Hurry"
        aria-pressed={stage.is_hurried}
        data-tip="Three times as fast"
        data-tip-keys="H"
        on.click={stage.toggle_hurry()}
      >
        <Icon name={icons.fast_forward}/>
      </button>
    </div>
  </footer>
}
