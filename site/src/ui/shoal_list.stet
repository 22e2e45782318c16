// The list of shoals, which folds away.
import icons { Icon }
import extra/data_table
import ./stage

// The same as the style sheet's small windows.
var is_open = not Window.matches_media("(max-width: 700px), (max-height: 480px)")

pub view ShoalList() {
  // The rows aren't sorted, so that none moves from under the pointer.
  live columns = [
    data_table.column("species", "Shoal", sortable: false),
    data_table.column("river", "River", sortable: false),
    data_table.column("hungry", "Hungry", sortable: false, numeric: true),
  ]
  live table = data_table.table(stage.shoal_rows, row => row.species.name, @columns)

  <section class="glass shoals">
    <button class="ghost small" aria-expanded={@is_open} on.click={@is_open = not @is_open}>
      "Shoals"<Icon name={if @is_open { icons.chevron_up } else { icons.chevron_down }}/>
    </button>
    if @is_open {
      <data_table.Table
        table={@table}
        label="The shoals. Press one to follow its hungriest fish."
        cards={false}
      >
        view cell(row, field) {
          match field {
            "species" => <button
              class="plain row-link"
              on.click={stage.follow_hungriest(row.species)}
            >
              {row.species.title}
            </button>
            "river" => "{row.river.name}"
            else => <span class.warning={row.hungry > 0}>"{row.hungry} hungry"</span>
          }
        }
      </data_table.Table>
    }
  </section>
}
