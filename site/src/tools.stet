// What the viewer can paint on the plain.
import icons { Icon }
import widgets/toasts
import ./editing
import ./rules/grid { Cell }
import ./rules/land { Ground }
import ./rules/landscapes { Landscape }
import ./session

pub table Tool | title: Str | hint: Str {
  look         | "Look"     | "Click a market, a village or someone. Drag to move, and scroll or pinch to zoom."
  village      | "Village"  | "Click or drag to settle farmers, who know of no markets yet."
  peddler      | "Peddler"  | "Click to set down a stranger with a pack of cloth."
  river        | "River"    | "Drag to dig a river. Try cutting a town off from its villages."
  ford         | "Ford"     | "Click on a river to make a crossing. A busy one gets a bridge."
  woods        | "Woods"    | "Drag to plant trees, which are slow to walk through."
  clear        | "Clear"    | "Drag to turn water, woods or a village back into grass."
}

pub var tool = Tool.look

// Uses the tool where a stroke begins.
pub fn dab(place: Cell) {
  ground = session.plain.land.ground[place]
  match @tool {
    :village => if not editing.found_village(place) {
      toasts.show("A village needs dry land, away from other villages.")
    }
    :peddler => if not editing.add_peddler(place) { toasts.show("A peddler needs dry land.") }
    :ford => if not ground.is_wet {
      toasts.show("A ford needs a river.")
    } else if ground == :river and not editing.lay_crossing(place) {
      toasts.show("There's no short crossing here. Drag to lay a longer ford.")
    }
    :woods => if not spread(place, :woods) and ground != :woods { toasts.show("Woods need grass.") }
    else => drag([place])
  }
}

// Uses it on the cells that a stroke has crossed.
pub fn drag(cells: [Cell]) {
  for place in cells {
    match @tool {
      :look | :peddler => {}
      :village => _ = editing.found_village(place)
      :river => editing.paint(place, :river)
      :ford => editing.paint(place, :ford)
      :woods => _ = spread(place, :woods)
      :clear => _ = spread(place, :grass)
    }
  }
}

// Paints a cell and its neighbors, and returns whether any of them changed.
fn spread(place: Cell, ground: Ground) -> Bool {
  var has_changed = false
  for cell in grid.within(place, 1) {
    if editing.paint(cell, ground) { has_changed = true }
  }

  has_changed
}

pub view Toolbar() {
  var landscape = Landscape.valley

  <footer class="tools">
    <div class="segmented" role="group" aria-label="Tool">
      for choice in Tool.all {
        <button aria-pressed={@tool == choice} on.click={@tool = choice}>
          <ToolIcon kind={choice}/>{choice.title}
        </button>
      }
    </div>
    <div class="restart">
      <button disabled={not editing.can_undo} on.click={editing.undo()}>
        <Icon name={icons.undo_2}/>"Undo"
      </button>
      <select aria-label="Landscape" value={edit @landscape}>
        for choice in Landscape.all { <option value={choice.name}>{choice.title}</option> }
      </select>
      <button on.click={editing.start_new_plain(@landscape)}>"New plain"</button>
    </div>
    <p>{@tool.hint}</p>
  </footer>
}

view ToolIcon(kind: Tool) {
  match kind {
    :look => <Icon name={icons.eye}/>
    :village => <Icon name={icons.house}/>
    :peddler => <Icon name={icons.backpack}/>
    :river => <Icon name={icons.droplets}/>
    :ford => <Icon name={icons.footprints}/>
    :woods => <Icon name={icons.trees}/>
    :clear => <Icon name={icons.eraser}/>
  }
}
