// The controls along the bottom of the window.
import icons { Icon }
import widgets/menus { Menu, MenuItem }
import widgets/tooltips { Tooltips }
import ./explanation { Explanation }
import ./hand { Tool }
import ./scenes { Scene }
import ./surface
import ./weather { WindSpeed }

pub var tool = Tool.mountain
pub var wind: WindSpeed = Scene.summit.wind
pub var is_paused = false

// This waits for the next frame.
var chosen_scene: Scene? = none

pub fn take_chosen_scene() -> Scene? { @chosen_scene.take() }

pub view Toolbar() {
  var is_explaining = false

  <footer>
    <p class="hint" role="status">
      {@tool.hint}
      if surface.is_using_keys {
        <span class="keys">
          "The arrow keys move the ring. Press Space to tap, or hold it to drag."
        </span>
      }
    </p>
    <div class="toolbar">
      <div class="tools" role="group" aria-label="Tools">
        for choice in Tool.all {
          <ToolButton choice={choice}/>
        }
      </div>
      <label class="wind">
        "Wind"
        <input type="range" aria-label="Wind" min="50" max="120" step="5" value={edit @wind}/>
        <span>"{@wind} km/h"</span>
      </label>
      <div class="tools">
        <SceneMenu/>
        <PauseButton/>
        <button class="ghost" on.click={@is_explaining = true}>"Why?"</button>
      </div>
    </div>
  </footer>
  if @is_explaining { <Explanation on.close={@is_explaining = false}/> }
  <Tooltips/>
}

view ToolButton(choice: Tool) {
  <button class="ghost" aria-pressed={@tool == choice} on.click={@tool = choice}>
    match choice {
      :mountain => <Icon name={icons.mountain}/>
      :damp => <Icon name={icons.droplets}/>
      :dry => <Icon name={icons.droplet_off}/>
      :smoke => <Icon name={icons.wind}/>
    }
    {choice.label}
  </button>
}

view SceneMenu() {
  <Menu class="ghost">
    view label() { <Icon name={icons.map}/> "Scenes" }
    for scene in Scene.all {
      <MenuItem on.click={(@chosen_scene, @wind) = (scene, scene.wind)}>{scene.title}</MenuItem>
    }
  </Menu>
}

view PauseButton() {
  live label = if @is_paused { "Play" } else { "Pause" }

  <button
    class="ghost icon"
    aria-label={@label}
    data-tip={@label}
    on.click={@is_paused = not @is_paused}
  >
    <Icon name={if @is_paused { icons.play } else { icons.pause }}/>
  </button>
}
