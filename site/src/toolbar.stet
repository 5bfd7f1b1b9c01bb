// The controls along the bottom of the window.
import icons { Icon }
import widgets/menus { Menu, MenuItem }
import widgets/tooltips { Tooltips }
import ./air { Warmth }
import ./cover { Cover }
import ./explanation { Explanation }
import ./hand { Tool }
import ./inbox
import ./scenes { Scene }
import ./surface
import ./visit { Visit }
import ./weather { WindSpeed }

pub var tool = Tool.mountain
var wind: WindSpeed = Scene.summit.wind
pub var warmth: Warmth = Scene.summit.warmth
var has_my_range = false
pub var is_paused = false

fn choose_tool(tool: Tool) {
  @tool = tool
  inbox.send(:choose_tool(tool))
}

fn set_wind(wind: WindSpeed) {
  @wind = wind
  inbox.send(:set_wind(wind))
}

fn set_warmth(warmth: Warmth) {
  @warmth = warmth
  inbox.send(:set_warmth(warmth))
}

// A scene brings its own wind and temperature, and a stroke adds one to the menu.
pub fn keep_up_with(visit: Visit) {
  (@wind, @warmth) = (visit.world.weather.wind, visit.world.weather.warmth)
  @has_my_range = visit.kept.range is not none
}

pub view Toolbar() {
  var is_explaining = false

  <footer>
    <p class="hint" role="status">
      {@tool.hint}
      if surface.is_using_keys {
        <span class="keys">
          "The arrow keys move the white ring. Press Space to tap, or hold it to drag."
        </span>
      }
    </p>
    <div class="toolbar">
      <div class="tools" role="group" aria-label="Tools">
        for choice in Tool.all {
          <ToolButton choice={choice}/>
        }
      </div>
      <Sliders/>
      <div class="tools">
        <SceneMenu/>
        <PauseButton/>
        <button class="ghost" on.click={@is_explaining = true}>"Why?"</button>
      </div>
    </div>
  </footer>
  if @is_explaining { <Explanation on.close={@is_explaining = false}/> }
  <Tooltips/>
}

view ToolButton(choice: Tool) {
  <button class="ghost" aria-pressed={@tool == choice} on.click={choose_tool(choice)}>
    match choice {
      :mountain => <Icon name={icons.mountain}/>
      :damp => <Icon name={icons.droplets}/>
      :dry => <Icon name={icons.droplet_off}/>
      :puffs => <Icon name={icons.wind}/>
      :look => <Icon name={icons.eye}/>
    }
    {choice.label}
  </button>
}

view Sliders() {
  <div class="sliders">
    <label class="wind">
      "Wind"
      <input
        type="range"
        aria-label="Wind"
        min="50"
        max="120"
        step="5"
        value={@wind}
        on.input={set_wind(value)}
      />
      <span>"{@wind} km/h"</span>
    </label>
    <label class="temperature">
      "Temperature"
      <input
        type="range"
        aria-label="Temperature"
        min="0"
        max="30"
        value={@warmth}
        on.input={set_warmth(value)}
      />
      <span>"{@warmth} °C"</span>
    </label>
  </div>
}

view SceneMenu() {
  <Menu class="ghost">
    view label() { <Icon name={icons.map}/> "Scenes" }
    <Cover/>
    for scene in Scene.all {
      <MenuItem on.click={inbox.send(:pick_scene(scene))}>{scene.title}</MenuItem>
    }
    if @has_my_range {
      <MenuItem on.click={inbox.send(:pick_my_range)}>"My range"</MenuItem>
    }
  </Menu>
}

view PauseButton() {
  live label = if @is_paused { "Play" } else { "Pause" }

  <button
    class="ghost icon"
    aria-label={@label}
    data-tip={@label}
    on.click={@is_paused = not @is_paused}
  >
    <Icon name={if @is_paused { icons.play } else { icons.pause }}/>
  </button>
}
