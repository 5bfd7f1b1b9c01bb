// The controls along the bottom of the window.
import icons { Icon }
import widgets/menus { Menu, MenuItem }
import widgets/tooltips { Tooltips }
import ./air { Warmth }
import ./explanation { Explanation }
import ./hand { Tool }
import ./inbox
import ./scenes { Scene }
import ./surface
import ./visit { Visit }
import ./weather { WindSpeed }

// What the controls show of the visit. They only send it inputs, and never change this themselves.
pub data Controls {
  tool: Tool = :mountain,
  wind: WindSpeed = Scene.summit.wind,
  warmth: Warmth = Scene.summit.warmth,
  has_my_range: Bool = false,
}

pub fn Controls.new(visit: Visit) -> Controls {
  Controls {
    tool: visit.hand.tool,
    wind: visit.world.weather.wind,
    warmth: visit.world.weather.warmth,
    has_my_range: visit.kept.range is not none,
  }
}

pub var is_paused = false

pub view Toolbar(controls: Controls) {
  var is_explaining = false

  <footer>
    <p class="hint" role="status">
      {controls.tool.hint}
      if surface.is_using_keys {
        <span class="keys">
          "The arrow keys move the white ring. Press Space to tap, or hold it to drag."
        </span>
      }
    </p>
    <div class="toolbar">
      <div class="tools" role="group" aria-label="Tools">
        for choice in Tool.all {
          <ToolButton choice={choice} is_chosen={choice == controls.tool}/>
        }
      </div>
      <Sliders wind={controls.wind} warmth={controls.warmth}/>
      <div class="tools">
        <SceneMenu has_my_range={controls.has_my_range}/>
        <PauseButton/>
        <button class="ghost" on.click={@is_explaining = true}>"Why?"</button>
      </div>
    </div>
  </footer>
  if @is_explaining { <Explanation on.close={@is_explaining = false}/> }
  <Tooltips/>
}

view ToolButton(choice: Tool, is_chosen: Bool) {
  <button class="ghost" aria-pressed={is_chosen} on.click={inbox.send(:choose_tool(choice))}>
    match choice {
      :mountain => <Icon name={icons.mountain}/>
      :damp => <Icon name={icons.droplets}/>
      :dry => <Icon name={icons.droplet_off}/>
      :puffs => <Icon name={icons.wind}/>
      :look => <Icon name={icons.eye}/>
    }
    {choice.label}
  </button>
}

view Sliders(wind: WindSpeed, warmth: Warmth) {
  <div class="sliders">
    <label class="wind">
      "Wind"
      <input
        type="range"
        aria-label="Wind"
        min="50"
        max="120"
        step="5"
        value={wind}
        on.input={inbox.send(:set_wind(value))}
      />
      <span>"{wind} km/h"</span>
    </label>
    <label class="temperature">
      "Temperature"
      <input
        type="range"
        aria-label="Temperature"
        min="0"
        max="30"
        value={warmth}
        on.input={inbox.send(:set_warmth(value))}
      />
      <span>"{warmth} °C"</span>
    </label>
  </div>
}

view SceneMenu(has_my_range: Bool) {
  <Menu class="ghost">
    view label() { <Icon name={icons.map}/> "Scenes" }
    <SceneItems has_my_range={has_my_range}/>
  </Menu>
}

// These are only drawn while the menu is open.
view SceneItems(has_my_range: Bool) {
  task cover_picture { await surface.stay_covered() }

  for scene in Scene.all {
    <MenuItem on.click={inbox.send(:pick_scene(scene))}>{scene.title}</MenuItem>
  }
  if has_my_range {
    <MenuItem on.click={inbox.send(:pick_my_range)}>"My range"</MenuItem>
  }
}

view PauseButton() {
  live label = if @is_paused { "Play" } else { "Pause" }

  <button
    class="ghost icon"
    aria-label={@label}
    data-tip={@label}
    on.click={@is_paused = not @is_paused}
  >
    <Icon name={if @is_paused { icons.play } else { icons.pause }}/>
  </button>
}
