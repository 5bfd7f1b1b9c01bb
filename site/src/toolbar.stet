// The controls along the bottom of the window.
import icons { Icon }
import ./hand { Tool }

pub var tool = Tool.mountain

pub view Toolbar() {
  <footer>
    <p class="hint" role="status">{@tool.hint}</p>
    <div class="toolbar">
      <div class="tools" role="group" aria-label="Tools">
        for choice in Tool.all {
          <ToolButton choice={choice}/>
        }
      </div>
    </div>
  </footer>
}

view ToolButton(choice: Tool) {
  <button class="ghost" aria-pressed={@tool == choice} on.click={@tool = choice}>
    match choice {
      :mountain => <Icon name={icons.mountain}/>
      :damp => <Icon name={icons.droplets}/>
      :dry => <Icon name={icons.droplet_off}/>
      :smoke => <Icon name={icons.wind}/>
    }
    {choice.label}
  </button>
}
