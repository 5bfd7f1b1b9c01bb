// The page: it passes touches to the world, moves it on, and draws it on each frame.
import browser
import graphics
import storage
import ./altitudes { Altitudes }
import ./hand { Hand }
import ./inbox
import ./landscape { Landscape }
import ./picture/picture
import ./probe { Reading, reading_at }
import ./readouts { Readouts }
import ./sky { Ledger }
import ./surface { Surface }
import ./toolbar { Controls, Toolbar }
import ./visit { Visit }
import ./world { World }

// Numbers that changed on every frame would be a blur.
const milliseconds_between_readouts = 200.0

// If the browser won't save it, the visit still has it, and a notice at each stroke would only nag.
live saved_range = storage.slot<Landscape?>(
  "my-range",
  none,
  shows_notice: false,
  on.outside_change: hear_other_tab(),
)

var controls = Controls {}
var reading: Reading? = none
var ledger: Ledger? = none
var next_readout = 0.0

task play {
  var visit = Visit(@saved_range.value)
  @controls = Controls(visit)
  var last_frame = await obey_until_frame(edit visit)
  loop {
    now = await obey_until_frame(edit visit)

    // A hidden tab gets no frames, so the gap is limited.
    seconds = min(now - last_frame, 100.0) / 1000.0
    last_frame = now
    canvas = surface.begin_frame(now) else continue
    if not toolbar.is_paused { visit.advance(seconds) }

    if now >= @next_readout {
      update_readouts(visit.world, visit.hand)
      @next_readout = now + milliseconds_between_readouts
    }

    graphics.resize_to_display(canvas, most_pixels: 2_500_000)
    picture.draw(visit.world, visit.hand, canvas)
  }
}

// Touches and choices don't wait for the frame, since a page that's hidden or closing gets no more,
// and a stroke would go unsaved. Returns the frame's time.
fn obey_until_frame(edit visit: Visit) -> F64 {
  loop {
    frame = await race(
      () => some(await Window.next_frame()),
      () => {
        await inbox.wait_for_any()
        none
      },
    )

    inputs = inbox.take_all()
    visit.obey_all(inputs)

    // A scene's first picture comes with its own figures.
    if inputs.any(input => input is :pick_scene(_) | :pick_my_range) { @next_readout = 0.0 }
    if visit.take_unsaved() is some(range) { @saved_range.set(range) }
    @controls = Controls(visit)
    if frame is some(now) { return now }
  }
}

fn hear_other_tab() {
  if @saved_range.value is some(range) { inbox.send(:kept_elsewhere(range)) }
}

fn update_readouts(world: World, hand: Hand) {
  @ledger = world.weather.sky.ledger()
  @reading = if hand.watched() is some(spot) { reading_at(spot, world.weather) } else { none }
}

view Page() {
  <main class="dark" on.pointerup={surface.hear_click(event.time_stamp)}>
    <Surface tool={@controls.tool}/>
    <Altitudes warmth={@controls.warmth}/>
    <Readouts reading={@reading} ledger={@ledger}/>
    <Toolbar controls={@controls}/>
    if surface.lacks_gpu { <p class="needs-gpu">"This page needs WebGPU."</p> }
  </main>
}
