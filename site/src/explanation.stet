// The answer to the hill walker's question.
import widgets/dialog { Dialog }
import ./surface

pub view Explanation(on.close) {
  task cover_picture { await surface.stay_covered() }

  <Dialog aria-label="Why does the cloud stay?" class="explanation" on.close={on.close()}>
    // Or else the button gets the focus, and a small window opens at the end.
    <h2 tabindex="-1" autofocus>"Why does the cloud stay?"</h2>
    <p>
      "The cloud is a place that the air goes through. A mountain lifts the wind, rising air cools, "
      "and cold air can hold less vapor. So droplets appear at the same spot on the way up, and "
      "evaporate at the same spot on the way down. Each one is gone in moments, but the shape stays."
    </p>
    <h3>"The freezing level and the snow"</h3>
    <p>
      "Air cools by 6.5 degrees for each kilometer that it rises. The faint line is the freezing "
      "level, where it reaches 0 °C, and a colder day brings it lower. What lands above it lies as "
      "snow, and the ground beneath neither greens nor browns. When warmer air blows in, the snow "
      "melts, and waters the place where it lay."
    </p>
    <h3>"Things to try"</h3>
    <ul>
      <li>
        "Pick Look, and pin each end of a lens to read what the air is doing there. Click, tap or "
        "press Space to set the pin, and drag to move it. It stays until you pick another tool."
      </li>
      <li>"Ease the wind. The air bobs behind the summit, and its lenses draw closer together."</li>
      <li>"Raise a second peak under one of those lenses, and then between two of them."</li>
      <li>"Raise a high ridge upwind of the forest, and watch it take the forest's rain."</li>
      <li>"Turn the temperature down until the forest is white, and then bring on a thaw."</li>
    </ul>
    <button class="primary" on.click={on.close()}>"Back to the hill"</button>
  </Dialog>
}
