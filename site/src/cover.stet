// Scenes and "Why?" cover the picture. Their widgets don't say when or by what they were closed, so
// this listens for that.
import browser
import ./surface

// When the latest click or tap ended, unless a key has been pressed since. It's the event's own
// time, since a pick can keep the page busy for longer than a double click takes.
var clicked_at: F64? = none

pub fn hear_lift(time: F64) { @clicked_at = time }

// It's drawn inside a menu or a dialog, and so goes when that does.
pub view Cover() {
  task report_closing {
    document.on_keydown(_ => @clicked_at = none, capture: true)
    on_exit(() => if @clicked_at is some(time) { surface.hear_uncovering_click(time) })
    await until false
  }
}
