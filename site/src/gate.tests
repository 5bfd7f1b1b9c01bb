fn on_phone(x: F64, y: F64) -> Point { Point { x, y, width: 390, height: 800 } }

test "while the mouse is down the keys are ignored, and the other way around" {
  (first, second) = each((Source.pointer(1), Source.keyboard), (Source.keyboard, Source.pointer(1)))
  (here, there) = (on_phone(100, 400), on_phone(300, 300))
  var gate = Gate()
  expect gate.press(first, here) == Touch.press(here.spot())
  expect gate.press(second, there) is none and gate.move(second, there) is none
  expect gate.lift(second) is none and gate.leave(second) is none
  expect gate.move(first, there) == Touch.move(there.spot()) and gate.lift(first) == Touch.lift
  expect gate.press(second, there) == Touch.press(there.spot())
}
