import random
import ./hand { Hand, Tool }
import ./scenes { Scene }
import ./visit { Visit }
import ./world { World }

fn open_gate() -> Gate { Gate { display: :showing(0) } }

fn on_phone(x: F64, y: F64) -> Point { Point { x, y, width: 390, height: 800 } }

test "while the mouse is down the keys are ignored, and the other way around" {
  (first, second) = each((Source.mouse(1), Source.keyboard), (Source.keyboard, Source.mouse(1)))
  (here, there) = (on_phone(100, 400), on_phone(300, 300))
  var gate = open_gate()
  expect gate.press(first, here, 0, :mountain) == Touch.press(here.spot())
  expect gate.press(second, there, 0, :mountain) is none and gate.move(second, there) is none
  expect gate.lift(second) is none and gate.leave(second) is none
  expect gate.move(first, there) == Touch.move(there.spot()) and gate.lift(first) == Touch.lift
  expect gate.press(second, there, 0, :mountain) == Touch.press(there.spot())
}

// The ground that Mountain leaves, after a press on the first point and a move to each other one.
fn ground_after(path: [Point], source: Source, edit world: World) -> List<Int> {
  before = copy world.weather.terrain
  var gate = open_gate(), hand = Hand()
  for index, point in path {
    heard = if index == 0 {
      gate.press(source, point, 0, :mountain)
    } else {
      gate.move(source, point)
    }

    hand.follow(heard else panic("a touch was ignored"), edit world)
    hand.hold(0.1, edit world)
  }

  replace(edit world.weather.terrain, before).heights.map(height => Int(height))
}

// Half of these are at the very edge of the circle.
fn any_slip(from: Point, edit rng: random.Rng) -> Point {
  (angle, pixels) = (rng.float() * 6.2832, min(rng.float() * 32, 15.999))
  Point { ..from, x: from.x + angle.cos() * pixels, y: from.y + angle.sin() * pixels }
}

test "a press that stays within 16 pixels lowers no ground, in any window and any direction" {
  set_time_limit(2m)
  scene = each(Scene.all)
  var world = World(scene.landscape()), rng = random.new(Int(scene))
  for _ in 0..150 {
    (width, height) = (F64(100 + rng.below(2500)), F64(100 + rng.below(1300)))
    start = Point { x: rng.float() * width, y: rng.float() * height, width, height }
    path = [start] + List.filled_by(rng.below(5), _ => any_slip(start, edit rng))
    source = [Source.mouse(1), Source.keyboard][rng.below(2)]
    for x, ground in ground_after(path, source, edit world) {
      expect ground >= world.weather.terrain.heights[x]
    }
  }
}

// Each of these begins low on Lone summit, which only a drag cuts down.
test "a drag begins past 16 pixels, and past 5 columns or 200 m, and coming back doesn't undo it" {
  var world = World(Scene.summit.landscape())
  (phone, desk) = (on_phone(190, 470), Point { x: 934, y: 650, width: 1920, height: 950 })
  cases = [
    (phone, 16.0, 0.0, false), (phone, 17.0, 0.0, true),
    (phone, 0.0, -16.0, false), (phone, 0.0, -17.0, true),
    (phone, -11.0, 11.0, false), (phone, -12.0, 12.0, true),
    (desk, 37.0, 0.0, false), (desk, 45.0, 0.0, true),
    (desk, 0.0, 19.0, false), (desk, 0.0, 20.0, true),
  ]

  for (start, across, down, is_drag) in cases {
    away = Point { ..start, x: start.x + across, y: start.y + down }
    ground = ground_after([start, away, start], :mouse(1), edit world)
    expect (ground[124] < 2807) == is_drag
  }
}

fn Visit.hear(edit self, heard: Touch?) {
  if heard is some(touch) { @obey_all([:touch(touch)]) }
}

// A gesture lasts from when the first finger comes down until the last is lifted.
test "however three fingers come and go, one alone draws, and a gesture with more leaves no mark" {
  set_time_limit(2m)
  tool = each(Tool.mountain, Tool.damp, Tool.dry)
  var opened = Visit(Scene.cap.landscape()), rng = random.new(Int(tool)), marks = 0
  opened.obey_all([:choose_tool(tool)])
  for _ in 0..60 {
    var visit = copy opened, gate = open_gate(), down = Set<Int>(), presses = 0
    while presses == 0 or not down.is_empty() {
      (id, point) = (rng.below(3), on_phone(rng.float() * 390, 150 + rng.float() * 350))
      drawn = visit.world.weather.landscape()
      if down.add(id) {
        presses += 1
        visit.hear(gate.press(:finger(id), point, 0, tool))
      } else if rng.below(4) == 0 {
        visit.hear(gate.move(:finger(id), point))
      } else {
        down.swap_remove(id)
        visit.hear(if rng.below(2) == 0 { gate.lift(:finger(id)) } else { gate.leave(:finger(id)) })
      }

      visit.advance(0.01)
      if presses > 1 {
        is_unmarked = visit.world.weather.landscape() == Scene.cap.landscape()
        expect is_unmarked
          and visit.kept.range == opened.kept.range
          and visit.take_unsaved() is none
      } else if down.is_empty() {
        expect visit.kept.range == drawn
        if drawn != Scene.cap.landscape() { marks += 1 }
      }
    }
  }

  expect marks > 5
}

test "a second finger takes nothing from Puffs, Look, the mouse or the keys" {
  (holder, tool) = each(
    (Source.finger(1), Tool.puffs),
    (Source.finger(1), Tool.look),
    (Source.mouse(1), Tool.mountain),
    (Source.keyboard, Tool.damp),
  )
  (here, there) = (on_phone(100, 400), on_phone(300, 300))
  var gate = open_gate()
  expect gate.press(holder, here, 0, tool) == Touch.press(here.spot())
  for id in [2, 3] { expect gate.press(:finger(id), there, 0, tool) is none }
  expect gate.move(holder, there) == Touch.move(there.spot()) and gate.lift(holder) == Touch.lift
}

test "a finger whose press was ignored still counts as one of two, until the page is left" {
  here = on_phone(100, 400)
  var gate = open_gate()
  gate.hear_click(1000)
  gate.uncover()
  expect gate.press(:finger(1), here, 1400, :mountain) is none
  expect gate.press(:finger(2), here, 1600, :mountain) is none
  expect gate.move(:finger(1), here) is none and gate.leave_all() is none
  expect gate.press(:finger(3), here, 1800, :mountain) == Touch.press(here.spot())
}

test "a press that was made before the picture came is ignored, however late it's heard" {
  (source, here) = (each(Source.mouse(1), Source.finger(1), Source.keyboard), on_phone(100, 400))
  var gate = Gate()
  expect gate.press(source, here, 900, :mountain) is none
  expect gate.set_display(:blank) is none
  for frame in [984.0, 1000.0, 1016.0] {
    expect gate.set_display(gate.display.after_frame(frame)) is none
  }

  expect gate.press(source, here, 999, :mountain) is none
  expect gate.press(source, here, 1000, :mountain) == Touch.press(here.spot())
  expect gate.set_display(:seeking_gpu) == Touch.lift
  expect gate.press(source, here, 2000, :mountain) is none
}
