// These run the shader of the snow on the land on the CPU, which can try far more places than a
// page test can read.
import ../framing { Framing }
import ../landscape { Landscape }
import ../scenes { Scene }
import ../sketch { Sketch }
import ../terrain { Terrain }
import ./daylight { Daylight }
import ./flakes

// Heights are stretched very differently on a phone, in a usual window and in a wide one.
const aspects: [F32; _] = [0.49, 1.67, 3.5]

fn stage_of(aspect: F32) -> Stage {
  Stage { framing: Framing(aspect), light: Daylight.after(0), time: 0, drift: 0, pixel: 0.25 }
}

fn Land.whiteness_at(self, snowfield: Snowfield, x: F32, meters: F32, stage: Stage) -> F32 {
  at = stage.framing.place(x, meters)
  depth = @depth(at, stage)
  if depth < 0 { return 0 }
  snowfield.whiteness_at(at, depth, tilt_at(at, @plot_under(at, depth), stage), stage)
}

fn expect_no_white_far_below_the_line(landscape: Landscape) {
  var world = World(landscape)
  world.advance(10)
  (land, snowfield) = (Land(world), Snowfield(world.weather))
  limit = F32(landscape.warmth) / 0.0065 - 300
  for aspect in aspects {
    stage = stage_of(aspect)
    for thirds in 0..3 * column_count {
      x = F32(thirds) / 3
      for below in [1, 30, 100, 300] {
        expect land.whiteness_at(snowfield, x, limit - F32(below), stage) == 0
        expect flakes.share_at(stage.framing.place(x, limit - F32(below)), land, stage) == 0
      }
    }
  }

  // Painting no snow at all would pass the rest. Snow this thin is patchy, so it may be faint.
  for x, lying in world.weather.sky.lying {
    if lying > 20_000 {
      expect land.shows_snow_on(snowfield, x, landscape.terrain, 0.1)
    }
  }
}

fn Land.shows_snow_on(self, snowfield: Snowfield, x: Int, terrain: Terrain, least: F32) -> Bool {
  aspects.all(
    aspect => @whiteness_at(snowfield, F32(x), F32(terrain.heights[x] - 20), stage_of(aspect))
      > least
  )
}

test "on a steady day, no scene is white more than 300 m below the freezing line" {
  set_time_limit(2m)
  landscape = each(Scene.all).landscape()
  expect_no_white_far_below_the_line(Landscape { ..landscape, warmth: each(0, 5, 11, 18) })
}

test "nor is the steepest saw that a person can draw" {
  set_time_limit(2m)
  var saw = Sketch(0, 0)
  for k in 1..=10 { saw.draw_to(F64(k * 25), F64(k % 2 * 4200)) }
  expect_no_white_far_below_the_line(Landscape {
    ..Scene.summit.landscape(),
    terrain: saw.drawn_on(Terrain([]), :drag),
    warmth: each(3, 12, 24),
  })
}

type Thaw = warm_day | new_scene | dug_out_in_a_pause

test "snow shows wherever it lies, once it's no longer in freezing air" {
  set_time_limit(2m)
  var world = World(Scene.cap.landscape())
  world.advance(20)
  match each(Thaw.all) {
    :warm_day => {
      world.weather.warmth = 30
      world.advance(3)
    }
    :new_scene => world.change_to(Scene.plain.landscape())
    :dug_out_in_a_pause => world.weather.terrain = Terrain([])
  }

  (land, snowfield) = (Land(world), Snowfield(world.weather))
  for x in 118..130 {
    expect land.shows_snow_on(snowfield, x, world.weather.terrain, 0.5)
  }
}
