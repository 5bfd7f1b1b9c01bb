// One person's time on the page: the world, all that they do to it, and the range that they drew.
import ./air { Warmth }
import ./hand { Hand, Tool, Touch }
import ./landscape { Landscape }
import ./scenes { Scene }
import ./sky { keeps_account }
import ./weather { WindSpeed }
import ./world { World, has_new_air }

part visit_rules

// A touch on the picture, a choice among the controls, or a range that another tab has saved.
pub type Input =
  | touch(Touch)
  | choose_tool(Tool)
  | set_wind(WindSpeed)
  | set_warmth(Warmth)
  | pick_scene(Scene)
  | pick_my_range
  | kept_elsewhere(Landscape)

// My range, and whether the browser has yet to save it.
pub type Kept { pub readonly range: Landscape?, is_unsaved: Bool = false }

fn Kept.keep(edit self, take range: Landscape) { (@range, @is_unsaved) = (range, true) }

// A scene can look just like My range, so `is_showing_mine` can't be told from the ground.
pub type Visit {
  pub readonly world: World,
  pub readonly hand: Hand,
  pub readonly kept: Kept,
  is_showing_mine: Bool,
}
  claim if @is_showing_mine {
    @kept.range is some(mine) and mine.is_drawn_like(@finished())
  }
  // A tap never lowers the ground, even if it slips.
  claim if @hand.stroke is some(stroke) and stroke.is_tap() {
    @showing().terrain.covers(@finished().terrain)
  }

// `saved` is the range from an earlier visit, if there is one.
pub fn Visit.new(saved: Landscape?) -> Visit {
  claim result.showing() == (saved else Scene.summit.landscape())
  claim result.kept.range == saved and result.is_showing_mine == (saved is not none)

  Visit {
    world: World(saved else Scene.summit.landscape()),
    hand: Hand(),
    kept: Kept { range: saved },
    is_showing_mine: saved is not none,
  }
}

// Gives My range if it has been kept anew since the last call, so that the browser can save it.
pub fn Visit.take_unsaved(edit self) -> Landscape? {
  claim result == (if old @kept.is_unsaved { @kept.range } else { none })
  claim identical(self, Visit { ..old self, kept: Kept { ..old @kept, is_unsaved: false } })

  if replace(edit @kept.is_unsaved, false) { @kept.range } else { none }
}

fn Visit.showing(self) -> Landscape { @world.weather.landscape() }

// What's showing, without any stroke that's under way.
fn Visit.finished(self) -> Landscape {
  if @hand.tool.draws() and @hand.stroke is some(stroke) { stroke.before } else { @showing() }
}

pub fn Visit.advance(edit self, seconds: F64) {
  claim keeps_account(old @world.weather.sky, @world.weather.sky)
  claim @kept == old @kept
  claim @finished().is_drawn_like(old @finished())

  @hand.hold(seconds, edit @world)
  @world.advance(seconds)
}

pub fn Visit.obey_all(edit self, inputs: [Input]) {
  claim keeps_account(old @world.weather.sky, @world.weather.sky)

  for input in inputs { @obey(input) }
}

fn Visit.obey(edit self, input: Input) {
  claim keeps_account(old @world.weather.sky, @world.weather.sky)
  claim only_a_pick_brings_new_air(input, old self, self)
  claim a_choice_sets_just_what_it_names(input, old self, self)
  claim looking_changes_nothing(input, old self, self)
  claim the_pin_stays(input, old self, self)
  claim a_press_is_a_tap_until_it_moves(input, old self, self)
  claim a_stroke_remembers_what_it_found(input, old self, self)
  claim a_stroke_taken_back_leaves_no_mark(input, old self, self)
  claim an_ignored_press_changes_nothing(input, old self, self)
  claim a_drawing_becomes_my_range(input, old self, self)
  claim nothing_else_changes_my_range(input, old self, self)
  claim my_range_shows_once_drawn_or_picked(input, old self, self)

  match input {
    :touch(touch) => {
      if touch is :press(_) | :lift | :leave { @end_stroke() }
      spec found = @finished()
      @hand.follow(touch, edit @world)
      prove @finished().is_drawn_like(found)
    }
    :choose_tool(tool) => {
      if tool != @hand.tool { @end_stroke() }
      @hand.choose_tool(tool)
    }
    :set_wind(wind) => @change_day(wind: wind)
    :set_warmth(warmth) => @change_day(warmth: warmth)
    :pick_scene(scene) => {
      // A drag remembers the range that it began on, and would bring that back.
      @end_stroke()
      @world.change_to(scene.landscape())
      @is_showing_mine = false
    }
    :pick_my_range => {
      @end_stroke()
      @world.change_to(@kept.range else return)
      @is_showing_mine = true
    }
    :kept_elsewhere(range) => {
      // Or else the next change of wind would put the older drawing back.
      if not range.is_drawn_like(@finished()) { @is_showing_mine = false }
      @kept.range = range
    }
  }
}

// Only what's given goes into My range, since another tab may have changed the other there.
fn Visit.change_day(edit self, wind: WindSpeed? = none, warmth: Warmth? = none) {
  edit weather = @world.weather
  (weather.wind, weather.warmth) = (wind else weather.wind, warmth else weather.warmth)
  if @is_showing_mine and @kept.range is some(mine) {
    @kept.keep(Landscape { ..mine, wind: wind else mine.wind, warmth: warmth else mine.warmth })
  }
}

fn Visit.end_stroke(edit self) {
  (before, after) = (@finished(), @showing())
  @hand.follow(:lift, edit @world)
  if not after.is_drawn_like(before) {
    @kept.keep(after)
    @is_showing_mine = true
  }
}
