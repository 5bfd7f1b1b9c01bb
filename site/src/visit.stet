// One person's time on the page: the world, all that they do to it, and the range that they drew.
import ./air { Warmth }
import ./hand { Hand, Tool, Touch }
import ./landscape { Landscape }
import ./scenes { Scene }
import ./sky { keeps_account }
import ./weather { WindSpeed }
import ./world { World, has_new_air }

// A touch on the picture, a choice among the controls, or a range that another tab has saved.
pub type Input =
  | touch(Touch)
  | choose_tool(Tool)
  | set_wind(WindSpeed)
  | set_warmth(Warmth)
  | pick_scene(Scene)
  | pick_my_range
  | kept_elsewhere(Landscape)

// A scene can look just like My range, so `is_showing_mine` can't be told from the ground.
pub type Visit {
  pub readonly world: World,
  pub readonly hand: Hand,
  pub readonly my_range: Landscape?,
  is_showing_mine: Bool,
  is_unsaved: Bool = false,
}
  claim if @is_showing_mine { @my_range is some(mine) and mine.is_drawn_like(@finished()) }
  // A tap never lowers the ground, even if it slips.
  claim if @hand.stroke is some(stroke) and stroke.is_tap() {
    @showing().terrain.covers(@finished().terrain)
  }

// `kept` is the range from an earlier visit, if there is one.
pub fn Visit.new(kept: Landscape?) -> Visit {
  claim result.showing() == (kept else Scene.summit.landscape())
  claim result.my_range == kept and result.is_showing_mine == (kept is not none)

  Visit {
    world: World(kept else Scene.summit.landscape()),
    hand: Hand(),
    my_range: kept,
    is_showing_mine: kept is not none,
  }
}

// Gives My range if it has been kept anew since the last call, so that the browser can save it.
pub fn Visit.take_unsaved(edit self) -> Landscape? {
  claim result == (if old @is_unsaved { @my_range } else { none })
  claim identical(self, Visit { ..old self, is_unsaved: false })

  if replace(edit @is_unsaved, false) { @my_range } else { none }
}

fn Visit.showing(self) -> Landscape { @world.weather.landscape() }

// What's showing, without any stroke that's under way.
fn Visit.finished(self) -> Landscape {
  if @hand.tool.draws() and @hand.stroke is some(stroke) { stroke.before } else { @showing() }
}

pub fn Visit.advance(edit self, seconds: F64) {
  claim keeps_account(old @world.weather.sky, @world.weather.sky)
  claim @my_range == old @my_range and @is_unsaved == old @is_unsaved
  claim @finished().is_drawn_like(old @finished())

  @hand.hold(seconds, edit @world)
  @world.advance(seconds)
}

pub fn Visit.obey_all(edit self, inputs: [Input]) {
  claim keeps_account(old @world.weather.sky, @world.weather.sky)

  for input in inputs { @obey(input) }
}

// A press begins another stroke, even if the last one was never lifted. One that's taken back
// doesn't count as ended.
spec fn ends_stroke(input: Input, before: Hand, after: Hand) -> Bool {
  before.is_drawing()
    and input is not :touch(:take_back)
    and (not after.is_drawing() or input is :touch(:press(_)))
}

// Whether a stroke ends, and leaves the ground or the layers other than as it found them.
spec fn ends_drawing(input: Input, before: Visit, after: Hand) -> Bool {
  ends_stroke(input, before.hand, after)
    and (before.showing().terrain != before.finished().terrain
      or before.showing().layers != before.finished().layers)
}

fn Visit.obey(edit self, input: Input) {
  claim keeps_account(old @world.weather.sky, @world.weather.sky)

  // A stroke is judged against what was showing just before its press.
  claim if @hand.is_drawing() {
    @hand.stroke?.before
      == (if input is :touch(:press(_)) { old @showing() } else { (old @hand.stroke)?.before })
  }

  // However a stroke that changed something ends, what it left becomes My range.
  claim if ends_drawing(input, old self, @hand) { @my_range == old @showing() and @is_unsaved }

  // Nothing else changes My range, but for its wind or temperature while it's showing, and another
  // tab.
  claim if not ends_drawing(input, old self, @hand) {
    match (input, old @my_range) {
      (:set_wind(wind), some(mine)) if old @is_showing_mine => {
        @my_range == Landscape { ..mine, wind } and @is_unsaved
      }
      (:set_warmth(warmth), some(mine)) if old @is_showing_mine => {
        @my_range == Landscape { ..mine, warmth } and @is_unsaved
      }
      (:kept_elsewhere(range), _) => @my_range == range and @is_unsaved == old @is_unsaved
      else => @my_range == old @my_range and @is_unsaved == old @is_unsaved
    }
  }

  claim if input is :set_wind(wind) { @showing() == Landscape { ..old @showing(), wind } }
  claim if input is :set_warmth(warmth) { @showing() == Landscape { ..old @showing(), warmth } }

  claim match input {
    :pick_scene(scene) => @showing() == scene.landscape() and not @is_showing_mine
    :pick_my_range if @my_range is some(mine) => @showing() == mine and @is_showing_mine
    :kept_elsewhere(_) => identical(@world, old @world)
    else => @is_showing_mine == (old @is_showing_mine or ends_drawing(input, old self, @hand))
  }

  // A pick brings its own air at once, even if it's already showing. Other changes have to blow in.
  claim match input {
    :pick_scene(scene) => has_new_air(old @world, @world, scene.landscape())
    :pick_my_range if @my_range is some(mine) => has_new_air(old @world, @world, mine)
    else => identical(@world.weather.sky, old @world.weather.sky)
  }

  // A pin lasts through a change of wind, temperature or scene.
  claim if input is not :touch(_) | :choose_tool(_) { identical(@hand.pin, old @hand.pin) }

  // Looking does no harm, to the world or to what's kept.
  claim if input is :choose_tool(_) { identical(@world, old @world) }
  claim if old @hand.tool == :look and input is :touch(_) | :choose_tool(_) {
    identical(@world, old @world) and @my_range == old @my_range and @is_unsaved == old @is_unsaved
  }

  // A press is a tap until it really moves.
  claim if @hand.stroke is some(stroke) {
    stroke.has_only_slipped
      == (input is :touch(:press(_))
        or ((old @hand.stroke)?.has_only_slipped == true and input is not :touch(:move(_))))
  }

  // A stroke that's taken back leaves the ground and the layers as it found them, and is over.
  spec found = old @finished()
  claim if input is :touch(:take_back) {
    @showing() == Landscape { ..old @showing(), terrain: found.terrain, layers: found.layers }
      and @my_range == old @my_range
      and @is_unsaved == old @is_unsaved
      and not @hand.is_drawing()
  }

  // If a press is ignored, nothing that follows it does any harm, however far it's dragged.
  claim if old @hand.stroke is none and input is :touch(touch) and touch is not :press(_) {
    identical(self, Visit { ..old self, hand: @hand }) and @hand.stroke is none
  }

  match input {
    :touch(touch) => {
      if touch is :press(_) | :lift | :leave { @end_stroke() }
      @hand.follow(touch, edit @world)
    }
    :choose_tool(tool) => {
      if tool != @hand.tool { @end_stroke() }
      @hand.choose_tool(tool)
    }
    :set_wind(wind) => {
      @world.weather.wind = wind
      if @is_showing_mine and @my_range is some(mine) { @keep(Landscape { ..mine, wind }) }
    }
    :set_warmth(warmth) => {
      @world.weather.warmth = warmth
      if @is_showing_mine and @my_range is some(mine) { @keep(Landscape { ..mine, warmth }) }
    }
    :pick_scene(scene) => {
      // A drag remembers the range that it began on, and would bring that back.
      @end_stroke()
      @world.change_to(scene.landscape())
      @is_showing_mine = false
    }
    :pick_my_range => {
      @end_stroke()
      @world.change_to(@my_range else return)
      @is_showing_mine = true
    }
    :kept_elsewhere(range) => {
      // Or else the next change of wind would put the older drawing back.
      if not range.is_drawn_like(@finished()) { @is_showing_mine = false }
      @my_range = range
    }
  }
}

fn Visit.end_stroke(edit self) {
  (before, after) = (@finished(), @showing())
  @hand.follow(:lift, edit @world)
  if not after.is_drawn_like(before) {
    (@my_range, @is_showing_mine, @is_unsaved) = (after, true, true)
  }
}

fn Visit.keep(edit self, range: Landscape) {
  proved require range.is_drawn_like(@finished())

  (@my_range, @is_showing_mine, @is_unsaved) = (range, true, true)
}
