// What `Visit.obey` claims, in the order of README.md. Each rule compares the visit before an input
// with the visit after it. They're written apart from the code that they check, and must stay so.
part of visit

// It does so at once, even if it's already showing. Other changes have to blow in, and leave the
// water and the greenness as they are.
spec fn only_a_pick_brings_new_air(input: Input, before: Visit, after: Visit) -> Bool {
  match input {
    :pick_scene(scene) => has_new_air(before.world, after.world, scene.landscape())
    :pick_my_range if after.kept.range is some(mine) => has_new_air(before.world, after.world, mine)
    else => identical(after.world.weather.sky, before.world.weather.sky)
      and identical(after.world.weather.slopes, before.world.weather.slopes)
  }
}

// Choosing a tool changes nothing in the world, and nor does a save in another tab.
spec fn a_choice_sets_just_what_it_names(input: Input, before: Visit, after: Visit) -> Bool {
  match input {
    :pick_scene(scene) => after.showing() == scene.landscape()
    :pick_my_range => if after.kept.range is some(mine) { after.showing() == mine }
    :set_wind(wind) => after.showing() == Landscape { ..before.showing(), wind }
    :set_warmth(warmth) => after.showing() == Landscape { ..before.showing(), warmth }
    :choose_tool(_) | :kept_elsewhere(_) => identical(after.world, before.world)
    :touch(_) => true
  }
}

spec fn looking_changes_nothing(input: Input, before: Visit, after: Visit) -> Bool {
  if before.hand.tool == :look and input is :touch(_) | :choose_tool(_) {
    identical(after.world, before.world) and after.kept == before.kept
  }
}

// It lasts through a change of wind, temperature or scene.
spec fn the_pin_stays(input: Input, before: Visit, after: Visit) -> Bool {
  if input is not :touch(_) | :choose_tool(_) { identical(after.hand.pin, before.hand.pin) }
}

// That a tap never lowers the ground is claimed on Visit itself.
spec fn a_press_is_a_tap_until_it_moves(input: Input, before: Visit, after: Visit) -> Bool {
  if after.hand.stroke is some(stroke) {
    stroke.has_only_slipped == match input {
      :touch(:press(_)) => true
      :touch(:move(_)) => false
      else => before.hand.stroke?.has_only_slipped == true
    }
  }
}

// The next rules judge a stroke by what was showing just before its press.
spec fn a_stroke_remembers_what_it_found(input: Input, before: Visit, after: Visit) -> Bool {
  if after.hand.stroke is some(stroke) {
    if input is :touch(:press(_)) {
      stroke.before == before.showing()
    } else {
      stroke.before == before.hand.stroke?.before
    }
  }
}

spec fn a_stroke_taken_back_leaves_no_mark(input: Input, before: Visit, after: Visit) -> Bool {
  found = before.finished()
  if input is :touch(:take_back) {
    after.showing()
        == Landscape { ..before.showing(), terrain: found.terrain, layers: found.layers }
      and after.kept == before.kept
      and not after.hand.is_drawing()
  }
}

// An ignored press never gets here, but its moves and its lift may.
spec fn an_ignored_press_changes_nothing(input: Input, before: Visit, after: Visit) -> Bool {
  if before.hand.stroke is none and input is :touch(touch) and touch is not :press(_) {
    identical(after, Visit { ..before, hand: after.hand }) and after.hand.stroke is none
  }
}

spec fn a_drawing_becomes_my_range(input: Input, before: Visit, after: Visit) -> Bool {
  if ends_drawing(input, before, after) { after.kept == to_be_saved(before.showing()) }
}

// But for a change of wind or temperature while it's showing, and a save in another tab.
spec fn nothing_else_changes_my_range(input: Input, before: Visit, after: Visit) -> Bool {
  if not ends_drawing(input, before, after) {
    after.kept == match (input, before.kept.range) {
      (:set_wind(wind), some(mine)) if before.is_showing_mine =>
        to_be_saved(Landscape { ..mine, wind })
      (:set_warmth(warmth), some(mine)) if before.is_showing_mine =>
        to_be_saved(Landscape { ..mine, warmth })
      (:kept_elsewhere(range), _) => Kept { ..before.kept, range }
      else => before.kept
    }
  }
}

// This says when "while it's showing" begins and ends, in the rule above.
spec fn my_range_shows_once_drawn_or_picked(input: Input, before: Visit, after: Visit) -> Bool {
  match input {
    :pick_scene(_) => not after.is_showing_mine
    :pick_my_range if after.kept.range is not none => after.is_showing_mine
    :kept_elsewhere(_) => true
    else => after.is_showing_mine == (before.is_showing_mine or ends_drawing(input, before, after))
  }
}

spec fn to_be_saved(range: Landscape) -> Kept { Kept { range, is_unsaved: true } }

// Whether a stroke ends, and leaves the ground or the layers other than as it found them.
spec fn ends_drawing(input: Input, before: Visit, after: Visit) -> Bool {
  ends_stroke(input, before.hand, after.hand)
    and (before.showing().terrain != before.finished().terrain
      or before.showing().layers != before.finished().layers)
}

// A press begins another stroke, even if the last one was never lifted. One that's taken back
// doesn't count as ended.
spec fn ends_stroke(input: Input, before: Hand, after: Hand) -> Bool {
  before.is_drawing()
    and input is not :touch(:take_back)
    and (not after.is_drawing() or input is :touch(:press(_)))
}
