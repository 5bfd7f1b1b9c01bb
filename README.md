# The Cloud That Stays

This is a web page for hill walkers who have wondered why a lens-shaped cloud holds still in a gale. You draw a mountain range in profile, and brush damp layers into the wind. The air cools as it rises, so its vapor turns to cloud at the same place on the way up, and back to vapor at the same place on the way down. Colored puffs show the air racing through a cloud that doesn't move. Lower down, thick cloud rains or snows, and the slopes slowly turn green or brown.

## Running it

It's written in Stet, and needs a browser that has WebGPU. Run these from this folder:

    stet run      # serves the page
    stet prove    # proves the rules, in about a minute
    stet test     # takes about twenty minutes, since it draws the page on a software GPU

To make a lens of your own:

1. Start `stet run`, and open http://127.0.0.1:8080.
2. Open **Scenes**, and pick **Empty plain**.
3. With **Mountain**, click halfway across the picture, level with the 2,000 m mark at its right edge. A hill rises, and the damp layer that's already in the wind soon makes a lens at about 4,500 m.
4. Choose **Damp**, and hold the button down for two seconds near the left edge, level with the 6,000 m mark. Your layer blows in, and within five seconds it makes another lens, above the first.
5. Choose **Puffs**, and hold the button down at the same place. The puffs race in at one end of your lens and out of the other, and the lens stays where it is.

## The controls

- **Mountain** draws a skyline if you drag, and raises a peak if you tap.
- **Damp** and **Dry** brush a layer of the wind, and **Puffs** lets colored smoke go.
- **Look** pins a place, and the page reads the air in the pin's gold ring. Without a pin, it reads the air under the pointer.
- **Wind** moves the lenses in the lee. **Temperature** sets the air on the plain, in whole degrees from 0 to 30 °C.
- **Scenes** has six scenes to pick from, and **My range** once you've drawn one. Each brings its own wind and temperature, which is 5 °C for Winter hill and 18 °C for the other scenes.
- With a keyboard, Tab to the picture. The arrow keys move a white ring, and Space or Enter works as the mouse's button does.

A reading gives vapor and cloud in mg/m³. The account, at the top of the page, adds those figures up over the whole sky, and counts snow and rain in the same measure. A day lasts four minutes, and a hill walker crosses whatever range is there.

### Two warnings

There's only one My range, and drawing on another scene replaces it, with no undo. Two things draw when you might not expect it:

- **A press on the account goes through to the picture.**
- **Space or Enter draws even before the white ring shows,** once the picture has the focus, as it does after a click on it.

## What's proved, and what's only tested

The sky is 256 columns of 80 cells, its water is counted in whole numbers, and time passes in steps. The page is built on two rules, and both are **proved**:

1. **No water is made or lost.** Vapor, cloud, lying snow and fallen rain exactly equal the water that blew in, less what blew out.
2. **Cloud forms only where a cell holds more vapor than its temperature allows,** and no more forms than that excess. No cell keeps too much vapor, and no cloud lasts in air that isn't saturated.

The other rules follow, by subject. What's proved holds for any mountains, dampness, wind and temperature. The proofs cover the world, but not the page around it. So it's only tested which clicks and keys begin or end a stroke, where it lands, how often a step comes, what the browser saves and loads, and all that the page draws or prints. The picture has only been seen on a software GPU.

The proofs are about steps that finish. A total that outgrew 64 bits, a layer that was pushed above 10,000 m, or an index or a number outside its range would stop the world. Those are **checked as it runs**, wherever the compiler can't rule them out.

### Air, cloud and rain

These are proved:

- **Each line of the account is what it says,** and nothing resets it during a visit. Its Snow is what's lying now, and its Rain is all that has landed as rain or melted.
- **The air really goes through.** It arrives clear, at the temperature that's set, and moves one column downwind in each step. It keeps its warmth, and all of its water but what lands.
- **An even wind holds every cloud exactly still,** once it has crossed the sky along a path that doesn't change.
- **Layers never cross each other or the ground** at the end of a step.
- **Air cools as it rises, and colder air never holds more vapor.**
- **Thick cloud sheds water, and nothing else does.** Cloud is thick above 900 mg/m³, and never sheds enough to fall below that. Nothing lands where there's no thick cloud overhead.
- **What's shed falls.** All of it that doesn't evaporate lands in that step, and no water passes up into a higher layer.

These are only tested:

- **The page's own lenses hold still,** though its wind is a little uneven on purpose. Tests watch every cell while all the air is replaced, in the scenes and over drawn ranges, in many winds and temperatures, and from the first picture after a pick. Only a wisp may come or go, which is under 3% of what the cell can hold, or a third in the lowest 25 layers, where showers come in patches.
- The waves stand still, and a stronger wind spreads them out. The air and its puffs keep the wind's pace.
- Rain falls mostly to windward, and dry air takes a little on the way. A plain makes no cloud, the cap cloud stays on its summit, and the hill in the rain shadow gets no rain.
- Air cools by 6.5 degrees for each kilometer, and what it holds is near the published figures from -10 °C to 18 °C. Each layer arrives as near to saturation as it was brushed, so a cold day brings less water.

### Snow and the slopes

These are proved:

- **The freezing level is the lowest height at which air is at or below 0 °C.** Its label gives the height at which 6.5 degrees a kilometer would reach 0 °C, to the nearest 10 m, which is 2,770 m on a day of 18 °C.
- **Snow comes only from what lands in freezing air, and goes only by melting.** Where the lowest air is at or below 0 °C, all that lands lies, and none melts. Elsewhere it's all rain, and some of any snow melts in every step, into rain on that same place.
- **Snow melts gradually.** In one step, a place loses at most 3% of its snow plus 301 of the account's units, and warmer air never melts less.
- **Each place greens or browns by the rain and meltwater that it had in that step.** While snow lies on it and none melts, it doesn't change. Otherwise it turns a little browner without rain and a little greener with plenty, until it's bare or lush. Lighter rain takes it toward a shade between, and more rain never leaves it browner.
- **Snow that lies in freezing air may be painted no more than 300 m below the freezing level.** The rule leaves out melting snow, and ground that's itself further below the level, as when it's dug out during a pause.

These are only tested:

- The picture keeps to those 300 m, and flakes in front of the slopes fade out by that height too. Snow that the rule leaves out shows wherever it lies, and deeper snow is whiter. What falls through freezing air is drawn as flakes, even if it lands as rain.
- A faint line follows the freezing level, so it has a step in it until a new temperature has crossed the sky. Its label is for the arriving wind, changes at once, and agrees with the line in that wind.
- Warmer air melts snow faster. Ten minutes' snowfall is gone within a minute in air of 10 °C or more.
- Winter hill has snow on its windward top, under a lens. A high ridge upwind of Lone summit takes its forest's rain, and the forest slowly browns.

### Picking a scene or My range

These are proved:

- **Only a pick brings new air at once.** The air and its puffs become those of a page that has just opened on that ground, those layers, that wind and that temperature, even if they're already showing. So the freezing level is the same from edge to edge. The account counts the old air's water as blown out, and the new air's as blown in.
- **A pick leaves the lying snow, the fallen rain and the greenness exactly as they were.** So the last scene's snow still has to melt, and the new one's still has to settle. The time of day and the walker don't move.
- **A tool or a slider changes neither the air that's there nor what's on the ground.** Snow stays in its column when the ground is redrawn, and a new layer or temperature has to blow in from the left. A slider sets just what it names.

It's only tested that the next picture after a pick has its clouds standing and its rain or snow falling, even in a pause.

### Looking

These are proved:

- **Pointing reads a cell in that column, within 150 m of the pointer's height.** It reads nothing only if the place is underground, or no cell is that near.
- **Looking changes nothing in the world, and nothing that's kept.**
- **The pin stays where a press or a drag with Look put it.** No wind, temperature or pick moves it, and choosing another tool removes it.

It's only tested that the pin stops at the two ends of the sky, and whether air is called rising or sinking.

### Strokes and stray presses

These are proved:

- **A tap never lowers the ground, even if it slips.**
- **A stroke that's taken back leaves the ground, the layers and My range exactly as they were.** The air that has met it stays as it is, and so does any rain or snow that fell.
- **Dragging or lifting a press that was ignored changes nothing.**

Which presses are taps, which are ignored and which are taken back is only tested:

- **A press that stays within 16 pixels of where it began is a tap,** in any window and any direction, and with the keys too. So is one that stays within 5 columns and 200 m, which is further in a large window. It takes a longer drag to lower the ground.
- **For half a second after a click or a tap closes Scenes or "Why?", a new press of the mouse or a finger on the picture does nothing,** with any tool. So a double click only picks or closes. Keys never wait, and nor does anything after a key has closed them. That a slow pick doesn't use up the half second was only tried by hand, since a test's clock stands still during a pick.
- **Two fingers never draw, and there's no zoom.** A second finger on the picture takes back a finger's stroke with Mountain, Damp or Dry, and no finger draws again until all have been lifted. Puffs and Look just ignore a second finger.
- **While there's no picture, no press or key on it does anything,** whether the GPU was lost or never came. A stroke that's under way when the picture goes ends there, and is kept like any other.

It's also only tested that a brush reaches all the air along its stroke, that the keys do what the mouse does, and that a pick or another tool ends a drag. So is the rule that touches and choices take effect in the order in which they're made.

### My range

These are proved:

- **When a stroke with Mountain, Damp or Dry ends, what it left becomes My range:** the ground, the layers, the wind and the temperature. That's unless it was taken back, or changed neither the ground nor the layers.
- **Nothing else changes My range,** but for a change of wind or temperature while it's showing, and a save in another tab.
- **My range comes back exactly,** whether it's picked or the page opens on it. Its saved text reads back as the same range.

These are only tested:

- It's saved in the browser, even if the page closes during a stroke. It's then the last entry under Scenes, and the page opens on it. Water, snow and greenness aren't kept, so each visit starts its own account.
- A tap on the lake with Mountain changes no ground, and so keeps nothing.
- If what was saved is damaged, or outside the limits of ground (0 to 4,200 m), dampness (14% to 96%), wind (50 to 120 km/h) or temperature (0 to 30 °C), all of it is ignored, and the page opens on Lone summit. A range that was saved with no temperature opens at 18 °C.
- If the browser refuses to save it, it still lasts for this visit.
- Tabs share it. After a drawing in one tab, another goes on showing what it had, as it would a scene, until My range is picked there.

## Limits

- **A pause stays a pause.** Air doesn't follow new ground until Play, so raised ground hides it, and lowered ground leaves a gap beneath it. A new temperature waits for Play too, unless a pick brings it.
- **Narrow valleys stay partly filled.** No face is steeper than 170 m in a column, so a valley between peaks of 3,000 m, 30 columns apart, stops at about 1,000 m.
- **The coldest air makes no cloud.** Water is counted in whole mg/m³, and air below -47 °C holds 10 of them, however cold it gets. So at 0 °C, a layer that's brushed above about 7,000 m makes no lens.
- **It isn't a forecast.** Temperature depends only on height and on the warmth that the air came with, every layer moves at one speed, and rain and snow land straight below their cloud. The waves come from a spring, and not from the equations of a fluid. Deep snow melts faster than thin snow, and a stronger wind melts it sooner.
- **The picture takes liberties.** The lake and the daylight are scenery. A cloud's edges are worn away, mist spills a little over the skyline, and green spreads a little way from where rain lands. Snow is painted a few columns to each side of where it lies, and down the face to at most 300 m below the lowest ground in its patch.

## The code

It's all in site/src. saved/ records the form in which My range is saved, and `stet accept` writes it.

| Files | What's in them |
|-|-|
| air, column, snow, sky, slopes | the proved rules of the water and the slopes |
| weather | one step of it all, which is proved to keep those rules |
| terrain, airflow, dampness | what lifts the air, and what it carries in |
| landscape, scenes | the ground, layers, wind and temperature that a scene sets, and that My range saves |
| world, puffs, walker | the rest of what moves |
| framing | how the world fits in the window |
| display, gate | whether there's a picture, which presses on it count, and where they land |
| hand, stroke, sketch, probe | what each tool does, whether a stroke is a tap, the skyline that it draws, and the readings |
| visit, visit_rules | what each touch and choice does, and the rules that it's proved to keep |
| app, inbox | the page's loop, and the touches and choices that wait for it |
| surface, toolbar, readouts, altitudes, explanation | the parts of the page |
| picture/ | the shaders, starting from picture.stet |
| page_tests/ | the tests that open the page, in a file for each subject, and their helpers/ |

A module's own tests are beside it, and lenses.tests watches the lenses.

The page uses Stet's look, icons, menus, dialog and tooltips. It leaves out extra/data_table, since the account is two sums with nothing to sort or filter, and widgets/shortcuts, since it has no shortcuts. It leaves out extra/gestures too, since nothing pans or zooms, and a tap here has its own 16 pixels, and can come from the keys.
