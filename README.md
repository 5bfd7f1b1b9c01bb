# The Cloud That Stays

A gale blows over a mountain, and a lens of cloud stands still in it. Colored puffs race in at one end of the lens and out of the other. Lower down, thick cloud rains, and the slopes slowly turn green or brown. A day lasts four minutes, and a hill walker crosses whatever range is there.

- **Mountain:** drag to draw a skyline, or tap to raise a peak. Only a drag lowers the ground.
- **Damp** and **Dry:** brush a layer of the wind. The change blows in from the left, so it takes a few seconds to arrive.
- **Puffs:** let colored smoke go, and follow it through a cloud.
- **Look:** press to pin a place, and drag to move the pin, which stops at the two ends of the sky. The page reads the air in the pin's gold ring, and reads nothing while that's underground or has no air near. The pin lasts until another tool is picked.
- Without a pin, point at the air to read what it's doing. Change the wind to move the lenses in the lee, pause, or pick one of six scenes. Picking a scene or another tool ends a drag. Touches and choices take effect in the order in which they're made.
- **Temperature** sets the air on the plain, in whole degrees from 0 to 30 °C. Each scene brings its own: 5 °C for Winter hill, and 18 °C for the rest.
- With a keyboard, Tab to the picture. The arrow keys move a white ring, and Space or Enter works as the mouse's button does.

It's written in Stet, and needs a browser that has WebGPU.

    stet run      # serves it at http://127.0.0.1:8080
    stet prove    # proves the rules
    stet test     # takes about twenty minutes, since it draws the page on a software GPU

## Picking a scene

When a scene or My range is picked, the next picture has the sky that the page would open on: its own air from edge to edge, with its clouds standing and its rain or snow falling. That goes for a pause too, and for the scene that's already showing.

- **All the old air goes at once,** and its puffs with it. The account carries on: the old air's water counts as blown out, and the new air's as blown in.
- **A pick changes the air, and not what's on the ground.** Lying snow, fallen rain and greenness stay just as they were. So the last scene's snow still has to melt, and the new one's still has to settle, and in a pause both wait for Play.
- No time passes. The sun, the walker and the pin stay where they are.

## The freezing level and the snow

Air cools by 6.5 degrees for each kilometer that it rises, so there's a height at which it reaches 0 °C. That's the **freezing level**: 2,770 m on a day of 18 °C, and 770 m on one of 5 °C. A faint line follows it across the sky, and marks at the right edge give each 1,000 m.

- **A new temperature blows in from the left,** and air keeps the warmth that it came with. So the line has a step in it until the change has crossed the sky. Its label is for the arriving wind, to the nearest 10 m, and changes at once.
- Each layer arrives clear, and as near to saturation as it was brushed, so a cold day brings less water.
- **What lands where the lowest air is at or below 0 °C lies there as snow.** Elsewhere it's rain. What falls through freezing air is drawn as flakes, even if it lands as rain.
- **Snow melts where the lowest air is above 0 °C,** gradually, and faster in warmer air. Ten minutes' snowfall is gone within a minute once that air is at 10 °C or more. Meltwater counts as rain in that same place, and waters it.
- While snow lies on a place and none melts, it neither greens nor browns.
- Snow stays in its column when the ground is redrawn or a scene is picked. The ground is white about where it lies, and whiter where it's deeper.
- **Snow that lies in freezing air is painted no more than 300 m below the line.** Flakes in front of the slopes fade out by that height too. Snow that's melting shows wherever it lies, and so does snow whose ground has been dug out from under the air during a pause.

A reading gives vapor and cloud in mg/m³. The account adds those figures up over all the cells, and counts snow and rain in the same measure. Its Snow is what's lying now, and its Rain is all that has landed or melted.

## My range

Whenever a stroke or a tap with Mountain, Damp or Dry ends, unless a second finger takes it back, the ground, the brushed layers, the wind and the temperature are kept in the browser as **My range**. It's then the last entry under Scenes, and the page opens on it. A change of wind or temperature is kept too, while My range is the one showing.

- **There's one My range, and drawing on another scene replaces it,** with no undo. Merely picking a scene, or changing its wind or temperature, doesn't.
- **Two things draw when you might not expect it,** and so can replace My range. A press on the account goes through to the picture. And once the picture has the focus, as it does after a click on it, Space or Enter draws even before the white ring shows.
- A stroke that leaves the ground and the layers as they were, such as a tap on the lake with Mountain, keeps nothing.
- Water, snow and greenness aren't kept, so each visit starts its own account.
- If what was kept is damaged, or outside the limits of ground (0 to 4,200 m), dampness (14% to 96%), wind (50 to 120 km/h) or temperature (0 to 30 °C), all of it is ignored, and the page opens on Lone summit.
- A range that was kept before there was a temperature opens at 18 °C.
- If the browser refuses to keep it, My range still lasts for this visit.
- Tabs share it. After a drawing in one tab, another goes on showing what it had, as it would a scene, until My range is picked there.

## Limits

- **A press that stays within 16 pixels of where it began is a tap,** in any window and any direction. So is one that stays within 5 columns and 200 m, which is further in a large window. It takes a longer drag to lower the ground.
- **For half a second after a click or a tap closes Scenes or "Why?", a new press of the mouse or a finger on the picture does nothing,** with any tool, however far it's dragged. So a double click only picks or closes. Keys never wait, and nor does anything after a key has closed them.
- **Two fingers never draw, and there's no zoom.** When a second finger comes down on the picture during a finger's stroke with Mountain, Damp or Dry, the stroke is taken back. The ground and the layers go back to how it found them, and nothing of it is kept, though the air that has met it stays as it is, and so does any rain or snow that fell. No finger draws again until all have been lifted. Puffs and Look just ignore a second finger.
- **While there's no picture, no press or key on it does anything,** whether the GPU was lost or never came. A stroke that's under way when the picture goes ends there, and is kept like any other.
- **A pause stays a pause.** Air doesn't follow new ground until Play, so raised ground hides it, and lowered ground leaves a gap beneath it. A new temperature waits for Play too, unless a scene brings it.
- **Narrow valleys stay partly filled.** No face is steeper than 170 m in a column, so a valley between peaks of 3,000 m, 30 columns apart, stops at about 1,000 m.
- **The coldest air makes no cloud.** Water is counted in whole mg/m³, and air below -47 °C holds 10 of them, however cold it gets. So at 0 °C, a layer that's brushed above about 7,000 m makes no lens.

## The rules

The sky is 256 columns of 80 cells, and its water is counted in whole numbers. Time passes in steps, and in each step the air moves one column downwind.

The rules below are **proved**, for any mountains, dampness, wind and changes of temperature. The proofs cover the world, but not the page around it. So these are only tested: which clicks and keys begin or end a stroke, and where it lands; how often a step comes; saving to the browser and loading from it; and all that the page draws or prints.

- **No water is made or lost.** Vapor, cloud, lying snow and rain exactly equal the water that blew in, less what blew out.
- **Each line of the account is what it says:** all the vapor, all the cloud, all the snow that's lying, all the rain that has landed or melted, and what blew in and out. A pick counts all the old air's water as blown out, and all the new air's as blown in. Nothing resets the account during a visit.
- **Picking a scene or My range leaves none of the old air.** The air and its puffs are those of a page that has just opened on it. All that air has the scene's temperature, so the freezing level is the same from edge to edge. That its clouds are already standing is only tested.
- **A pick leaves the lying snow, the fallen rain and the greenness exactly as they were.** The time of day, the walker and the pin don't move.
- **No tool or slider changes the air that's already there,** or the snow, the fallen rain or the greenness. Only the steps that follow do.
- **Cloud forms only where a cell holds more vapor than its temperature allows,** and no more forms than that excess. The wind arrives clear, and a picked scene's clouds were made by the same steps. No cell keeps too much vapor, and no cloud lasts in air that isn't saturated.
- **The air really goes through.** In each step, every column of air moves one place downwind. It keeps its warmth, and all of its water but what lands on that place.
- **An even wind holds every cloud exactly still,** once it has crossed the sky along a path that doesn't change. The page's wind is a little uneven on purpose, and that its path settles isn't proved, so its own lenses are only tested.
- **Layers never cross each other or the ground** at the end of a step. Ground that's drawn during a pause waits for the next step to lift them.
- **Air cools as it rises, and colder air never holds more vapor.** The wind arrives at the temperature that's set. How much air cools, how much it holds, and that a layer arrives as damp as it was brushed, are only tested.
- **The freezing level is the lowest height at which air is at or below 0 °C.** Its label gives the height at which 6.5 degrees a kilometer would reach 0 °C, to the nearest 10 m. That the two agree is only tested.
- **Thick cloud sheds rain, and nothing else does.** Cloud is thick above 900 mg/m³, and it never sheds enough to fall below that. Nothing lands, as rain or as snow, where there's no thick cloud overhead.
- **Rain falls.** All of it that doesn't evaporate lands in the step that it's shed, and no water passes up into a higher layer. How much dry air takes on the way is only tested.
- **Snow comes only from what lands in freezing air, and goes only by melting in air above freezing.** Where the lowest air is at or below 0 °C, all that lands lies, and none melts. Elsewhere it's all rain, and some of any snow melts in every step, into rain on that same place.
- **Snow melts gradually.** In one step, a place loses at most 3% of its snow plus 301 of the account's units, and warmer air never melts less. That warmer air is faster, and that ten minutes' snowfall is gone in a minute, are only tested.
- **Snow that lies in freezing air is painted no more than 300 m below the freezing level.** What's proved is the lowest height at which each column's snow may be painted. That the picture keeps to it is only tested. The rule leaves out melting snow, and ground that's itself more than 300 m below the level, as when it's dug out during a pause.
- **Each place greens or browns by the rain and meltwater that it had in that step.** While snow lies on it and none melts, it doesn't change. Otherwise it turns browner without rain, however much it once had, and greener with plenty, a little at a time, until it's bare or lush. Lighter rain takes it toward a shade between, and more rain never leaves it browner.
- **Pointing reads a cell in that column, within 150 m of the pointer's height.** It reads nothing only if the place is underground, or no cell is that near. Whether the air is called rising or sinking is only tested.
- **Looking changes nothing in the world, and nothing that's kept.** With Look, a press or a drag puts the pin there. No wind, temperature or scene moves it, and picking another tool removes it.
- **A tap never lowers the ground, even if it slips.** Telling a slip from a drag is only tested.
- **A stroke that's taken back leaves the ground, the layers and My range exactly as they were,** and doesn't change the air that's there. Nor does it change anything to drag or lift a press that was ignored. Which presses are ignored, and which strokes are taken back, is only tested.
- **When a stroke with Mountain, Damp or Dry ends, what it left becomes My range,** unless it was taken back, or changed neither the ground nor the layers. Only two other things change My range: a change of wind or temperature while it's showing, and a save in another tab. That a tap on the lake changes no ground is only tested.
- **My range comes back exactly:** every height, every layer, the wind and the temperature, whether it's picked or the page opens on it. Its saved text reads back as the same range.

The proofs are about steps that finish. These are **checked as it runs**, wherever the compiler can't rule them out, and would stop the world: a total that outgrew 64 bits, a layer that was pushed above 10,000 m, and an index or a number outside its range.

These are **only tested**:

- The lenses hold still. Tests watch every cell while all the air is replaced, and no more than a wisp of cloud may come or go. They try the five scenes with mountains in three winds and at three temperatures, a damp sky on the coldest days, a brushed layer over a drawn peak, mesa and saw, and generated scribbles in any scene, wind and temperature. They watch the scenes and the scribbles from the first picture after a pick too. A wisp is under 3% of the vapor that the cell can hold, or a third in the lowest 25 layers, where showers come in patches.
- The rain falls mostly to windward, a plain makes no cloud, the cap cloud stays on its summit, and the hill in the rain shadow gets no rain.
- At a steady 18 °C, Lone summit opens with the water that it had before there was a slider, and has snow on its top four columns. Winter hill has snow on its windward top, under a lens.
- A high ridge upwind takes the forest's rain, and the forest slowly browns.
- The waves stand still, and a stronger wind spreads them out. The air and its puffs keep the wind's pace.
- The vapor that air can hold is near the published figures, from -10 °C to 18 °C.
- The 16 pixels, the half second, the two fingers and the missing picture, as Limits gives them. Tests draw slips and fingers at random, and try each way of closing Scenes and "Why?". That a slow pick doesn't use up the half second was only tried by hand, since a test's clock stands still during a pick.
- A brush reaches all the air along its stroke, and the keys do what the mouse does.
- Touches and choices take effect in order, whenever the pictures come. That's tested without a browser, since a test's browser draws after every step.
- A saved range that's damaged or out of limits is ignored, and one with no temperature opens at 18 °C. My range outlasts a full storage, is saved if the page closes during a stroke, and is shared by two tabs.
- What else the tools and controls do, and the words and numbers that the page shows.
- The picture. Tests look in it for the lenses, the rain cloud, rain, flakes, the freezing line, damp layers, puffs, green and brown slopes, pines, snow, the walker, the lake, the sun and the moon, and compare its cloud with the cells around three summits. It has only been seen on a software GPU.

It isn't a forecast. Temperature depends only on height and on the warmth that the air came with, every layer moves at one speed, rain and snow land straight below their cloud, and the waves come from a spring, not from the equations of a fluid. Deep snow melts faster than thin snow, so that any drift goes in time, and a stronger wind melts it sooner. The lake and the daylight are scenery. The picture wears a cloud's edges away for looks, lets mist spill a little over the skyline, and spreads green a little way from where the rain lands. It paints snow a few columns to each side of where that lies, and down the face to at most 300 m below the lowest ground in its patch.

## The code

It's all in site/src. saved/ records the form in which My range is saved, and `stet accept` writes it.

| | |
|-|-|
| air, column, snow, sky, slopes | the proved rules |
| weather | one step of it all, which is proved to keep those rules |
| terrain, airflow, dampness | what lifts the air, and what it carries in |
| landscape, scenes | the ground, layers, wind and temperature that a scene sets, and that My range saves |
| world, puffs, walker | the rest of what moves |
| gate | which presses on the picture count, and where they land |
| hand, sketch, probe | what a pointer does |
| visit | what each touch and choice does, and when My range is kept |
| app, inbox, surface, cover, toolbar, readouts, altitudes, explanation | the page |
| picture/ | the shaders, starting from picture.stet |

The page uses Stet's look, icons, menus, dialog and tooltips. It leaves out extra/data_table, since the account of the water is two sums with nothing to sort or filter, widgets/shortcuts, since it has no shortcuts, and extra/gestures, since nothing pans or zooms, and a tap here has its own 16 pixels, and can come from the keys.
