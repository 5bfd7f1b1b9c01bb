# The Cloud That Stays

A gale blows over a mountain, and a lens of cloud stands still in it. Colored puffs race in at one end of the lens and out of the other. Lower down, thick cloud rains, and the slopes slowly turn green or brown. A day lasts four minutes, and a hill walker crosses whatever range is there.

- **Mountain:** drag to draw a skyline, or tap to raise a peak.
- **Damp** and **Dry:** brush a layer of the wind. The change blows in from the left, so it takes a few seconds to arrive.
- **Puffs:** let colored smoke go, and follow it through a cloud.
- Point at the air to read what it's doing. Change the wind to move the lenses in the lee, pause, or pick one of five scenes.

It's written in Stet, and needs a browser that has WebGPU.

    stet run      # serves it at http://127.0.0.1:8080
    stet prove    # proves the rules
    stet test     # takes a few minutes, since it draws the page on a software GPU

## The rules

The sky is 256 columns of 80 cells, and its water is counted in whole numbers. These rules are **proved**, for any mountains and any dampness:

- **No water is made or lost.** Vapor, cloud and rain exactly equal the water that blew in, less what blew out. Rain counts whether it has landed or is still on its way down. The page shows both sides of this sum.
- **Cloud forms only where a cell holds more vapor than its temperature allows,** and no more forms than that excess. No cell keeps too much vapor, and no cloud lasts in air that isn't saturated.
- **The air really goes through.** In each step, every column moves one place downwind, and keeps all of its water but what it rains on that place.
- **Air cools as it rises,** and higher air never holds more vapor.
- **Thick cloud sheds rain, and thin cloud doesn't.**
- **Ground turns browner without rain and greener with plenty,** a little at a time, until it's bare or lush. More rain never leaves it browner. That each place is given its own rain is only tested.

The proofs are about steps that finish. A total that outgrew 64 bits would stop the world, and not wrap around.

These are **only tested**:

- The lens holds still over the summit, the rain falls mostly to windward, and a plain makes no cloud.
- The waves stand still, and a stronger wind spreads them out. Layers don't cross each other or the ground.
- The vapor that air can hold is near the published figures, from -10 °C to 18 °C.
- What the tools and controls do, and the words and numbers that the page shows.
- The picture. Tests look in it for the lenses, the rain cloud, rain, damp layers, puffs, green and brown slopes, pines, snow, the walker, the lake, the sun and the moon. It has only been seen on a software GPU.

It isn't a forecast. Temperature depends on height alone, every layer moves at one speed, and the waves come from a spring, not from the equations of a fluid. The lake, the snow and the daylight are scenery. The picture wears a cloud's edges away for looks, and spreads green a little way from where the rain lands.

## The code

It's all in site/src.

| | |
|-|-|
| air, column, sky, slopes | the proved rules |
| terrain, airflow, dampness, weather, scenes | what lifts the air, and what it carries in |
| world, puffs, walker | the rest of what moves |
| hand, sketch, probe | what a pointer does |
| app, surface, toolbar, readouts, explanation | the page |
| picture/ | the shaders, starting from picture.stet |

The page uses Stet's look, icons, menus, dialog and tooltips. It leaves out extra/data_table, since the account of the water is two sums with nothing to sort or filter, and widgets/shortcuts, since it has no shortcuts. Drawing takes a mouse or a finger.
