# Reviews

The four bugs in the two reviews of 2027-01-08 have been fixed, and so has the pinch. The owner settled their other questions, and the page stays as it was for those.

## 2027-01-08, at 8c3a9de

I tried the built page in Chromium, on a software GPU, with mouse, touch and key events, in windows from 320 to 1,920 pixels wide. I also used test tabs and `stet eval`. I found one bug.

### Bug: a double click on a scene replaces My range

- **Input:** At 1100 by 660, with Mountain, pick Empty plain and tap a peak at column 30 and 2,000 m. Open Scenes, and double-click the middle of "Cap cloud", with the clicks 140 ms apart. Reload.
- **The right answer:** The page opens on the peak. README.md says that merely picking a scene doesn't replace My range, and both clicks were aimed at the menu.
- **What it did:** It opens on Cap cloud at 100 km/h, with a new hill of about 500 m where the menu's entry had been. Column 30 has gone from 1,982 m to 64 m. There was no warning, and there's no undo.
- **Also seen:** Lone summit and Train of waves do the same, and so does a finger's double tap on Train of waves at 390 by 800. With Mountain, it depends on the window: an entry that lies over the lake or over higher ground does no harm. With Damp or Dry, the low entries do it too: Damp on Empty plain, and Dry on Winter hill, at 1100 by 660 and at 1920 by 950. With Dry, a double click on "My range" itself dries its lowest layers, and saves that.

### For the owner to decide

1. **Should a click on the account draw?** With a drawing kept, pick Cap cloud and click Vapor's figure, as if to copy it. A peak of 4,170 m rises, and that replaces My range. The words let the pointer through on purpose, but the account looks like a solid panel.
2. **Should a pick clear the last scene's snow?** README.md says that it stays, as an earlier ticket asked. The latest ticket asks for "nothing left over from the one before", and the snow does mislead when scenes are compared:
   - Play Winter hill for 20 seconds, pause, and pick Train of waves. A bright snowfield runs from 600 m down to the plain, under a freezing level of 2,770 m, and stays until Play.
   - Play Lone summit at 0 °C for 40 seconds, and pick Cap cloud. Twenty seconds later, its white still runs down to about 2,000 m. That snow is melting, so the rule allows it, but it's the false snow line that the ticket complained of.
   - Pause on Empty plain, and pick Winter hill. Snow is 0, though a page that opens on that hill has snow on 22 columns.
3. **Should snow show on ground that's dug out during a pause?** Play Winter hill for 20 seconds, pause, and flatten it. The plain is white, 770 m below the line, though the air overhead is still freezing. README.md gives this as an exception to the 300 m rule.
4. **Do small phones matter?** At 320 by 568, the account covers half of Winter hill's lens. At 667 by 320, the toolbar covers the plain and most of that hill.

### What held

- **The account** balanced past 2^32 on a saw of 4,200 m in the dampest, warmest gale, and after each of 480 random strokes, picks, pauses and slider changes. Nothing panicked.
- **Lenses** stood still from the first picture in 38 harsh skies. Those had every layer at 96%, or a mesa, a saw, a full plateau or a peak of 4,200 m at either edge, at 0 to 30 °C. The plain made no cloud.
- **My range** survived closing the menu or "Why?" with a click or a tap outside it, a change of wind in an older tab, and going Back to an older copy of the page. Strokes went on over the toolbar and outside the window, and ended properly after a second mouse button or a Tab.
- **A pick** took about a quarter of a second, with drawing switched off. Outside the cases above, I saw no snow painted too far below the line.

I didn't try a real GPU, a real phone or another browser.

## 2027-01-08, a second look, at beb1dcd

I looked where the review above didn't, in the built page in Chromium, on a software GPU, with emulated mouse, touch and keys. I found three bugs, and each one loses My range. The bug above is still open too.

Each case begins with a drawing kept: pick Empty plain, and tap a peak at column 30 and 2,000 m with Mountain. Column 30 is then 1,982 m high.

### Bug 1: on a phone, a tap on the lake that slips a little cuts down the summit

- **Input:** At 390 by 800, pick Lone summit. With Mountain, touch the lake at pixel (190, 576), let the finger slip 9 pixels to the right, and lift it. Reload.
- **The right answer:** The page opens on the drawing. README.md says that a tap never lowers the ground, and that a tap on the lake keeps nothing. The slip is under 2 mm, and Chromium itself takes it for a tap, and sends a click.
- **What it did:** It opens on Lone summit with a gorge in place of its top. Column 124 is at 0 m, and column 30 at 553 m. The drawing is gone, with no undo.
- **Also seen:** 8 pixels can be enough, at 390 or 360 wide, and 7 did no harm. Chromium still sent a click at 14. A real phone may draw that line elsewhere.

### Bug 2: a double click on "Back to the hill" replaces My range

- **Input:** At 1920 by 950, pick Damp and Cap cloud. Open "Why?", and double-click the middle of "Back to the hill". Reload.
- **The right answer:** The page opens on the drawing, since both clicks were aimed at the dialog's button.
- **What it did:** It opens on Cap cloud at 100 km/h, with its layers dampened. Column 30 is at 64 m.
- **Also seen:** Dry does it at 1440 by 800, and Mountain on Winter hill at 2560 by 1300. Mountain did no harm in the five smaller windows that I tried. It's like the double click on a scene, but no menu is involved, so a fix should be tried on both.

### Bug 3: while there's no GPU, a click draws unseen, and replaces My range

- **Input:** At 1100 by 660, pick Cap cloud. Take the GPU away, as a long sleep can. I destroyed the page's device, and had `requestAdapter` give none. When the page says "This page needs WebGPU.", click at pixel (850, 200).
- **The right answer:** What's kept stays as it was. The page has said that it can't run, and shows nothing of what a click does.
- **What it did:** What's kept is now Cap cloud, with a new peak of 4,200 m. Column 30 is at 64 m.
- **Also seen:** If the page opens with no GPU, a click adds an unseen peak to My range, and saves it.

### For the owner to decide

1. **Should Space draw while the white ring is hidden?** Pick Cap cloud, click the lake with Mountain, and press Space, as if to pause. A peak of 4,196 m rises in the middle, and replaces My range. Until then the page showed no ring, and no hint about keys.
2. **Should a pinch draw?** At 390 by 800, spread two fingers on Cap cloud, as if to zoom. The first finger draws a skyline, which replaces My range.
3. **Should a stroke end when the mouse moves with no button down?** I sent a press with no release, and then plain moves. The page went on drawing, flattened the peak, and saved that as it closed. A Mac's Ctrl-click menu may swallow a release in that way, but I couldn't try one, so I don't count this as a bug.
4. **Should two tabs share My range's wind and temperature at once?** Show it in both. Set 0 °C in one, and then 110 km/h in the other, which still shows 18 °C. What's kept is 0 °C and 110 km/h, which neither tab showed.
5. **Would you like an undo, or a way back to the last My range?** All four bugs in this file, and the first three questions here, hurt because one stray input overwrites the only copy.

### What held

- **A long visit:** In 23 minutes of the page's time at 0 °C and 120 km/h, on a hurried clock, the account balanced whenever I read it, and the heap stayed near 4 MB. All that snow was gone 26 seconds after I set 30 °C.
- **My range** came back whole from a real build from before the temperature (b255b65). A tab left open on that build didn't overwrite it, and nor did a frozen tab that woke and changed its wind. With storage blocked altogether, the page opened, and offered My range for the visit. Dragging from the Scenes button, or outside its open menu, drew nothing.
- **The page** kept its frame rate under 400 mouse moves a second, came back after losing its GPU, and kept running in windows from 1 by 1 to 7,680 by 4,320.
- **The ground:** No scene has a face steeper than 170 m in a column, and a clean tap on each of the five with mountains lowered nothing.

I didn't try a real GPU, a real phone or another browser.
