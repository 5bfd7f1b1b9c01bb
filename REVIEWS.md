# Reviews

## 2027-01-08, at 8c3a9de

I tried the built page in Chromium, on a software GPU, with mouse, touch and key events, in windows from 320 to 1,920 pixels wide. I also used test tabs and `stet eval`. I found one bug.

### Bug: a double click on a scene replaces My range

- **Input:** At 1100 by 660, with Mountain, pick Empty plain and tap a peak at column 30 and 2,000 m. Open Scenes, and double-click the middle of "Cap cloud", with the clicks 140 ms apart. Reload.
- **The right answer:** The page opens on the peak. README.md says that merely picking a scene doesn't replace My range, and both clicks were aimed at the menu.
- **What it did:** It opens on Cap cloud at 100 km/h, with a new hill of about 500 m where the menu's entry had been. Column 30 has gone from 1,982 m to 64 m. There was no warning, and there's no undo.
- **Also seen:** Lone summit and Train of waves do the same, and so does a finger's double tap on Train of waves at 390 by 800. With Mountain, it depends on the window: an entry that lies over the lake or over higher ground does no harm. With Damp or Dry, the low entries do it too: Damp on Empty plain, and Dry on Winter hill, at 1100 by 660 and at 1920 by 950. With Dry, a double click on "My range" itself dries its lowest layers, and saves that.

### For the owner to decide

1. **Should a click on the account draw?** With a drawing kept, pick Cap cloud and click Vapor's figure, as if to copy it. A peak of 4,170 m rises, and that replaces My range. The words let the pointer through on purpose, but the account looks like a solid panel.
2. **Should a pick clear the last scene's snow?** README.md says that it stays, as an earlier ticket asked. The latest ticket asks for "nothing left over from the one before", and the snow does mislead when scenes are compared:
   - Play Winter hill for 20 seconds, pause, and pick Train of waves. A bright snowfield runs from 600 m down to the plain, under a freezing level of 2,770 m, and stays until Play.
   - Play Lone summit at 0 °C for 40 seconds, and pick Cap cloud. Twenty seconds later, its white still runs down to about 2,000 m. That snow is melting, so the rule allows it, but it's the false snow line that the ticket complained of.
   - Pause on Empty plain, and pick Winter hill. Snow is 0, though a page that opens on that hill has snow on 22 columns.
3. **Should snow show on ground that's dug out during a pause?** Play Winter hill for 20 seconds, pause, and flatten it. The plain is white, 770 m below the line, though the air overhead is still freezing. README.md gives this as an exception to the 300 m rule.
4. **Do small phones matter?** At 320 by 568, the account covers half of Winter hill's lens. At 667 by 320, the toolbar covers the plain and most of that hill.

### What held

- **The account** balanced past 2^32 on a saw of 4,200 m in the dampest, warmest gale, and after each of 480 random strokes, picks, pauses and slider changes. Nothing panicked.
- **Lenses** stood still from the first picture in 38 harsh skies. Those had every layer at 96%, or a mesa, a saw, a full plateau or a peak of 4,200 m at either edge, at 0 to 30 °C. The plain made no cloud.
- **My range** survived closing the menu or "Why?" with a click or a tap outside it, a change of wind in an older tab, and going Back to an older copy of the page. Strokes went on over the toolbar and outside the window, and ended properly after a second mouse button or a Tab.
- **A pick** took about a quarter of a second, with drawing switched off. Outside the cases above, I saw no snow painted too far below the line.

I didn't try a real GPU, a real phone or another browser.
