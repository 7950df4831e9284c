# Reviews

## 2027-01-09, at 84ad762

Two small bugs were found, and neither loses anything. The first two questions for the owner matter more than they do. Places are in the sheet's units, with y pointing down.

### Bugs

1. **On a phone that's 320 wide, Redo is cut off by the sheet's edge.**
   - Input: a touch screen of 320 by 640. Pick the Eraser, erase a stroke and press Undo.
   - Right: Redo shows whole, as it does from 360 wide. It's a phone's only way to redo, and the page's tests take 320 as a width that it fits.
   - Seen: only a blank 10 of its 40 pixels show, with no icon, and a swipe doesn't bring it in. The Knife leaves 20, and the Pen or the Egg 28.
2. **A twig doesn't get the parent that README.md gives it.**
   - Input: draw a stem from (0, 300) to (0, -300), a bough from (0, 0) to (300, 0), and a twig from (150, 0) across the stem to (-100, -200). Place the egg at (0, 300).
   - Right, by README.md: "Among the strokes that it touches, an older one is preferred, wherever it was begun." The stem is older than the bough, both as drawn and by generation, so the twig hangs from the stem, for 2 generations.
   - Seen: "3 strokes in 3 generations, with 1 loop opened". The twig hangs from the bough. That looks natural, so it may be the sentence that should change.

### For the owner to decide

1. **In a face with a nose, the smile opens second, though it was drawn last.** That's the very wish in the ticket. Draw a head of radius 300 round (0, 0), eyes of radius 25 at (±110, -90), a nose through (0, -30), (-25, 50) and (15, 55), and last a smile from (139, 100) round by (0, 180) to (-139, 100). With Open in the order drawn on, the order is head, smile, nose, eye, eye, whether the egg is at the chin, the top or the side. Without the nose the smile is last. No feature touches another, but the nose hangs from the smile by a thread, and the eyes from the nose. README.md allows this, and the ticket says that the switch may not change parents. But the page gives no warning. Should it?
2. **Copies of one drawing push the others out of Your last drawings, for good.** README.md says only that it keeps the latest four.
   - With A on the sheet and B, C and D kept, add a stroke or two to A, press Fern, and bring A back. After three rounds the four are B and three versions of A. C and D are gone.
   - With A on the sheet and B, C, D and E kept, bring back E. D is gone, and E is both on the sheet and in the list. Undo doesn't return D.
   - From that same start, press Keep it in a visit, and then Undo. E is gone, and A is both on the sheet and in the list.
3. **Undo stops after 100 steps.** Of 110 strokes, it took back 100. README.md says that it lasts until the page is closed or another tab changes the drawing, and a sheet holds 500 strokes.
4. **Closing a line can drop a lot of ink.** Draw a petal through (0, 0), (-80, -150), (0, -320), (80, -150) and (0, 0), and without lifting go on into a spiral of five turns round (0, 0), out to a radius of 28. All of the spiral is dropped, which is 438 of the line's 1,153 units. README.md allows this, and it shows as you draw.
5. **A damaged link isn't always noticed, and a sound file isn't always opened.** A link that has lost all of its text after the `#` gives no message, and a newcomer sees the fern hatch as if it were what was sent. A file that has gained a line break at its end is refused as damaged.

### What was tried

It was the built page in Chromium, in real time, with mouse, touch and key events.

- **The proved rules, on the lines that the canvas was given.** In 1,200 random drawings, with the switch on and off, strokes kept their lengths, the last frame was the drawing, and the switch changed neither the coil nor the beads. Six rings had no bead on their own edge. In the three plainest, it was further along two lines that overlap. In 150 of the drawings the coil was checked against its shell, and fitted.
- **Large drawings.** Dense scribbles, grids, retraced lines and 500 loose dots each opened in under 2 seconds. Three full or nearly full sheets hatched in 9 to 14.6 seconds, with the switch on or off.
- **Saved work.** Two tabs, a frozen tab, a page restored by Back, full storage, a full sheet, and keys while a dialog is open.
- **Eggs.** Cut and changed links, Back through several, odd notes up to and past the limit, the same file twice, an empty file, a folder, a drop on a dialog, and a cut far past the end of its loop, which was then kept and reloaded.
- **The rest.** A saved plate with the longest title, a second finger during a stroke, and a stroke dragged off the sheet.
