# Reviews

## 2027-01-09, second review, at 178fded

This one looked where the review below didn't. It found three bugs, and none of them loses a saved drawing. Places are in the sheet's units, and "the comb" is the ticket's.

### Bugs

1. **A double click on a button that goes away draws on your own drawing.**
   - Input: at 1280 by 800, draw the comb, open the link of the ticket's case 6, and double-click Back to my drawing.
   - Right: the comb as it was. By README.md, "Opening an egg never changes your sheet, your last drawings, your ink or your Undo… until you choose to replace your drawing".
   - Seen: the comb has gained a dot where the button was, on a thread. It's saved, and says "5 strokes in 3 generations". Undo takes the dot off, but anything that was waiting for Redo is gone for good.
   - A double click on Close leaves a dot too, in both the Send dialog and the plate's. So does one on the left end of Keep it, at 1920 by 1080 or as a double tap on a phone. Placing the egg by a double click leaves a dot that's hidden under the egg, and is counted.
2. **An egg within all the limits freezes the page for a minute, and then breaks it.** It has to be written on purpose, as README.md says that anyone can. No hand-like scribble that was tried came near.
   - Input: a link with the egg at (0, 100) and one stroke of 11,692 points. They are (-3, 0); 5,800 that alternate between (-4, -2) and (-4, 2); a line from (-4, 0) through (-60, 100) and (60, 100) to (4, 0), with points about 4 apart; 5,800 that alternate between (4, -2) and (4, 2); and then (4, 0) and (1, 0).
   - Right: it opens in seconds, or it's refused and whatever was showing stays. The slowest egg in README.md takes 5 seconds.
   - Seen: the tab is frozen for 55 to 60 seconds, and then says "Something went wrong", with an uncaught "RangeError: Invalid array length". The sheet is blank, there's no Back to my drawing, and the link stays in the address. The browser's Back gets out of it, and the saved drawing is unharmed.
   - With 4,000 in place of each 5,800, it opens after 18 seconds. After Keep it, a reload takes 13.
3. **On a slow device, a curve that's added to a large plant is saved as a polygon.** This was seen with Chromium's processor slowed four times and no GPU, and not on a real phone.
   - Input: on the first fern, draw a circle of radius 150 in 0.8 seconds, as 100 moves of the pointer.
   - Right: a circle, since the pen only "smooths the pointer's trail a little". On a blank sheet, slowed just as much, it's within 1 unit of one.
   - Seen: at 1280 by 800 and double density it has straight sides and plain corners, and is up to 14 units off. On a nearly full sheet it's 41 off, and by touch at 390 by 844 it's 32 off on the fern. In the mouse's runs the browser had passed on all 100 positions. At full speed it was never more than 3 off.

### For the owner to decide

1. **On a phone, a tap that slips by a pixel and a half counts as a stroke.** A tap on a half-open plant is meant only to bring the drawing back. At 390 by 844, with the comb paused and the Eraser picked, a tap at (0, -150) that slips that far erases the stem, and with the Pen it leaves a speck. Undo mends both. The Eraser is also hard to aim there, since a tap 5 pixels from a line misses it.
2. **A double click on one of Your last drawings can bring back the wrong one.** The list is reordered by the first click. With one drawing kept, the second click puts back the one that was on the sheet, so the button seems to do nothing.

### What was tried

It was the released page in Chromium, with mouse, touch, stylus and key events. Nothing else went wrong in these:

- **Figures.** The eight-stage plates of ten, among them a house, a sun, a spiral, a star, looped handwriting and a lone dot. Sixteen figures kept their counts of generations and loops when their strokes were shuffled and reversed. Cutting four loops at 40 places each changed the count of beads in just five cuts, by one.
- **Turns.** In 40 random drawings of up to a dozen strokes, the slider had a step for every turn.
- **Time.** Twenty colored-in spots of about 3,000 points each opened in under half a second.
- **Layout.** Eleven windows from 320 by 568 to 1366 by 657, phones on their sides among them, with a visit's long note, a last drawing, the generations' key and both dialogs. With the Pen picked, every control could be reached.
- **Keys.** After the slider, the switch, a dialog, a visit and a button that has become disabled, with capitals, and Undo on a Russian keyboard.
- **The rest.** Storage that's blocked, a stroke on a scrolled page, the right button, and a link that's the same after a reload though its drawing has a -0.0.

## 2027-01-09, at 84ad762

Two small bugs were found, and neither loses anything. The first two questions for the owner matter more than they do. Places are in the sheet's units, with y pointing down.

### Bugs

1. **On a phone that's 320 wide, Redo is cut off by the sheet's edge.**
   - Input: a touch screen of 320 by 640. Pick the Eraser, erase a stroke and press Undo.
   - Right: Redo shows whole, as it does from 360 wide. It's a phone's only way to redo, and the page's tests take 320 as a width that it fits.
   - Seen: only a blank 10 of its 40 pixels show, with no icon, and a swipe doesn't bring it in. The Knife leaves 20, and the Pen or the Egg 28.
2. **A twig doesn't get the parent that README.md gives it.**
   - Input: draw a stem from (0, 300) to (0, -300), a bough from (0, 0) to (300, 0), and a twig from (150, 0) across the stem to (-100, -200). Place the egg at (0, 300).
   - Right, by README.md: "Among the strokes that it touches, an older one is preferred, wherever it was begun." The stem is older than the bough, both as drawn and by generation, so the twig hangs from the stem, for 2 generations.
   - Seen: "3 strokes in 3 generations, with 1 loop opened". The twig hangs from the bough. That looks natural, so it may be the sentence that should change.

### For the owner to decide

1. **In a face with a nose, the smile opens second, though it was drawn last.** That's the very wish in the ticket. Draw a head of radius 300 round (0, 0), eyes of radius 25 at (±110, -90), a nose through (0, -30), (-25, 50) and (15, 55), and last a smile from (139, 100) round by (0, 180) to (-139, 100). With Open in the order drawn on, the order is head, smile, nose, eye, eye, whether the egg is at the chin, the top or the side. Without the nose the smile is last. No feature touches another, but the nose hangs from the smile by a thread, and the eyes from the nose. README.md allows this, and the ticket says that the switch may not change parents. But the page gives no warning. Should it?
2. **Copies of one drawing push the others out of Your last drawings, for good.** README.md says only that it keeps the latest four.
   - With A on the sheet and B, C and D kept, add a stroke or two to A, press Fern, and bring A back. After three rounds the four are B and three versions of A. C and D are gone.
   - With A on the sheet and B, C, D and E kept, bring back E. D is gone, and E is both on the sheet and in the list. Undo doesn't return D.
   - From that same start, press Keep it in a visit, and then Undo. E is gone, and A is both on the sheet and in the list.
3. **Undo stops after 100 steps.** Of 110 strokes, it took back 100. README.md says that it lasts until the page is closed or another tab changes the drawing, and a sheet holds 500 strokes.
4. **Closing a line can drop a lot of ink.** Draw a petal through (0, 0), (-80, -150), (0, -320), (80, -150) and (0, 0), and without lifting go on into a spiral of five turns round (0, 0), out to a radius of 28. All of the spiral is dropped, which is 438 of the line's 1,153 units. README.md allows this, and it shows as you draw.
5. **A damaged link isn't always noticed, and a sound file isn't always opened.** A link that has lost all of its text after the `#` gives no message, and a newcomer sees the fern hatch as if it were what was sent. A file that has gained a line break at its end is refused as damaged.

### What was tried

It was the built page in Chromium, in real time, with mouse, touch and key events.

- **The proved rules, on the lines that the canvas was given.** In 1,200 random drawings, with the switch on and off, strokes kept their lengths, the last frame was the drawing, and the switch changed neither the coil nor the beads. Six rings had no bead on their own edge. In the three plainest, it was further along two lines that overlap. In 150 of the drawings the coil was checked against its shell, and fitted.
- **Large drawings.** Dense scribbles, grids, retraced lines and 500 loose dots each opened in under 2 seconds. Three full or nearly full sheets hatched in 9 to 14.6 seconds, with the switch on or off.
- **Saved work.** Two tabs, a frozen tab, a page restored by Back, full storage, a full sheet, and keys while a dialog is open.
- **Eggs.** Cut and changed links, Back through several, odd notes up to and past the limit, the same file twice, an empty file, a folder, a drop on a dialog, and a cut far past the end of its loop, which was then kept and reloaded.
- **The rest.** A saved plate with the longest title, a second finger during a stroke, and a stroke dragged off the sheet.
