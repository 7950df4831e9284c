# Drawings That Uncurl

Whatever you draw is rolled up into an egg. Then it hatches, and unfurls branch by branch like a fern or a strange fungus.

    stet run --watch    # serves the page at http://127.0.0.1:8080
    stet test           # most of the page tests need Chromium
    stet test --scripts # also runs the built page in real time, which needs Python 3
    stet prove
    stet release        # writes the site to site/dist

It's written in Stet. Stet's pages are experimental, and this one has only been tried in Chromium.

## How to use it

Press **Draw your own**, draw a stem and some branches, **place the egg** at the base, and press **Hatch**. The slider scrubs the whole unfolding. Or start from one of the four specimens, which grow a little differently each time.

- The tools are the **Pen** (P), the **Egg** (G), the **Eraser** (E), which takes whole strokes, and the **Knife** (K), which moves the place where a loop opens. H hatches or pauses, Escape drops the stroke in hand, and Ctrl+Z undoes. Drawing, erasing, placing the egg and cutting need a mouse, a pen or a finger. Everything else has a key or a button.
- **Color by generation** shows what the page thinks grows from what.
- **Open in the order drawn** has the strokes take turns, oldest first, so that you can save the best for last.
- **Make a botanical plate** sets 4 to 8 stages in a row, in any of the three inks, and saves them as a PNG.
- **Send this egg** makes a link or a file for someone else to hatch, and **Open an egg** opens such a file.

The drawing is kept in the browser. When a specimen or a new sheet takes its place, it goes to **Your last drawings**, which keeps the latest four. A specimen goes there only if you've changed it, and a sheet with no strokes never does. Bringing a drawing back is a swap: it leaves the list, and the sheet's drawing goes to the front. A visiting egg that's kept leaves the list too, if the very same drawing was there.

Undo goes back 100 steps, and Undo and Redo put the list back along with the sheet. They last until the page is closed, or another tab changes the drawing or the list. On a phone that's under 360 pixels wide, the Redo button may be cut off.

A *tap* is a press that stays within 10 screen pixels of where it began. On a plant that isn't fully open, a tap only brings the drawing back, whatever the tool. A press that goes further acts as usual, from where it began.

A *double* click or tap is a second press that begins within half a second of the first being let go, and within 10 pixels of it by mouse, or 24 by finger or stylus, with no key or new egg in between. If the first changed the tool or what's under the pointer, the second does nothing. That's so when the first:

- opened or closed a dialog, ended a visit, or otherwise took away, moved or covered what it pressed
- picked a tool, brought a drawing back, or pressed Hatch or Pause
- was a tap that placed the egg, erased a stroke, moved a cut or stopped the hatching

A second press on the sheet that goes further than a tap still draws, rubs or drags. Quick dots with the Pen all count, and so do quick presses of any other button that stays put, such as Undo.

A sheet holds 500 strokes or 12,000 points, which is about 48 times its height in ink, and the page says when it's full.

## Opening in the order drawn

With the switch off, whatever is nearest the egg opens first. With it on, the strokes take turns to begin, oldest first. Beginning is what the count beside the slider counts. Hatch, the slider and the plate all follow the switch, and either way the longest unfolding takes about 14.5 seconds from the closed egg. A device that paints fewer than ten frames a second takes longer.

- **A branch still waits for its attachment to uncurl.** That rule comes first, so a stroke that's older than its parent can't go before it. Each turn goes to the oldest stroke that grows from the egg or from a stroke that has begun, and the others wait until it can begin. So the stroke that you drew last begins last, unless others grow from it. Color by generation shows whether any do.
- **Strokes may overlap,** and each opens in its usual way once it has begun. In a drawing of up to a dozen, the turns are at least a quarter of a second apart, and the slider has a step for each. More strokes follow each other more closely.
- **A loose stroke's thread waits with it,** and uncurls in time for its turn. It isn't counted, so a long one may start while older strokes are still to begin.

The switch belongs to the drawing. It's saved with it, comes back with it from Your last drawings, and goes with a sent egg. It's off for a new sheet, a new specimen, and every drawing, link and file from before there was a switch. Flipping it shows the drawing fully open, is one step of Undo, and counts as changing a specimen. It's disabled while there's nothing to hatch, and keeps its setting if you erase every stroke. In a visit it shows the sender's choice and can't be flipped, and Keep it keeps that choice.

These must always hold:

1. The switch changes only when things open. The parents, the beads, the coil in the egg and the last frame are the same either way.
2. With the switch off, every frame is as it was before there was a switch.
3. A sent egg opens in the same order for whoever gets it.

### What's proved of the order

- **Strokes begin oldest first, but none before its parent.** A stroke goes ahead of an older one only if that one is still waiting for its parent to begin. A loose stroke has a parent too, so if a face's nose hangs from the smile by a thread, the smile begins before the nose, even if it was drawn last.
- **Only the timing changes.** The parents, the beads and the coil are the very same, and each stroke is held back as a whole, with its thread.
- **All that's proved under The rules holds with the switch on,** so a branch waits for its attachment, and the last frame is the drawing.

Those claims are in site/src/plant.stet and order.stet. The rest is only tested: how far apart the turns are, how long it all takes, that the sheet, the count and the plate follow the switch, and all of its saving, Undo and visits. With the switch off the code for turns isn't run, and a test compares one drawing's frames with numbers from before.

By hand, in Chromium with no GPU, a stem with 499 twigs hatched in order in 12.3 seconds. The slowest sheet that was tried, of 250 stems that each have a twig on the tip, took 15.4, since some of its frames were late.

## Sending an egg

**Send this egg** is enabled whenever there's something to hatch. It takes an optional note, and offers **Copy link** and **Save as file**. If the browser won't copy, the link is shown to be selected. Both hold the strokes in order, the egg's place, the knife's cuts, whether it opens in the order drawn, the ink and the note. The link has all of that after its `#`, which no server is sent. Without a note it adds at most 100 characters to the page's address, plus 3 for each point and 12 for each stroke.

A note has up to 140 characters as a reader counts them, so a flag or a letter with its accents is one. A longer note isn't cut, but can't be sent until it's shortened. Nor can one that piles up so many accents that it's over 14,000 bytes.

**A visit** starts when you open a link, choose a file by **Open an egg**, or drop one on the page. Of several files, the first is opened.

- The egg is closed, in the sender's ink, with the note as plain text, and waits for Hatch.
- It's a surprise until the unfolding first reaches its end, by Hatch or by the slider. Until then there's no plate, no sending and no count, not even beside the slider or in the generations' key. From then on they're about the visiting egg. Sending it on uses the ink that's showing, and a note of your own.
- Picking an ink, or giving the plate a title, changes only the visit.
- The tools, Undo and Redo are off, with their keys, and a press on the sheet does nothing.
- Reloading a link shows its egg closed again, and reloading ends a file's visit. Another egg replaces the visiting one. Drawing in another tab doesn't disturb it.

**Back to my drawing** shows your sheet as it now stands, and so does the browser's Back, if it leads to the plain address. **Keep it** puts the visiting drawing on your sheet, open, as one step of Undo, and what it replaces goes to Your last drawings as usual. It then counts as your own, even if it began as a specimen. Your ink stays, and the note is dropped. Draw your own, a specimen or one of your last drawings ends the visit, and then acts as usual. However a visit ends, its link leaves the address, so a reload doesn't bring it back.

**A damaged egg is refused,** with a message, and whatever was showing stays. That's a link or a file that's cut short, has a character changed or added (even a line break at a file's end), holds more than a sheet allows, or isn't an egg, which goes for anything else after the address's `#`. A file of over a million bytes is refused unread.

These must always hold:

1. An egg arrives exactly as it was sent. Every point and cut is the same, so it has the same parents and beads, and the same frame at every position of the slider.
2. Opening an egg never changes your sheet, your last drawings, your ink or your Undo, in any tab, until you choose to replace your drawing.
3. A damaged egg is refused whole. It never shows as a part of the drawing, or as a different one.

### What's proved of eggs

An egg's *text* is what a file holds, or what follows a link's `#`.

- **The text reads back as exactly what was written:** every point to its last bit, the strokes' order, the cuts, the egg's place, the switch for the order drawn, the ink and the note. That's for any drawing that can be sent.
- **A text that's cut short anywhere, or has any one byte changed, is refused.** Each of its characters is one byte. But a link with nothing left after its `#` is just the page's address, and opens with no message.
- **The code that opens a link or a file never writes to the browser's storage,** and the page's code never uses the network.

The first two are in site/src/parcel.stet, and the last is in visiting.stet and app.stet. The rest is only tested: that the link, the file and the screen carry that very egg, the link's length, that the bytes are as described below, that a text is refused if its checksum is right but it's too large or malformed, and all that happens during a visit, including that it leaves Undo and your ink alone.

Several changed characters could pass the checksum, about one time in four billion. It guards against accidents, so anyone can write an egg, and nothing says who sent one.

By hand, in Chromium, a full sheet's link had about 35,000 characters and opened in under half a second, no request carried any of it, and a 3 GB file was refused at once. Any egg should open, and reload once it's kept, in about 5 seconds at most on a desk computer. The slowest that were tried have all 12,000 points in a pile or two, and took 2 to 4. Some chat and mail apps cut long links short, so send a large drawing as a file.

### The format

A link is the page's address, a `#` and the egg's text. A file is just that text, with no line break. Later versions have to go on reading this format, so a new one gets a new label.

    egg1.CONTENTS.CHECKSUM
    egg2.CONTENTS.CHECKSUM

An egg that opens in the order drawn has the label `egg2`, and any other has `egg1`. The two are otherwise alike. So a page from before the switch still opens every egg that it would show rightly, and refuses the rest.

CONTENTS is bytes in URL-safe base64 (RFC 4648, section 5), with no padding and any spare bits 0. CHECKSUM is the CRC-32, as in zip and PNG, of all the text before its dot, in eight lowercase hex digits. Each *number* below is an unsigned LEB128: seven bits to a byte, lowest first, with the top bit set in all bytes but the last. The bytes are, with nothing left over:

1. One byte for the ink: 0 is Herbarium, 1 Cyanotype and 2 Foxfire.
2. The note's size in bytes, as a number, and the note in UTF-8.
3. The egg's place, as a point.
4. The number of strokes, from 1 to 500. Each then has a number for its cut, which is 0 for none or else 1 more than the index of the point that's cut, the number of its points, and its points. There's at least one, and at most 12,000 in all.

A *point* is x and then y, each within 4,000 of the sheet's middle, with y pointing down. It's within 5 each way of the stroke's point before it. Each coordinate is written as a move from that point's, or from 0.0 for the egg and for a stroke's first point. Moves are counted in *notches*: 0.0, 0.1, 0.2… are notches 0, 1, 2…, and -0.0, -0.1, -0.2… are notches -1, -2, -3…. The two zeros are kept apart because they can make a stroke coil different ways. A move of 0, -1, 1, -2, 2… notches is the number 1, 2, 3, 4, 5….

The number 0 says that the coordinate follows in full, as a number that has the 64 bits of its IEEE 754 double. That's for a move from or to a place between notches, which the pen never leaves. Only a drawing that was put in the browser's storage by other means can need it, and its link may then be longer than is promised above.

## The rules

### Proved

A stroke is a chain of short, straight *segments*, with a *joint* between each and the next. A joint's *curl* is how far it's bent from the way it was drawn. A branch's *attachment* is the point of its parent that it grows from, its *root* is its own point that joins there, and a *thread* spans any gap between the two.

These hold for every drawing and every position of the slider. The claims are in site/src/plant.stet.

- **Every stroke has exactly one parent,** which is another stroke or the egg, and following parents always leads to the egg.
- **Closed loops are opened at a marked point.** That's proved for a loop that's one stroke and ends where it began. It keeps all its points, in order, and opens where the knife cut it, if it has. Finding any other ring is only tested, but every mark is on two points that were drawn at most 5.5 units apart.
- **A branch begins opening only after its attachment has uncurled.** The branch and its thread stay fully coiled until the parent has uncurled on both sides of that point. The parent may still be overshooting.
- **Coils open from the egg outward.** No joint begins to open, or finishes uncurling, before the one that it hangs from.
- **Nothing opens inside the egg,** and no point moves there, though the page rocks the egg as a whole.
- **A joint overshoots by at most a fifth of its full curl.**
- **Strokes keep their lengths,** and only their joints' curls bend them. Both are exact but for rounding, of about a millionth in each segment.
- **A branch always hangs from its attachment,** and the egg never moves. A root that was drawn within 4 units of its attachment stays at that distance. A longer thread may bend, but keeps its length.
- **The last frame is the original drawing,** with every point exactly where the pen left it.

**Bringing a drawing back loses no other** from a list of up to four, and what was on the sheet goes to its front, unless that has no strokes or is an unchanged specimen. That claim is about the list, in drawer.stet. That the page saves it, and that Undo and Redo put it back, is only tested.

Two smaller things are proved too. The circles that a coil is meant to follow never get larger toward a tip (coil.stet), and the pieces that a stroke is painted in leave no gap (paint_plant.stet).

### Where the proofs stop

- No proof, including those of the order and of eggs, rules out a panic or a hang. That no drawing causes one is only tested, on odd saved drawings and the largest ones too.
- They're about the points that are worked out for each frame, and not about what the canvas shows.
- They don't say that the curls make a coil, or that it fits in the egg.
- They say what may not open yet, and that all is open at the end, but not that it opens gradually in between.
- They don't say which parent or attachment is picked, or that a mark is on a ring at all.
- They limit each joint's overshoot, but not how far a whole stroke swings.

### Only tested

These are tested on generated drawings as well as examples:

- **Each branch lies inside its parent's curl** in the egg, with all that grows from it, and each coil tightens toward its tip. That's measured from the coiled points, in the specimens too.
- **Every ring is marked,** whether it's made of several strokes or by one that crosses itself, except as Beads in piled ink says. A slow model in rings.tests looks for rings round 64 fixed spots, each at least 10 units clear of any line. A net has exactly one mark for each ring, and a fork, a corner or a tree has none.
- A stroke is joined by a touch if it can be, and otherwise to about the nearest part of the plant. Which of several touching strokes is picked has only examples.
- A thread is as long as the gap that it spans.
- Each joint opens bit by bit, does overshoot, and never coils up again.
- The whole coil fits inside the egg, and no coil leaves the view.
- A plate's figures are in order, apart and at one scale.

Taps and doubles are tested at drawn places, by mouse and by finger. Two scripts in test/ run the built page in real time: one draws with the processor slowed, and one times eggs of piled ink. slow/more_piles.sh times more of those.

The painting, controls, counts and saving have examples, and the pen is described below. The page tests read pixels back from the sheet and the plate, and compare some lines, beads and a loop's fill with the frame's points part of the way through hatching.

### Checked at run time

A saved drawing is checked as it's read, and gives way to the fern if it's off the sheet, too large, or has points too far apart. The proofs also rely on a few checks that would panic: that no segment is more than 5 units across or down, that a plant has at most a million joints, and that the sines, cosines and powers in a pose or a coil are in range.

## Beads in piled ink

An egg can be written with its ink piled so that finding its rings would take minutes. So two searches each stop being exact after 250 million steps, which take about a second, and go on by a simpler rule. Steps are counted and not timed, so an egg has the same beads on every device.

- **Where lines touch.** From then on, only the latest 8 points in each square of 6 units are looked at. Thinner ink is seen whole, but a ring that closes inside a pile may be missed, or marked more than once.
- **Whether a ring is only a seam,** with its two sides never more than 10 units apart. From then on, a seam gets a bead as any ring does.

Neither changes a parent or a frame, or the bead of a loop that's one stroke. No drawing by hand should get that far: some fifty hand-like scribbles, most of them of 12,000 points and some only 6 units across, each needed under half of the steps and kept its beads.

## How the pen closes a line

A line is closed into a loop if it's at least 44 units long and ends within the **closing distance** of its start. That's 6% of the length that was drawn, but at least 14 units and at most 36. A new sheet shows 1,000 units along its shorter side. A line that ends further off stays open, with all its ink. A shorter line is a loop only if it ends exactly where it began.

- **A line that stops short** is joined straight to its start.
- **A line that has run past its start** is closed from the point where its last approach came nearest to the start, and the ink after that point is dropped. The last approach is all that was drawn since the line was last further off than the closing distance.
- **A scribble** that never gets further off than that keeps all its ink, and is joined from its end.

The line that shows while you draw is the one that stays. A saved drawing is never closed again, so it opens with every point where it was.

It's proved, in site/src/stroke.stet, that closing drops no point that's further from the start than the closing distance. The rest is only tested: the smoothing before it, the even spacing of the points after it, the distance itself, the point that's picked, the ink between the points, that closing doesn't turn back on the approach, and that a round loop or a leaf with crossed tails has one bead.

Only a line's end is ever trimmed, and never its beginning. So if the last approach crosses the line's beginning, as in a loop with crossed tails, the join to the start runs back beside the first tail. It's still one loop with one bead, unless the tails are long and cross at less than about 70 degrees. Then the join is a bar across them, which closes a second, small ring.

## Where the brief was silent

- **The drawing is what the pen leaves.** It smooths the pointer's trail a little, and closes a line that ends near its start. You see both as you draw. It follows every position that the browser reports, even while the page is too busy to paint them. Browsers give those only to a page that's served by https or from the same computer, and some older ones don't at all. Thickness and color are the page's own: a stem is thicker the more it carries.
- **A parent is found by touch,** in whatever order and direction the strokes were drawn. Among the strokes that it touches, three things are weighed: a parent of an earlier generation is preferred, and so is a closer touch, and so is a touch at the stroke's start, or else at its end. A start counts for a little more than one generation, and for less than two. So a twig that starts on a bough and crosses the older stem can hang from the bough. One that starts on a third-generation branch and crosses the stem usually hangs from the stem by its middle, with a bead at its start, and may open before that branch. A stroke that's joined in its middle coils from both tips.
- **A stroke that touches nothing hangs by a dotted thread** from the nearest part of the plant. However long the thread is, it coils as a stroke does, so that the stroke is tucked in too.
- **A bead marks each opening.** A loop drawn in one stroke opens opposite its root, until the knife moves the bead. Any other ring opens where its lines touch without being joined, and the knife can't move that. Such a ring gets no bead if it's tiny, or if its two sides are never more than 10 units apart, as when a line turns sharply or goes back over itself. The egg closes a ring too, if it touches two strokes that meet further off. Openings that are very close share one bead.
- **A closed stroke is a loop even with nothing inside it.** A twig that's drawn out and back to its start, or a scribbled dot, gets a bead and is counted.
- **The count of loops is of beads,** and not of rings. So four petals that are drawn in one stroke from one spot can be "1 loop opened".
- **The view moves in on the egg** and draws back as the plant grows. The strokes themselves never scale, and a plate's figures are all at one scale.

## The code

It's all in site/src. The rules have no vars or views, and each builds on the one before: stroke, lineage (who grows from whom), skeleton (one tree of short, stiff bones), coil, timing, order (the strokes' turns), pose and plant. The lemmas for plant.stet and order.stet are in site/src/proofs. coil.stet explains how the children get tucked in. studio.stet has the state, drawer.stet keeps the last drawings, doubles.stet tells the second click of a double, scene.stet and the paint_ files do the painting, and app.stet puts the views together. For eggs that are sent, parcel.stet has the format, with notch.stet and seal.stet, and sending.stet and visiting.stet have the views. A visit's state is in studio.stet, and address.stet keeps its link in the address.

It uses Stet's look, icons, dialog, toasts, tooltips, shortcuts, extra/undo, and the file button and drop zone of uploads, though not its queue, since nothing is uploaded. It leaves out extra/zoomable and extra/gestures, since a drag here is a stroke, and the view is moved by the hatching and not by hand. It leaves out the menus too, since each choice has few enough options to show them all.
