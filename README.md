# Drawings That Uncurl

This is a web page on which whatever you draw is rolled up into an egg. The egg then hatches, and the drawing unfurls branch by branch, like a fern or a strange fungus. You can scrub through the unfolding, save its stages as a botanical plate, or send the egg for a friend to hatch. There's no server, so your drawings stay in your browser.

## Hatch a first drawing

The page is written in Stet, whose pages are experimental. Run this in the project's folder, and open http://127.0.0.1:8080, where a fern hatches.

    stet run --watch

1. Press **Draw your own**, and draw a stem from the bottom of the sheet to the top.
2. Draw three twigs that each start on the stem, and don't touch each other.
3. Press **Place the egg**, and then press the foot of the stem. The side column now says "4 strokes in 2 generations".
4. Press **Hatch**. The drawing rolls up, the egg cracks, and the stem uncurls, followed by its twigs from the lowest up.
5. Drag the slider to see any moment again.

From there, **Color by generation** shows what the page thinks grows from what, and **Open in the order drawn** has the strokes take turns, so that you can save the best for last. **Make a botanical plate** sets 4 to 8 stages in a row, in any of the three inks, and saves them as a PNG. **Send this egg** makes a link or a file. You can also start from one of the four specimens, which grow a little differently each time.

The tools are the **Pen** (P), the **Egg** (G), the **Eraser** (E), which takes whole strokes, and the **Knife** (K), which moves the place where a loop opens. H hatches or pauses, Escape drops the stroke in hand, and Ctrl+Z undoes. Using a tool needs a mouse, a pen or a finger, and everything else has a key or a button.

## How a drawing becomes a plant

A *stroke* is a chain of short, straight *segments*, with a *joint* between each and the next. A joint's *curl* is how far it's bent from the way it was drawn. Distances are in *units*, of which a new sheet shows 1,000 along its shorter side.

Each stroke is a *branch* of a *parent*, which is another stroke or the egg. Its *attachment* is the point of the parent that it grows from, and its *root* is its own point that joins there. A dotted *thread* spans any gap between the two.

A *ring* is any ink that closes on itself, and a *loop* is a single stroke, of four points or more, that ends where it began. Both have to come apart before they can coil, and a *bead* shows where they do.

## What's proved, and what's only tested

    stet prove           # proves the claims
    stet test            # runs the tests, most of which need Chromium
    stet test --scripts  # also runs the built page in real time, which needs Python 3
    stet release         # writes the site to site/dist

### Proved

These hold for every drawing and every position of the slider, whichever order the strokes open in. Their claims are in site/src/plant.stet.

- **Every stroke has exactly one parent,** and following parents always leads to the egg.
- **Every loop is opened at a bead.** It keeps all its points, in order, and opens where the knife cut it, if it has been cut. Every bead, on any ring, is on two points that were drawn at most 5.5 units apart.
- **A branch begins opening only after its attachment has uncurled.** The branch and its thread stay fully coiled until the parent has uncurled on both sides of that point, though the parent may still be overshooting.
- **Strokes keep their lengths,** and only their joints' curls bend them. Both are exact but for rounding, of about a millionth in each segment.
- **The last frame is the original drawing,** with every point exactly where the pen left it.
- **Coils open from the egg outward.** No joint begins to open, or finishes uncurling, before the one that it hangs from.
- **Nothing opens inside the egg,** and no point moves there, though the page rocks the egg as a whole.
- **A joint overshoots by at most a fifth of its full curl.**
- **A branch always hangs from its attachment,** and the egg never moves. A root that was drawn within 4 units of its attachment stays at that distance. A longer thread may bend, but keeps its length.

These are proved of the rest of the page:

- **In the order drawn, strokes begin oldest first, but none before its parent.** A stroke goes ahead of an older one only if that one is still waiting for its parent to begin. The order changes only the timing: the parents, the beads and the coil are the very same, and each stroke is held back as a whole, with its thread (plant.stet and order.stet).
- **A sent egg's text reads back as exactly what was written.** The *text* is what a file holds, or what follows a link's `#`. It has every point to its last bit, the strokes' order, the cuts, the egg's place, whether it opens in the order drawn, the ink and the note (parcel.stet).
- **A text that's cut short anywhere, or has any one byte changed, is refused.** Each of its characters is one byte (parcel.stet).
- **The code that opens a link or a file never writes to the browser's storage,** and the page's code never uses the network (visiting.stet and app.stet).
- **Bringing back one of your last drawings loses no other** from a list of up to four. What was on the sheet goes to the list's front, unless it has no strokes or is an unchanged specimen (drawer.stet).
- **Closing a line into a loop drops no point** that's further from its start than the closing distance, which is given under Drawing (stroke.stet).
- The circles that a coil is meant to follow never get larger toward a tip (coil.stet), and the pieces that a stroke is painted in leave no gap (paint_plant.stet).

No proof rules out a panic or a hang. The proofs also rely on a few checks that would panic as the page runs: that no segment is more than 5 units across or down, that a plant has at most a million joints, and that the sines, cosines and powers in a pose or a coil are in range.

### Only tested

The proofs leave these out, so they're tested on generated drawings as well as examples:

- Each branch lies inside its parent's curl in the egg, with all that grows from it, and each coil tightens toward its tip. The whole coil fits inside the egg, and no coil leaves the view.
- A ring that isn't a loop gets a bead too. A slow model looks for rings round 64 fixed spots, each at least 10 units clear of any line. A net has exactly one bead for each ring, and a fork, a corner or a tree has none.
- A stroke is joined by a touch if it can be, and otherwise to about the nearest part of the plant, by a thread that's as long as the gap.
- Each joint opens bit by bit, does overshoot, and never coils up again.
- A plate's figures are in order, apart and at one scale.
- No drawing causes a panic or a hang, even among odd saved ones and the largest.

Every other rule in this file is only tested too, mostly by examples. That includes which of several touching strokes is the parent, how far a whole stroke swings, the rest of what the pen does, all timing, the controls, the counts, saving, Undo, doubles and visits. It also includes the egg's format and length, the refusal of a text that's too large or malformed but has the right checksum, and that the link, the file and the screen carry that very egg.

The proofs are about the points that are worked out for each frame, and not about what the canvas shows, so the tests read pixels back from the sheet and the plate. The scripts in test/ draw with the processor slowed and time eggs of piled ink, and slow/more_piles.sh times more of those.

## The rest of the rules

### Drawing

The drawing is what the pen leaves, and the line that shows while you draw is the one that stays. The pen smooths the pointer's trail a little, and follows every position that the browser reports, even while the page is too busy to paint them. Thickness and color are the page's own, and a stem is thicker the more it carries. A sheet holds 500 strokes or 12,000 points, which is about 48 times its height in ink, and the page says when it's full.

The pen closes a line into a loop if it's at least 44 units long and ends within the *closing distance* of its start. That's 6% of the length that was drawn, but at least 14 units and at most 36. A line that ends further off stays open, with all its ink, and a shorter one is a loop only if it ends exactly where it began.

- A line that stops short is joined straight to its start.
- A line that has run past its start is closed from the point where its last approach came nearest to the start, and the ink after that is dropped, however much there is. The last approach is all that was drawn since the line was last further off than the closing distance.
- A scribble that never gets further off than that keeps all its ink, and is joined from its end.

Only a line's end is ever trimmed. So in a loop with crossed tails, the join to the start runs back beside the first tail. That's still one loop with one bead, unless the tails are long and cross at less than about 70 degrees. Then the join is a bar across them, which closes a second, small ring.

### Parents and beads

A parent is found by touch, in whatever order and direction the strokes were drawn. Among the strokes that a branch touches, an earlier generation is preferred, and so is a closer touch, and so is a touch at the branch's start, or else at its end. A start counts for a little more than one generation, and for less than two. So a twig that starts on a bough and crosses the older stem can hang from the bough. One that starts on a third-generation branch and crosses the stem usually hangs from the stem by its middle, with a bead at its start, and may open before that branch.

A stroke that's joined in its middle coils from both tips. One that touches nothing hangs by a thread, which coils as a stroke does however long it is, so that the stroke is tucked in too.

A loop opens opposite its root, until the knife moves its bead. It gets a bead even with nothing inside it, as a scribbled dot does, or a twig that's drawn out and back. Any other ring opens where its lines touch without being joined, and the knife can't move that. The egg closes a ring too, if it touches two strokes that meet further off. Such a ring gets no bead if it's tiny, or if it's only a *seam*, whose two sides are never more than 10 units apart, as when a line turns sharply or goes back over itself.

Rings that close very near each other share one bead. The page's count of loops is of beads, so four petals that are drawn in one stroke from one spot can be "1 loop opened".

### Hatching, and the order drawn

The view moves in on the egg and draws back as the plant grows, and the strokes themselves never scale. The longest unfolding takes about 14.5 seconds from the closed egg.

Whatever is nearest the egg opens first, unless the switch **Open in the order drawn** is on. Then each turn goes to the oldest stroke that grows from the egg or from a stroke that has begun, and the others wait until it can begin. Hatch, the slider and the plate all follow the switch, and the count beside the slider is of the strokes that have begun.

- Strokes may overlap, and each opens in its usual way once it has begun. In a drawing of up to a dozen, the turns are at least a quarter of a second apart, and the slider has a step for each. More strokes follow each other more closely.
- A thread uncurls in time for its stroke's turn. It isn't counted, so a long one may start while older strokes are still to begin.
- The stroke that you drew last begins last, unless others grow from it, even by a thread. So if a face's nose hangs from its smile, the smile begins first. The page gives no warning of that, but Color by generation shows it.

The switch belongs to the drawing, and goes wherever that's saved, sent or kept. It's off for a new sheet or specimen. Flipping it shows the drawing fully open, is one step of Undo, and counts as changing a specimen. It's disabled while there's nothing to hatch, and keeps its setting if you erase every stroke.

### Saving and Undo

The drawing is saved in the browser, and opens with every point where it was. One that's off the sheet, too large, or has points too far apart gives way to the fern. **Drawings, links and files from every earlier version still open,** and any from before the switch have it off.

When a specimen, a new sheet or a kept egg takes a drawing's place, the drawing goes to **Your last drawings**, which keeps the latest four. A specimen goes there only if you've changed it, and a sheet with no strokes never does. A drawing leaves that list when it's brought back, or when the very same one is kept from a visit.

Undo goes back 100 steps, and Undo and Redo put the list back along with the sheet. They last until the page is closed, or another tab changes the drawing or the list.

### Taps and doubles

A *tap* is a press that stays within 10 screen pixels of where it began. On a plant that isn't fully open, a tap only shows the drawing again, whatever the tool. A press that goes further acts as usual, from where it began.

A *double* click or tap has a second press that begins within half a second of the first being let go, with no key or new egg in between. It's within 10 pixels of the first by mouse, or 24 by finger or stylus. The second does nothing if the first:

- took away, moved or covered what it pressed, as by opening or closing a dialog or ending a visit
- picked a tool, brought a drawing back, or pressed Hatch or Pause
- was a tap that placed the egg, erased a stroke, moved a cut or stopped the hatching

A second press on the sheet that goes further than a tap still draws, rubs or drags. Quick dots with the Pen all count, and so do quick presses of any other button that stays put, such as Undo.

### Sending an egg

**Send this egg** is enabled whenever there's something to hatch, and offers **Copy link** and **Save as file**. If the browser won't copy, the link is shown to be selected. The egg arrives exactly as it was sent, so it has the same parents, beads and order, and the same frame at every position of the slider. A link has all of it after its `#`, which no server is sent. Without a note it adds at most 100 characters to the page's address, plus 3 for each point and 12 for each stroke.

An egg can have a note of up to 140 characters as a reader counts them, so a flag or a letter with its accents is one. A longer note isn't cut, but can't be sent until it's shortened. Nor can one that piles up so many accents that it's over 14,000 bytes.

A *visit* starts when you open a link, choose a file by **Open an egg**, or drop one on the page. Of several files, only the first is tried. A visit never changes your sheet, your last drawings, your ink or your Undo, in any tab, until you choose to replace your drawing.

- The egg is closed, in the sender's ink, with the note as plain text, and waits for Hatch.
- It's a surprise until the unfolding first reaches its end, by Hatch or by the slider. Until then there's no plate, no sending and no count, not even beside the slider or in the generations' key. From then on they're about the visiting egg. Sending it on uses the ink that's showing, and a note of your own.
- Picking an ink, or giving the plate a title, changes only the visit.
- The tools, Undo and Redo are off, with their keys. The switch can't be flipped, and a press on the sheet does nothing.
- Reloading a link shows its egg closed again, and reloading ends a file's visit. Another egg replaces the visiting one, and drawing in another tab doesn't disturb it.

**Back to my drawing** shows your sheet as it now stands. So does going to the plain address, as by the browser's Back. **Keep it** puts the visiting drawing on your sheet, open, as one step of Undo. It then counts as your own, even if it began as a specimen. Your ink stays, and the note is dropped. Draw your own, a specimen or one of your last drawings ends the visit, and then acts as usual. However a visit ends, its link leaves the address, so a reload doesn't bring it back.

A damaged egg is refused whole, with a message, and whatever was showing stays. That's one that's cut short, has a character changed or added (even a line break at a file's end), holds more than a sheet allows, or isn't an egg, which goes for anything else after the address's `#`. A file of over a million bytes is refused unread. But a link with nothing left after its `#` is just the plain address, and gives no message.

### Piled ink

An egg can be written with its ink piled so that finding its rings would take minutes, yet any egg should open, and reload once it's kept, in about 5 seconds at most on a desk computer. So two searches each stop being exact after 250 million steps, which take about a second, and go on by a simpler rule. Steps are counted and not timed, so an egg has the same beads on every device.

- The search for where lines touch then looks only at the latest 8 points in each square of 6 units. Thinner ink is seen whole, but a ring that closes inside a pile may get no bead, or more than one.
- The search for seams then finds none, so a seam gets a bead as any ring does.

Neither changes a parent, a frame or a loop's bead. No drawing by hand should get that far, since some fifty thick scribbles each needed under half of the steps.

## Known limits

- The page has only been tried in Chromium, and never on a real phone. On a screen that's under 360 pixels wide, the Redo button may be cut off.
- Browsers report the pointer's moves between frames only to a page that's served by https or from the same computer, and some older ones never do. Elsewhere a slow device can leave corners in a curve.
- Hatching takes longer on a device that paints fewer than ten frames a second. With no GPU, the slowest full sheet that was tried took 15.4 seconds.
- Some chat and mail apps cut long links short, and a full sheet's has about 35,000 characters, so send a large drawing as a file.
- An egg's checksum guards only against accidents. Several changed characters could pass it, about one time in four billion. Anyone can write an egg, and nothing says who sent one.

## The egg's format

A link is the page's address, a `#` and the egg's text. A file is just that text, with no line break. A new format has to get a new label, so that these go on being read.

    egg1.CONTENTS.CHECKSUM
    egg2.CONTENTS.CHECKSUM

An egg that opens in the order drawn has the label `egg2`, and any other has `egg1`. The two are otherwise alike. So a page from before the switch still opens every egg that it would show rightly, and refuses the rest.

CONTENTS is bytes in URL-safe base64 (RFC 4648, section 5), with no padding and any spare bits 0. CHECKSUM is the CRC-32, as in zip and PNG, of all the text before its dot, in eight lowercase hex digits. Each *number* below is an unsigned LEB128: seven bits to a byte, lowest first, with the top bit set in all bytes but the last. The bytes are, with nothing left over:

1. One byte for the ink: 0 is Herbarium, 1 Cyanotype and 2 Foxfire.
2. The note's size in bytes, as a number, and the note in UTF-8.
3. The egg's place, as a point.
4. The number of strokes, from 1 to 500. Each then has a number for its cut, which is 0 for none or else 1 more than the index of the point that's cut, the number of its points, and its points. There's at least one, and at most 12,000 in all.

A *point* is x and then y, each within 4,000 of the sheet's middle, with y pointing down. It's within 5 each way of the stroke's point before it. Each coordinate is written as a move from that point's, or from 0.0 for the egg and for a stroke's first point. Moves are counted in *notches*: 0.0, 0.1, 0.2… are notches 0, 1, 2…, and -0.0, -0.1, -0.2… are notches -1, -2, -3…. The two zeros are kept apart because they can make a stroke coil different ways. A move of 0, -1, 1, -2, 2… notches is the number 1, 2, 3, 4, 5….

The number 0 says that the coordinate follows in full, as a number that has the 64 bits of its IEEE 754 double. That's for a move from or to a place between notches, which the pen never leaves. Only a drawing that was put in the browser's storage by other means can need it, and its link may then be longer than is promised above.

## The code

It's all in site/src, and each file begins by saying what it's for.

- **The plant's rules** have no vars or views, and each builds on the one before: stroke, lineage (who grows from whom), skeleton (one tree of short, stiff bones), coil, timing, order, pose and plant. coil.stet explains how the children get tucked in. beads.stet finds the beads by way of grid, contacts and seams. The lemmas are in proofs/.
- **The state** is in work (the saved sheet, Undo and the *drawer*, which is Your last drawings), visit, showing, player and pointer. studio.stet has what each control does to them.
- **The views** are put together by app.stet, and scene.stet and the paint_ files do the painting. doubles.stet has the whole rule for doubles. A new dialog goes in the `DialogFrame` of dialogs.stet, or that rule won't hear its presses.
- **Sent eggs** have their format in parcel, notch and seal, and their views in sending and visiting.
- **The tests** are in a .tests file for each subject. They share hands (using the page), labels, saves (reading what's stored), sketches and visitors. Spec functions and slow models stay apart from the code that they check, as do rings.tests, `can_be_zipped`, `model_order` and test/eggs.py.

The page uses Stet's look, icons, dialog, toasts, tooltips, shortcuts, extra/undo, and the file button and drop zone of uploads, though not its queue, since nothing is uploaded. It leaves out extra/zoomable and extra/gestures, since a drag here is a stroke, and the view is moved by the hatching and not by hand. It leaves out the menus too, since each choice has few enough options to show them all.
