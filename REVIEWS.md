# Reviews

Bugs 1 to 5 below have since been fixed, and README.md has the owner's answers to the questions.

## 2027-01-08, after "Cut a graft off"

Two bugs, both in how the page takes a click. Neither breaks a law of the grains.

Unless a size is given, pixels are in a window of 1344 by 848. Each case begins with Pause and then Start over. "The three gauges" are A at 614,581, B at 662,496 and C at 593,692.

### Bugs

**1. Where one card shows at a time, a double click on Remove loses a second gauge and its readings.**

- Input: set the three gauges, step 30 seconds, and resize the window to 1180 by 820. C's card shows. Double-click its Remove.
- Right answer: C goes, and A and B stay, as they do in a window that shows all three cards. The student only chose C, and nothing brings a gauge's readings back. README.md has a cut refuse a gauged graft "so that a slip loses no readings".
- What it did: it removed both C and A, with no warning. Save readings had 30 rows for each gauge before, and only B's afterward. It's the same at 390 by 800.

**2. If the mouse slips a little during a click that's refused, the caption doesn't explain the refusal.**

- Input: press Cut a graft. Press the mouse at 1000,611, on one of the vine's own stems, and let go at 1002,611.
- Right answer: "This is one of the vine's own stems. Only a graft can be cut.", as it says when the mouse keeps still. README.md and the ticket say that a refusal is explained in the caption.
- What it did: the click was used up, and the caption said "The sap here runs toward the tips. Click to pinch it, or drag to graft." So a student who tries again pinches the stem. A fourth gauge's refusal is lost in the same way. Of 3,000 random clicks on stems, each with a slip of 2 pixels, 171 lost their explanation.

### For the owner to decide

- **Should a pinched graft that holds grains be cut?** The ticket says that a graft comes off with "any clip", and gives only two refusals. README.md adds a third, which is the usual case and not a rare one: the ticket's graft held grains at the end of every second for two days. Make it, step 10 seconds, pinch it and cut it, and it's refused. The caption says to let it go first, and that works. But unless the vine is paused, sap then runs through it until it's cut.
- **Should a card cover the vine in more windows than a phone's on its side?** That's the only size that README.md warns of. At 640 by 600 the card hides the leftmost tuber altogether, and at 768 by 730 part of it. On an upright phone of 375 by 553 it covers the top leaves, and the buttons lie over the tubers.
- **Should the right arrow ever move the beam left?** Step 49 seconds, to dusk, hold the sun, press the right arrow and step. The sun goes back two seconds, to full strength, and the beam moves left.
- **Two limits that you've accepted can still hurt.** A reload or Start over loses every reading without asking, and Start over is right under Add a gauge. And with the sun held and every dependent and tuber pinched off, over 11,000 grains gather, 1,621 of them in one place. That levels off within 20 minutes.

### What else was tried, and held

In Chromium, on its software GPU:

- L, X and Escape while the guide is open, a graft dragged across a card, and the GPU lost during a pause with a cut waiting.
- 40 sizes of window, with three gauges. No card covered a button or the ledger, and Cut a graft covered none of the vine.

On the world alone, without the page:

- Each of the 4,656 pairs of joints that can be grafted. The pointer can reach every such graft, to cut it.
- 18,000 random gestures, keys and buttons, with 1,237 cuts. Each cut took off one stem and kept the ledger. Each gauge stayed on its stem, and its bars added up to its counts.
- The proved rules, by a separate check of every grain over 30,000 ticks and 156 cuts. None went uphill or through a pinch, no tuber released unless it was low, and each gauge counted just what passed.
- Four hours of the vine's time, among random grafts and pinches.

In a scratch copy, `stet prove` refused an extra tick of the plant that was planted in the page's clock. It passed five other planted slips, which are in parts that have no claims: a press that ignores the stems' middles, a Cut a graft button that sets a gauge, a Pause that doesn't pause, a pinch that removes every gauge, and a chart that counts every grain one way.

## 2027-01-08, a second look

Three more bugs, each seen in the built page in Chromium. None breaks a proved rule. The code hasn't changed since the review above, so its two bugs stand. Pixels and the start of each case are as they are there.

### Bugs

**3. On a small phone that's on its side, Start over lies over the vine, so a tap on a stem loses everything.**

- Input: use a touch screen of 667 by 331, such as Chromium's emulated one, where `(pointer: coarse)` matches. Set a gauge on the trunk, and step 10 seconds. Tap 450,138, which is the middle of a stem of the teal cane, and shows through the buttons.
- Right answer: the stem is pinched, as it is by a mouse in a window of that size. README.md only warns of buttons over the vine in an upright window, and a test says that none lies there at 667 by 320.
- What it did: it started over, without asking. The gauge and its count of 517 were gone, and the ledger went from 4,394 back to 3,100. So did a tap on the stem at 513,143 in 740 by 360, and on the leaf at 451,138 in 667 by 375. Buttons also cover stems or leaves at 568 by 320, 740 by 280 and 750 by 342, but only on a touch screen.

**4. In a grafted loop that's pinched off, the sap may never come to rest, and a gauge there counts thousands of grains.**

- Input: step 10 seconds, and drag a graft from 152,717 to 344,727. Pinch 314,634, 125,728, 344,752 and 265,700, which leaves a loop of bare stems with no leaf, root tip, fruit or tuber. Step 60 seconds, set a gauge at 255,667, and step 60 more.
- Right answer: 0 each way, as it reads after the same steps without the graft. Nothing in the loop makes or uses sugar, and README.md says that "sap comes to rest where it has nowhere to go".
- What it did: it read 720 each way, with 7.61 at both ends, and 7,200 each way after ten minutes. The saved readings ended with rows such as `670,A,12,12,7.61,7.61`. While the vine ran, that stem's caption kept changing among "is still", "runs toward the base" and "runs toward the tips".
- A worse case: step 20 seconds, graft 598,568 to 701,600, pinch 580,561, 719,588, 657,597, 666,638 and 599,553, and step 60. A gauge at 647,605 then counts 40 grains a second each way, which is like the trunk by day.
- Of the 212 loops that one graft and at most five pinches can close off, 24 weren't at rest 30 seconds later. In most of those, the gauges would have shown nothing.

**5. Where two grafts cross, a click on the front one can cut the one behind it. The pointer mistakes leaves too.**

- Input: drag a graft from 521,376 to 672,508, and another from 521,414 to 685,432. The first is drawn over the second. Press Cut a graft, and click 570,404, which is on the first, and far from either's middle.
- Right answer: the first is cut. README.md says that away from the middles "the pointer finds the front one of the parts that overlap", and the ticket that a cut takes off only the graft that was chosen.
- What it did: it cut the second. Nothing in the picture shows beforehand which graft a click would cut.
- In the same way, pointing at 320,538, on a pink leaf that nothing overlaps there, says "This red leaf…" and traces the leaf below it. At 408,604, on the front one of two red leaves, it traces the one behind.

### For the owner to decide

- **Should a thirteenth graft's refusal stay in the caption?** It only shows while the graft is held over a joint. On letting go, the caption says "Click to pinch it, or drag to graft", so a quick drag seems to fail for no reason. A refused cut or gauge is explained afterward.
- **Should Start over keep the keyboard's focus?** Click it, set a gauge with the ring, step with L, and press Space, as one might to pause. It starts over again, and the readings are lost.
- **Should the keys work in another alphabet?** With a Russian layout, the L key doesn't step. With Caps Lock it does.

### What else was tried, and held

In Chromium, on its software GPU, mostly with the draw calls skipped for speed:

- 33 sizes of window, by mouse and by touch. Apart from bug 3, no button covered the middle of a stem or an organ.
- Two fingers at once, a right click, a drag after Select All, and a graft let go outside the window or on Start over.
- An arrow key and N while the guide is open, and a real download of the readings.
- A window that's 1 pixel wide or tall, and a screen of 8,960 by 5,040 device pixels.
- Three minutes in real time with three gauges. The clock kept pace, and the script's heap stayed near 5 MB.

On the world alone, without the page:

- Four days untouched. Every leaf was lit at some time, and every fruit ripened at least five times.
- Two of the guide's experiments. Holding the sun on each of five canes grew fruit of one color, and the pinched trunk's pressures foretold which way its sap ran.
