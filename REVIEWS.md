# Reviews

## 2027-01-08, after "Cut a graft off"

Two bugs, both in how the page takes a click. Neither breaks a law of the grains.

Unless a size is given, pixels are in a window of 1344 by 848. Each case begins with Pause and then Start over. "The three gauges" are A at 614,581, B at 662,496 and C at 593,692.

### Bugs

**1. Where one card shows at a time, a double click on Remove loses a second gauge and its readings.**

- Input: set the three gauges, step 30 seconds, and resize the window to 1180 by 820. C's card shows. Double-click its Remove.
- Right answer: C goes, and A and B stay, as they do in a window that shows all three cards. The student only chose C, and nothing brings a gauge's readings back. README.md has a cut refuse a gauged graft "so that a slip loses no readings".
- What it did: it removed both C and A, with no warning. Save readings had 30 rows for each gauge before, and only B's afterward. It's the same at 390 by 800.

**2. If the mouse slips a little during a click that's refused, the caption doesn't explain the refusal.**

- Input: press Cut a graft. Press the mouse at 1000,611, on one of the vine's own stems, and let go at 1002,611.
- Right answer: "This is one of the vine's own stems. Only a graft can be cut.", as it says when the mouse keeps still. README.md and the ticket say that a refusal is explained in the caption.
- What it did: the click was used up, and the caption said "The sap here runs toward the tips. Click to pinch it, or drag to graft." So a student who tries again pinches the stem. A fourth gauge's refusal is lost in the same way. Of 3,000 random clicks on stems, each with a slip of 2 pixels, 171 lost their explanation.

### For the owner to decide

- **Should a pinched graft that holds grains be cut?** The ticket says that a graft comes off with "any clip", and gives only two refusals. README.md adds a third, which is the usual case and not a rare one: the ticket's graft held grains at the end of every second for two days. Make it, step 10 seconds, pinch it and cut it, and it's refused. The caption says to let it go first, and that works. But unless the vine is paused, sap then runs through it until it's cut.
- **Should a card cover the vine in more windows than a phone's on its side?** That's the only size that README.md warns of. At 640 by 600 the card hides the leftmost tuber altogether, and at 768 by 730 part of it. On an upright phone of 375 by 553 it covers the top leaves, and the buttons lie over the tubers.
- **Should the right arrow ever move the beam left?** Step 49 seconds, to dusk, hold the sun, press the right arrow and step. The sun goes back two seconds, to full strength, and the beam moves left.
- **Two limits that you've accepted can still hurt.** A reload or Start over loses every reading without asking, and Start over is right under Add a gauge. And with the sun held and every dependent and tuber pinched off, over 11,000 grains gather, 1,621 of them in one place. That levels off within 20 minutes.

### What else was tried, and held

In Chromium, on its software GPU:

- L, X and Escape while the guide is open, a graft dragged across a card, and the GPU lost during a pause with a cut waiting.
- 40 sizes of window, with three gauges. No card covered a button or the ledger, and Cut a graft covered none of the vine.

On the world alone, without the page:

- Each of the 4,656 pairs of joints that can be grafted. The pointer can reach every such graft, to cut it.
- 18,000 random gestures, keys and buttons, with 1,237 cuts. Each cut took off one stem and kept the ledger. Each gauge stayed on its stem, and its bars added up to its counts.
- The proved rules, by a separate check of every grain over 30,000 ticks and 156 cuts. None went uphill or through a pinch, no tuber released unless it was low, and each gauge counted just what passed.
- Four hours of the vine's time, among random grafts and pinches.

In a scratch copy, `stet prove` refused an extra tick of the plant that was planted in the page's clock. It passed five other planted slips, which are in parts that have no claims: a press that ignores the stems' middles, a Cut a graft button that sets a gauge, a Pause that doesn't pause, a pinch that removes every gauge, and a chart that counts every grain one way.
