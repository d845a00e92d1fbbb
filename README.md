# Sap Follows the Sun

This is a web page for botany students, who often assume that sap runs only one way, and for the people who teach them. It shows a vine in a dark sinkhole, with a sunbeam crossing it. Lit leaves make golden grains of sugar, and shaded leaves, roots and fruit use them. Sap runs from high pressure to low, so it turns around as the beam moves on. Tubers bank the surplus for the night.

A student can drag the beam, pinch stems, graft them together and measure the sap with gauges. The vine is a cartoon of pressure flow, and not a measured model.

## Running it

The page is written in Stet, and needs a browser that has WebGPU. Run the first of these commands in this folder, and open http://127.0.0.1:8080. The **How it works** button there lists the keys and some things to try.

    stet run      # serves the page
    stet prove    # proves the claims
    stet test     # runs the tests, which take about a quarter of an hour on a software GPU

## A first experiment

This shows the sap in the trunk turning around. The figures are the same every time.

1. Press **Pause**, and then **Start over**.
2. Press **Add a gauge**, and click the trunk just left of the vine's base, below the red leaf that stands upright. In a window of 1344 by 848, that's the pixel 614, 581.
3. Press **Step** ten times, to run ten seconds. The gauge's card counts **517** grains toward the base, and none toward the tips.
4. Click the same place to pinch the trunk, and press Step twenty times. The counts stay as they were, and the pressures are now **11.09** at the base end and **3.91** at the tip end. Which way will the sap run when you let go?
5. Click there again to let go, and press Step ten times. The card counts **485** grains toward the tips, and 1 turn.

## What's proved, and what's only tested

The three rules of SPEC.md are proved of the world that the page runs, for any gestures, any beam and any rolls of the dice:

1. Sugar made always equals sugar moving, stored and used.
2. No grain moves toward higher pressure, or through a pinched stem.
3. A tuber releases its store only when its own vein runs low.

So are the rules below that are marked, about the organs, pinches, grafts, cuts and the gauges' counts.

Most of those proofs say what may happen, so a vine that made no sugar would keep them. It's only tested that the vine does make, move and use sugar. The proofs also begin once a stem or an action has been chosen, so it's only tested that a click, a key or a button chooses the right one. The picture, the captions, the charts and the layout are only tested too. The dust, the moon, the glow and the shadows in the beam have only been looked at, and the page has only been run on Chromium's software GPU.

## The exact rules

A rule that isn't marked **Proved** is only tested. Distances on the vine are in the pixels of a window of 1344 by 848. The pointer's reach is 7 pixels in any window, or 14 for a finger.

### Sap

- **Proved:** Each tick gives each grain one move, by the pressures and pinches that the vine has at the end of that tick. A grain keeps the name of the leaf that made it, and is only gone if it was used. The ledger calls it "moving" whenever it isn't in a tuber's store, even if it's waiting in an organ or a pinch.
- **Proved:** No grain jumps from one vein to another. A grain in an open vein always moves if the pressures at its ends differ, so it turns around as soon as the other end is the lower.
- **Proved:** No grain moves into, along or out of a pinched stem. So none enters or leaves a part of the vine that's ringed by pinches. Nor does pressure get in or out: it stays between the lowest and the highest that the part had, or that its own organs' sugar makes.
- Pressure follows the sugar. Grains leave a rich organ, and divide at a fork as the sap does.
- A stem is amber while its sap runs toward the base, and teal while it runs toward the tips. It loses its color when its sap is at rest.
- **Proved:** Sap comes to rest in any part that's ringed by pinches and has only bare stems, whatever is grafted. It's only tested that this usually takes seconds.
- Sap also comes to rest where the organs' sugar is level, and after a few minutes in a vine that's kept in the dark. While none of the leaves, roots and fruit that a tuber can reach has a grain, it stops drawing sap, so its last grains leave. Those are used, or stay where the sap stops. They leave slowly if little uses them, so a part that's pinched off with a tuber and only a root or two can take over 20 minutes.

### Leaves, fruit and tubers

- **Proved:** Only a lit leaf makes sugar, and not while 40 grains are resting in it. A leaf is lit if its middle gets more than 15% of full sun, and it never wilts while it's lit. How much light the beam puts on a point is only tested.
- **Proved:** Only a shaded leaf, a root or a fruit uses sugar, and only a grain that's resting in it.
- Lit leaves make sugar in step with their light, and nothing is lit at night. Shaded leaves that get none wilt until they're fed. Tubers bank it by day, and release it at night.
- **Proved:** A fruit's count of each tint, and its list of the leaves that fed it, are exactly those of the grains that it has used since it set. It drops at its 320th grain, with their tints.
- A fruit is banded with the tints of the leaves that fed it, and rots away once it has fallen.
- **Proved:** A tuber releases a grain, and its store falls, only while its one stalk is open and low at both ends, whichever way the sap runs. Low is below the pressure that six and a half grains give a leaf, and exactly that isn't low. A tuber never banks sugar while its own end is low, it holds 800 grains at most, and nothing else stores any.

### Time and the sun

- Time passes in ticks, 60 to a second. A day and a night take 108 seconds.
- A drag through the air moves the beam, and so do the arrow keys. At night, that brings back the sun. **Hold the sun** (H) stops it, and N or its button skips to night or to morning.
- **Pause** (K) stops the sun, the grains and the gauges, and all else still works. A move of the beam, or a skip, waits until time runs.
- **Proved:** The page's clock and **Step** (L) change the vine only by whole ticks. Each beat of the clock runs exactly one tick, or does nothing during a pause. Step runs exactly 60, and leaves the vine paused.
- **Proved:** Start over removes the gauges and keeps a pause.

### Pointing

- Pointing at a leaf traces its grains, and pointing at a fruit or a tuber outlines the leaves that fed it. The more of a tuber's store a leaf made, the stronger its outline is. A faint clip shows the stem that a click would pinch, and a click on a pinched stem or its clip lets it go.
- The middle of a stem or a graft belongs to it, even under a graft or another clip. That spot is 12 pixels across, and stays put as the vine sways. Where two overlap, the nearer middle wins. Fruit and tubers keep their clicks, except under a clip, but none ever covers the middle of one of the vine's own 169 stems. So each of those can be pinched and let go, by a click or by the ring, with twelve grafts over it.
- **Proved:** Within 4 pixels of a stem's middle, only a middle that's as near, or a fruit or a tuber in the pointer's reach, can take the pointer from that stem. Where the middles and the fruit lie is only tested.
- Elsewhere the pointer finds the part that's drawn in front, as it has swayed, wilted or swollen. That's checked against the shaders' own outlines, and within 2 pixels of an edge either part may answer. Twine is its graft's, and a clip its stem's. Grains and tendrils don't count, and a fallen fruit only hides the leaves behind it. If the pointer is on nothing, it takes the nearest part in its reach.
- The page follows one finger at a time.
- With no mouse, W, A, S and D move a ring that points, and that snaps to each stem's middle as it passes. P pinches, G begins a graft and ties it on, X cuts one, M sets a gauge, and Escape puts the ring away.
- A double click or tap keeps to the card, the guide or the rest of the page, whichever it began on, so it removes one gauge at most. That goes for any press within half a second and 30 pixels of the last, in any window.

### Pinches, grafts and tools

- **Proved:** A click pinches or lets go of just the chosen stem. A click that's meant for a gauge or a cut pinches nothing, even if it's refused.
- **Proved:** A drag from stem to stem grafts just one open stem between two joints, unless they're the same, they're already joined or the vine has twelve grafts. It starts at a joint of the stem that was pressed, and over another stem it only snaps to one of that stem's joints.
- **Proved:** No gesture changes the ledger, a fruit or a pressure, and none but a cut changes a grain. Pointing, moving the beam and every button but Step and Start over leave the whole plant as it was, until the next tick.
- **Add a gauge** and **Cut a graft** each pick up a tool, which the next click or tap on a stem or a graft uses up, even if it's refused. A click anywhere else, Escape, the same button or the other tool's button cancels it. A drag works as usual and doesn't cancel, and P cancels and pinches.
- The caption explains each refusal of a graft, a gauge or a cut. The reason stays until the pointer is out of reach of where it was let go, and on another part of the vine. Any other press or button ends it too.

### Cuts

- **Proved:** A cut takes off just the chosen graft, with any pinch. Every other stem stays, with its own pinch, and each gauge stays on its own stem, with its readings.
- The graft leaves the picture at once, with its twine and any clip, even during a pause. It no longer counts among the twelve, and its two joints can be grafted again.
- **Proved:** Each grain in a cut graft goes to the joint at its lower-pressure end, or to the nearer end if they're level, and keeps the name of its leaf. No other grain moves. So a cut lets no sugar in or out of a part of the vine that's ringed by pinches, or one whose only open way in is a gauge's stem.
- **Proved:** A cut is refused in just these three cases, and then the plant and the gauges are as they were:
  - The stem is one of the vine's own.
  - The graft has a gauge. That has to be removed first, so that a slip loses no readings.
  - The graft is pinched, with grains in it. It has to be let go first, since they would otherwise be lost or leave a pinched stem.

### Gauges

- **Proved:** There are three gauges at most, and one to a stem or a graft. A new one starts from 0, takes the first free letter of A, B and C, and is refused only if its stem has one or there are three.
- Each gauge has a card, and a tag by its stem, which takes no clicks.
- **Proved:** In each tick, a card's two counts take in each grain that passes its stem's middle once, the right way, and nothing else. Exactly at the middle is the tip side, and a grain that turns back counts each time. It isn't proved that a pinch or a new graft leaves the counts alone.
- The counts are toward the base and toward the tips. On a graft they're "back" and "forward". Forward is the way that it was dragged, which an arrow shows, and stands for "toward the tips" throughout.
- **Proved:** Where a gauge's stem is the only open way into a part of the vine, each tick's grains in less grains out is exactly what that part gained, plus what it used, less what it made. The part reaches to the middle of that stem, and of any pinched one that leads into it.
- Five grains in a row one way set a gauge's direction. Each change of that direction is a turn, and the first setting isn't.
- A card shows the pressure at each end, even behind a pinch, in the unit where a tuber's low mark is 6.50.
- **Proved:** A pressure is rounded to the nearest hundredth, and a half rounds up.
- A card's chart has the last 216 finished seconds and the one that's under way. Amber bars go up for grains toward the base, and teal ones down. It shades each second that ended at night, and marks each pinch, letting go, graft and cut on the vine, even from before the gauge was set. Seconds are the vine's own, numbered from 1 since the page opened or started over. A gauge that's set partway through one has just the rest of it.
- **Zero** clears the counts, the turns and the direction, and leaves the chart. **Remove** frees the letter.
- **Proved:** Setting, zeroing or removing a gauge, and pausing, leave the plant and the sun as they were. Two vines that differ only in their gauges and their pauses are still alike after a tick.
- **Save readings** downloads a CSV file that has a row for each finished second on each chart, by second and then by letter. Its pressures are those at the second's end. The chart and these rows are counted separately from the card's two counts. The file's heading is `second,gauge,toward_base,toward_tips,base_pressure,tip_pressure`.

### The layout

- The nine buttons are on the screen, and cover neither the vine nor a card. That's tested by touch and by mouse, in over 200 sizes of window from 480 by 260 up. In a wide window they shrink to keep clear, so on a small phone they're only about 25 pixels tall. The exception is an upright window that's under about 600 pixels tall, or 750 if it's nearly square. There the legend or the upper buttons can lie over the roots. Cut a graft is tested to stay clear in two such sizes.
- A window that's under 1240 by 620, or taller than it's wide, shows one gauge's card at a time. At 1344 by 848 and seven other sizes, no card covers the vine, the ledger or another card. But on a phone that's on its side, or in a small window such as 640 by 600, the card can cover part of the vine, and takes the clicks there.

### Keeping going

- **Proved:** Each node lists just the veins that meet there, once each. There's a site for each node and a stem for each vein, and each grain is at a place that exists.
- **Proved:** Starting the world, ticking it, a gesture, a button and working out the ledger, the caption, the cards' figures and the readings never panic, short of 2^63 ticks or grains. A tick always ends.
- **Proved:** No index, sum or range fails in the page's own drawing code either, with one exception: the stems' shader checks at run time that the GPU asks for a stem that exists. A panic inside Stet's graphics or widgets isn't ruled out, and nor is running out of memory.

## Other limits

- The picture can't be zoomed, so stems are small on an upright phone.
- Leaves don't shade each other, so a leaf in another's shadow can be a feeder. A wilted leaf's light is measured where it stood upright.
- A reload loses pinches, grafts and gauges, and Start over doesn't ask first.
- At dawn or dusk, an arrow key can move the beam the other way.
- Space repeats the button that was last pressed, even Start over.
- The letter keys need a Latin layout.
- A stem or a joint has room for any number of grains. So hundreds can gather behind a pinch, where they're drawn on top of each other.

## The code

The code is in site/src, and the wide and tall layouts are at the end of site/style.css. Start with rules/laws.stet, which states the laws of motion, and rules/sap.stet, which has the ledger.

| Where | What |
|-|-|
| rules/ | Pressures and grains, in whole numbers. pressure.stet works out each pressure, and moves.stet each grain's move |
| rules/parts.stet, books.stet, stillness.stet | For the proofs: what "ringed by pinches" means, the books that a gauge must agree with, and why bare stems come to rest |
| plant/ | The vine's shape, and when its organs make and use sugar. tick_laws.stet says what a whole tick may do |
| world.stet, sun.stet | Time, the beam, and what each gesture and button does, with the laws that they keep |
| hand.stet, pointing.stet, ring.stet | The pointer's gestures, what's under a point, and the keyboard's pointer |
| gauges/ | The gauges, and their tags, cards, charts and readings |
| draw/ | The shaders, which scene.stet puts together, and their outlines, which the pointer goes by |
| app.stet, panels.stet, commands.stet | The page, its buttons and its keys |
| readout.stet, captions.stet, tracer.stet | The page's figures and words, and the leaves that it picks out |
| clicks.stet, tools.stet | Which clicks are ignored, and which put the tool down |
| testing/, world.fakes | The tests' named places, and their helpers for a Plant, a World, the page and the picture |

A module's tests are beside it. Those that span several are in a file named for their subject, such as cuts.tests or layout.tests.

Some things look like copies, and must stay apart from the code that they check, since one slip would otherwise change both. They are laws.stet, tick_laws.stet, `World.can_cut`, `Vine.can_graft`, and the tests' own painting of the vine, in painting.tests.

The page uses Stet's look, icons, dialog, tabs and shortcuts. Stet has no part for charts, so those are plain SVG. It leaves out tooltips and toasts, since what it describes is in the canvas and changes all the time, so one caption does that job. It leaves out extra/zoomable, whose drags and arrow keys would take the place of the beam's.
