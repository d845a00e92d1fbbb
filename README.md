# Sap Follows the Sun

A vine lies in a dark sinkhole, and a sunbeam crosses it. Lit leaves make golden grains of sugar, and shaded leaves, roots and fruit use them. Sap runs from high pressure to low, so it turns around as the beam moves on: a stem is amber while its sap runs toward the base of the vine, and teal while it runs toward the tips. Tubers bank the surplus, and feed the vine through the night. Each fruit is banded with the tints of the leaves that fed it, and drops when it's ripe. A day and a night take 108 seconds.

- **Drag** through the air to move the beam, or use the arrow keys. At night, that brings back the sun.
- **Click a stem** to pinch it, and click it or its clip to let it go. Shaded leaves that get no sugar wilt until they're fed.
- **A stem's middle** belongs to it, and so does a graft's, even under a graft or another clip. That spot is 12 pixels across in a window of 1344 by 848, and where two overlap, the nearer middle wins. The spot stays put as the vine sways. Fruit and tubers keep their clicks, except under a clip. A faint clip shows the stem that a click would pinch.
- **Elsewhere the pointer finds the part that's drawn in front,** as it has swayed, wilted or swollen. Within 2 pixels of an edge, in that window, either part may answer. Twine is its graft's, and a clip its stem's. Grains and tendrils don't count, and a fallen fruit only hides the leaves behind it. If the pointer is on nothing, it takes the nearest part within about 7 pixels, or 14 for a finger.
- **Drag from stem to stem** to graft them. The vine takes twelve grafts at a time, and **Cut a graft** takes one off.
- **Point** at a leaf to trace its grains, or at a fruit or a tuber to see which leaves fed it. For a tuber, the more of its store a leaf made, the stronger that leaf's outline is.
- **The buttons** hold the sun (H), skip to night or morning (N), and start over.
- **Pause** (K) stops the sun, the grains and the gauges, and all else still works. A move of the beam, or a skip, waits until time runs. **Step** (L) runs exactly one second, and leaves the vine paused. Start over removes the gauges and keeps a pause, so an experiment can be repeated exactly.
- **With no mouse,** W, A, S and D move a ring that points, and that snaps to each stem's middle as it passes. P pinches, G begins a graft and ties it on, X cuts one, M sets a gauge, and Escape puts the ring away.

A tuber releases a grain only if its stalk is open and low at both ends. Low is below the pressure that six and a half grains give a leaf, and exactly that isn't low. It doesn't matter which way the sap runs.

Sap comes to rest where nothing drives it, and the stems lose their color. Bare stems that are pinched off usually do so in seconds, whatever is grafted. A vine that's kept in the dark takes a few minutes: while none of the leaves, roots and fruit that a tuber can reach has a grain, it stops drawing sap, so its last grains leave. Those are used, or stay where the sap stops.

The caption explains each refusal of a graft, a gauge or a cut. The reason stays until the pointer is 7 pixels from where it was let go, or 14 for a finger, and on another part of the vine. Any other press or button ends it too.

A double click or tap keeps to the card, the guide or the rest of the page, whichever it began on, so it removes one gauge at most. That goes for any press within half a second and 30 pixels of the last.

It's written in Stet, and needs a browser that has WebGPU.

    stet run      # serves it at http://127.0.0.1:8080
    stet prove    # proves the claims
    stet test     # runs the tests, which take about a quarter of an hour on a software GPU

## Gauges

After **Add a gauge**, the next click or tap on a stem or a graft sets one there, and doesn't pinch. A click anywhere else, Escape or that button again cancels. A drag works as usual and doesn't cancel, and P cancels and pinches. There are three gauges at most, one to a stem, and each takes the first free letter of A, B and C. A refusal uses up the click, and the caption explains it.

Each gauge has a tag by its stem, which takes no clicks, and a card:

- **Counts** of the grains that have passed the stem's middle toward the base, and toward the tips. Exactly at the middle is the tip side, and a grain that turns back counts each time. On a graft they're "back" and "forward". Forward is the way that it was dragged, which an arrow shows, and stands for "toward the tips" throughout.
- **Turns.** Five grains in a row one way set the gauge's direction. Each change of that direction is a turn, and the first setting isn't.
- **The pressure at each end,** even behind a pinch, in the unit where a tuber's low mark is 6.50. It's to the nearest hundredth, and a half rounds up.
- **A chart** of the last 216 finished seconds and the one that's under way. Amber bars go up for grains toward the base, and teal ones down. It shades each second that ended at night, and marks each pinch, letting go, graft and cut on the vine, even from before the gauge was set. Seconds are the vine's own, numbered from 1 since the page opened or started over. A gauge that's set partway through one has just the rest of it.
- **Zero** clears the counts, the turns and the direction, and leaves the chart. **Remove** frees the letter.

**Save readings** downloads a CSV file that has a row for each finished second on each chart, by second and then by letter. Its pressures are those at the second's end.

    second,gauge,toward_base,toward_tips,base_pressure,tip_pressure

## Cutting a graft

After **Cut a graft**, the next click or tap on a graft cuts it, and doesn't pinch. It's canceled in the same ways as Add a gauge, and each of the two cancels the other. X cuts the graft that the ring is on. Both work while the vine is paused.

The graft comes off at once, with its twine and any clip. It no longer counts among the twelve, and its two joints can be grafted again. Every other stem stays, with its own pinch and gauge.

No sugar is lost. The grains that were in the graft run out into the joint at its lower-pressure end, even during a pause. If its ends are level, each grain goes to the nearer one.

A refusal uses up the click, pinches nothing, and is explained in the caption. These are refused:

- One of the vine's own stems.
- A graft that has a gauge, until that's removed, so that a slip loses no readings.
- A pinched graft that has grains in it, until it's let go. They'd have to be lost or leave a pinched stem, and the rules below allow neither. A pinched graft that's empty is cut, clip and all.

## Limits

- The picture can't be zoomed, so stems are small on an upright phone.
- Leaves don't shade each other, so a leaf in another's shadow can be a feeder. A wilted leaf's light is measured where it stood upright.
- A window that's under 1240 by 620, or taller than it's wide, shows one gauge's card at a time. On a phone that's on its side, or in a small window such as 640 by 600, that card can cover part of the vine, and takes the clicks there.
- In an upright window that's under about 600 pixels tall, or 750 if it's nearly square, the legend or the upper buttons can lie over the roots. In a wide one the buttons shrink to clear the vine, so on a small phone they're only about 25 pixels tall.
- A reload loses pinches, grafts and gauges, and Start over doesn't ask first.
- At dawn or dusk, an arrow key can move the beam the other way.
- Space repeats the button that was last pressed, even Start over.
- The letter keys need a Latin layout.
- A tuber's last grains leave slowly if little uses them. So a part that's pinched off with a tuber and only a root or two can take over 20 minutes of dark to rest.
- A stem or a joint has room for any number of grains. So hundreds can gather behind a pinch, where they're drawn on top of each other.

## The rules

These are **proved** of the world that the page runs, for any gestures, any beam and any rolls of the dice. Its time passes in ticks, 60 to a second.

The proofs begin once a stem or an action has been chosen. It's only tested that a click or a key chooses the stem under the pointer or the ring, and that each button and key chooses the right action.

The grains:

- Sugar made always equals sugar moving, stored and used. "Moving" is every grain that isn't in a tuber's store, even if it's waiting in an organ or a pinch.
- Each tick gives each grain one move, by the pressures and pinches that the vine has at the end of that tick. A grain keeps the name of the leaf that made it, and is only gone if it was used.
- No grain moves toward higher pressure, and none jumps from one vein to another. A grain in an open vein always moves if the pressures at its ends differ, so it turns around as soon as the other end is the lower.
- No grain moves into, along or out of a pinched stem. So none enters or leaves a part of the vine that's ringed by pinches. Nor does pressure get in or out: it stays between the lowest and the highest that the part had, or that its own organs' sugar makes.
- Sap comes to rest in any part that's ringed by pinches and has only bare stems, whatever is grafted. How soon is only tested.
- A tuber releases a grain, and its store falls, only while its one stalk is open and both ends of it are below what six and a half grains give a leaf. It never banks sugar while its own end is below that, it holds 800 grains at most, and nothing else stores any.

The organs:

- Only a lit leaf makes sugar, and not while 40 grains are resting in it. A leaf is lit if its middle gets more than 15% of full sun. How much light the beam puts on a point is only tested.
- A leaf never wilts while it's lit.
- Only a shaded leaf, a root or a fruit uses sugar, and only a grain that's resting in it.
- A fruit's count of each tint, and its list of the leaves that fed it, are exactly those of the grains that it has used since it set. It drops at its 320th grain, with their tints. Drawing those counts as bands is only tested.

The gestures:

- A click pinches or lets go of just the chosen stem. One that's meant for a gauge or a cut pinches nothing, even if it's refused.
- A graft adds just one open stem between two joints, unless they're the same, they're already joined or the vine has twelve. It starts at a joint of the stem that was pressed, and over another stem it only snaps to one of that stem's joints.
- A spot within 4 pixels of a stem's middle, in a window of 1344 by 848, belongs to that stem, whatever is grafted or pinched. Only a middle that's as near, or a fruit or a tuber in the pointer's reach, can take it. Where the middles and the fruit lie is only tested.
- No gesture changes the ledger, a fruit or a pressure, and none but a cut changes a grain. Pointing, moving the beam and every button but Step and Start over leave the whole plant as it was, until the next tick.

The cuts:

- A cut takes off just the chosen graft. Every other stem stays, with its own pinch, and each gauge stays on its own stem, with its readings.
- A cut is refused just when the stem is the vine's own, has a gauge, or is pinched with grains in it. Then the plant and the gauges are as they were.
- Each grain in a cut graft goes to its lower end, or to the nearer end if they're level, and keeps the name of its leaf. No other grain moves.
- So a cut lets no sugar in or out of a part of the vine that's ringed by pinches, or one whose only open way in is a gauge's stem.

The gauges:

- In each tick, a gauge counts each grain that passes its stem's middle once, the right way, and counts nothing else. That's proved of the two counts on its card. The chart and the saved readings are counted separately, and are only tested. It isn't proved that a pinch or a new graft leaves the counts alone.
- Where a gauge's stem is the only open way into a part of the vine, each tick's grains in less grains out is exactly what that part gained, plus what it used, less what it made. The part reaches to the middle of that stem, and of any pinched one that leads into it.
- There are three gauges at most, and one to a stem. A new one starts from 0, takes the first free letter, and is refused only if its stem has one or there are three.
- A pressure is rounded to the nearest hundredth. That it's read from the right end, at the right time, is only tested.
- Setting, zeroing or removing a gauge, and pausing, leave the plant and the sun as they were. Two vines that differ only in their gauges and their pauses are still alike after a tick.

The clock:

- The page's clock and Step change the vine only by whole ticks. Each beat of the clock runs exactly one tick, or does nothing during a pause. Step runs exactly 60, and leaves the vine paused.
- Start over removes the gauges and keeps a pause.

Keeping going:

- Each node lists just the veins that meet there, once each. There's a site for each node and a stem for each vein, and each grain is at a place that exists.
- Starting the world, ticking it, a gesture, a button and working out the ledger, the caption, the cards' figures and the readings never panic, short of 2^63 ticks or grains. A tick always ends.
- No index, sum or range fails in the page's own drawing code either, with one exception: the stems' shader **checks at run time** that the GPU asks for a stem that exists. A panic inside Stet's graphics or widgets isn't ruled out, and nor is running out of memory.

Most of those say what may happen, so a vine that made no sugar would keep them. These are **only tested**:

- Pressure follows the sugar. Sap comes to rest where the organs' sugar is level, and in a vine that's kept in the dark. Grains do leave a rich organ, and divide at a fork as the sap does.
- Lit leaves do make sugar, in step with their light, and nothing is lit at night. Shaded leaves, roots and fruit do use it, and leaves wilt without it. Tubers do bank by day and release at night. Fallen fruit rots away.
- The page ticks the world and passes it the pointer, one finger at a time. Away from the stems' middles, the pointer finds the part that's drawn in front, which is checked against the shaders' own outlines. A double click acts on nothing that its first half uncovered, and each refusal stays explained. The beam, the buttons, the keys, the captions, the traces and the figures on the page do what's said above.
- Cut a graft is canceled, its refusals are explained and its cuts are marked as described above. A cut graft leaves the picture, with its twine and clip. At ten sizes of window, the button covers no card and none of the vine.
- A gauge's turns, Zero, its chart's bars, nights and marks, its tag and the saved readings are as they're described above. At 1344 by 848 and seven other sizes, no card covers the vine, the ledger or a button.
- By touch and by mouse, in some 200 sizes of window from 480 by 260 up, the nine buttons are on the screen and cover none of the vine.
- Each of the vine's own 169 stems can be pinched and let go, by a click or by the ring, with twelve grafts over it. No fruit or tuber ever covers the middle of one.
- The picture shows the beam, stems, grains, leaves, fruit, tubers, pinches, grafts and traces. The tests look for each in its pixels.

The dust, the moon, the glow and the shadows in the beam have only been looked at. The page has only been run on Chromium's software GPU.

It's a cartoon of pressure flow, and not a measured model.

## The code

It's all in site/src. Start with rules/laws.stet, which states the laws of motion, and rules/sap.stet, which has the ledger. rules/balance.stet has the books that a gauge must agree with, and rules/rest.stet the proof that bare stems come to rest. plant/tick_laws.stet says what a whole tick may do, and world.stet holds the page's ticks and gestures to their laws.

| Where | What |
|-|-|
| rules/ | Pressures and grains, in whole numbers |
| plant/ | The vine's shape, and when its organs make and use sugar |
| world.stet, sun.stet, hand.stet, ring.stet | Time, the beam, and gestures and cuts by pointer or keyboard |
| gauges/ | The gauges, and their tags, cards, charts and readings |
| draw/ | The shaders, which scene.stet puts together, and their outlines, which the pointer goes by |
| app.stet, panels.stet, captions.stet, clicks.stet | The page, its words and its double clicks |

The page uses Stet's look, icons, dialog, tabs and shortcuts. Stet has no part for charts, so those are plain SVG. It leaves out tooltips and toasts, since what it describes is in the canvas and changes all the time, so one caption does that job. It leaves out extra/zoomable, whose drags and arrow keys would take the place of the beam's.
