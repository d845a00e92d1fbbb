# Sap Follows the Sun

A vine lies in a dark sinkhole, and a sunbeam crosses it. Lit leaves make golden grains of sugar, and shaded leaves, roots and fruit use them. Sap runs from high pressure to low, so it turns around as the beam moves on: a stem is amber while its sap runs toward the base of the vine, and teal while it runs toward the tips. Tubers bank the surplus, and feed the vine through the night. Each fruit is banded with the tints of the leaves that fed it, and drops when it's ripe. A day and a night take 108 seconds.

- **Drag** through the air to move the beam, or use the arrow keys. At night, that brings back the sun.
- **Click a stem** to pinch it, and again to let it go. Leaves that get no sugar wilt until they're fed.
- **Drag from stem to stem** to graft them. The vine takes twelve grafts, which last until you start over.
- **Point** at a leaf to trace its grains, or at a fruit or a tuber to see which leaves fed it.
- **The buttons** hold the sun (H), skip to night or morning (N), and start over.

It's written in Stet, and needs a browser that has WebGPU.

    stet run      # serves it at http://127.0.0.1:8080
    stet prove    # proves the claims
    stet test     # runs the tests, which take a few minutes on a software GPU

## The rules

These are **proved** of the code in site/src/rules, for any network of veins, any pressures and any rolls of the dice. No other code can change a grain.

- Sugar made always equals sugar moving, stored and used. "Moving" is every grain that isn't in a tuber's store, even if it's waiting in an organ or a pinch.
- No grain moves toward higher pressure, and none jumps from one vein to another. A grain in an open vein always moves if the pressures at its ends differ, so it turns around as soon as they do.
- No grain moves into, along or out of a pinched stem. So none enters or leaves a part of the vine that's ringed by pinches.
- A tuber releases its store only when its own vein runs low, which means that the pressure where that vein enters it is below `low_mark`. It never banks sugar then, and nothing else stores any.
- A grain keeps the name of the leaf that made it, and can't be used while it's in a store or a vein.

The proofs are about calls that return, so they don't rule out a panic.

These are **only tested**:

- Pressure follows the sugar, and doesn't cross a pinch. Grains do leave a rich organ, and divide at a fork as the sap does.
- Only lit leaves make sugar, and a leaf that's full stops. Tubers do bank by day and release at night, and hold 800 grains at most.
- A fruit's bands match the leaves that fed it.
- The gestures, buttons, captions and the ledger on the page do what's said above.
- The picture shows the beam, stems, grains, leaves, fruit, tubers, pinches, grafts and traces. The tests look for each in its pixels.

The dust, the moon, the glow and the shadows in the beam have only been looked at. The page has only been run on Chromium's software GPU.

It's a cartoon of pressure flow, and not a measured model. In particular, a leaf's shadow dims the haze but not the leaves below it.

## The code

It's all in site/src. Start with rules/laws.stet, which states the laws of motion, and rules/sap.stet, which has the ledger.

| Where | What |
|-|-|
| rules/ | Pressures and grains, in whole numbers |
| plant/ | The vine's shape, and when its organs make and use sugar |
| world.stet, sun.stet, hand.stet | Time, the beam and the pointer's gestures |
| draw/ | The shaders, which scene.stet puts together |
| app.stet, panels.stet, captions.stet | The page and its words |

The page uses Stet's look, icons, dialog and shortcuts. It leaves out tooltips and toasts, since what it describes is in the canvas and changes all the time, so one caption does that job. It leaves out extra/zoomable, whose drags and arrow keys would take the place of the beam's.
