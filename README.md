# Ten Minutes of Noon

Silver ants forage on sand that's too hot to hold a scent, so each adds up her steps to know the way home. Dotted tracks wander out, white ones run straight back, and a blue spiral shows where an ant's sum came to zero and the nest wasn't there. Noon lasts ten real minutes, and the colony's range shrinks as the sand heats up. Then a short night passes, and there's a tally to beat.

- **Lift** an ant and put her down somewhere else. Now and then a whirlwind does the same.
- **Plant** up to eight cooling stalks, which bring distant meals within reach.
- **Shade** the sand with a palm frond, to lure hot ants or revive one that has fainted.
- **Tap an ant,** with Lift chosen, to see her arithmetic without disturbing her. A ruler points to where she thinks home is, and a red circle shows how far she could run on the heat margin that she has left. She turns back when it reaches her.

Drag the sand to pan, and scroll or pinch to zoom. `?` lists the keys. It needs a browser that has WebGPU.

    stet run      # serves it at http://127.0.0.1:8080
    stet prove    # proves the claims
    stet test     # runs the tests, which draw in software and take a few minutes

## The rules

### Proved
These hold for an ant however she's steered, shaded or carried. Her places and steps are whole numbers of grains, with 100 to a full step.

- Her estimate of home is exactly the sum of the steps that she has walked since she left the nest.
- Being carried moves her, and doesn't change her estimate or her heat.
- Heat turns her back on the first step at which her estimated return would use up her margin, and on no earlier one. The margin is what's left below 43 °C, and the estimate is her distance in steps times the heat that the sun now adds to a step.
- Shade never adds heat.
- Adding a stalk or the frond never makes any spot worse for cooling, so where patches overlap, an ant cools at least as fast as the best of them would cool her. Nor do the night or the nest's doorway slow that.
- Each step of a straight run home takes at least one off her estimate, and she only goes in at the real nest.
- An ant that hasn't been carried is right about where home is, and never gets lost or faints, even if shade lures her away and then vanishes.
- Taking hold of an ant and letting her go, without a drag, doesn't change her place, her sum, her heat or what she's doing, and doesn't count as carrying her. While she's held she keeps still, and no whirlwind picks her up.

The proofs say nothing of a call that panics, as one would for a sum of 30 million steps. Three things that they build on are only tested: how far each patch of shade reaches and how fast it cools, how the page tells a tap from a drag, and that an ant who's already in a whirlwind can't be held.

### Only tested
- From 39 °C an ant detours to shade that's in sight, unless she's homeward bound and home is as near. She stays until she's down to 36 °C, and keeps to her stalk if the frond comes over it. A lost ant holds out until 46 °C before she detours.
- She also turns for home when she has food, or at dusk, and she gives up her hunt after 1,200 steps. She goes back to a meal that she has found, and each morsel is counted once.
- Her run home is straight, and her search widens around the place where the nest would have been.
- She faints at 53.6 °C. Shade or the nest's doorway revives her. Without them she's lost after 40 seconds, and another takes her place.
- The card only speaks of turning back while she's out and has yet to. It does so again if she cools off and takes up the hunt anew.
- The picture and the words. Tests open the page on a software GPU, look for the nest, ants, tracks, insects, shade, whirlwind, diagram and night, and read the clock, the tally and the card. It hasn't been run on a real GPU.

## The code
It's in site/src. Each folder uses only those above it here.

| Folder | What it has |
|-|-|
| rules/ | One ant's steps, sum and heat, in whole numbers, with the claims. Start with ant.stet. |
| desert/ | What the ants choose to do, and their food, shade and weather. world.stet moves it all, 30 times a second. |
| picture/ | The shaders. scene.stet draws the layers in order. There are no images or meshes. |
| page/ | The page's state, the pointer, the buttons and the words. |

The page uses Stet's look, icons, dialog, tooltips, shortcuts and extra/gestures. It leaves out extra/zoomable, which enlarges markup, since the canvas has to be drawn afresh at each zoom and a drag may be carrying an ant. It leaves out toasts too, since the call for shade should last just as long as an ant needs it.
