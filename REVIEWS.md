# Reviews

## 2027-01-08, after "Put her back" (68fe513)

### Bug: a double press on "Put her back" also uses the tool on the sand
Open the page, pause at once, and drag Forager 44 to 70 steps west and 120 south of the nest, as in the ticket's case 1. Then:

| Window | Input | What the page did, besides putting her back |
|-|-|-|
| 960 by 600 | Plant eight stalks, and double-click the button. | It pulled up the oldest stalk, and planted one where the button had been. |
| 960 by 600 | Cast the frond 150 west and 50 south, and double-click the button. | The frond jumped some 370 steps east, to where the button had been. |
| 320 by 568 | With Lift chosen, tap the middle of the button twice with a finger. | The card changed to Forager 21. A double click gave Forager 2. |

She should be put back, and nothing else should change. The ticket says that the button works "with any tool chosen", that "she stays the followed ant", and that the press touches neither another ant nor the shade. The viewer aimed only at the button, and nothing undoes the loss of a stalk or the frond's place, which may be keeping a fainted ant alive. A single press was right each time.

### For the owner to decide
1. **A tap on the card goes through to the sand.** After case 1's drag, play until she faints, pause, and put the frond over her: "Still out in 2 minutes". Click the words "Too hot to put back", which stand where the button was. The frond leaves her, and the card says "Lost in 40 s". The button also jumps up by more than its own height when a hunter turns back (40 pixels, at 960 by 600), so a single press can miss it.
2. **The button is refused when she needs it most** (README.md's question). After that drag it goes at 11:56:12, three seconds before she faints. Her card then reads 52.6 °C, with 0.8 °C for the return, so by its figures she would get home. The ticket makes no such exception.
3. **The rule of thumb can be wrong for most ants.** At twelve, 12 of 20 hunters put 59 steps out, and so "Likely to find the nest", fainted. At 12:04:45, none of 32 put 80 steps out, and so "Likely to faint without shade", did. The ticket keeps the 60 steps, but doesn't speak of dusk.
4. **An ant can faint where no view reaches.** At 960 by 600, zoom right out, pan west, and drop Forager 44 at the left edge. She faints 1,064 steps west, and the view ends at 930. "1 ant needs shade!" can't bring her into sight, she's too hot to put back, and she's lost.
5. **Panels overlap in very small windows.** At 480 by 320 the hint and the toolbar cover most of "Put her back", and all of its words. They also overlap the card at 533 by 320, the key does at 320 by 400, and the card runs off the bottom at 568 by 260.

### What else was tried, with nothing found
- **The proved rules and the outlook,** in six runs of 20 desert minutes with random drags, stalks, fronds and 352 puttings back. Walking never changed an error, shade never added heat, no ant hunted past her margin, and no uncarried ant fainted. All 258 times that were left to run came true to the tick.
- **Heat.** In those runs no ant that was never carried passed 45.0 °C, and one that was put back reached 53.4 °C. In 20 noons with eight stalks and a frond left in place, no uncarried ant passed 43.1 °C.
- **The page,** in Chromium on a software GPU: 180 random steps among drags, a right click with Plant chosen, `?` with nothing focused, and 13 window sizes. It wasn't run on a real GPU or phone.

## 2027-01-08, a second look (15d8276)
This one looked at the About dialog, the browser's own gestures, the keys, resting ants and long runs. The code hasn't changed since the review above, so its bug and its questions stand.

### Bug 1: enlarging "About the ants" on a phone can leave the page with no controls
On a touch screen of 390 by 700, tap Pause and then "About the ants". Spread two fingers on the left part of its text, until it's twice the size. Then tap the margin beside it, which closes it.

The viewer should be able to get back to the toolbar and play on. Enlarging small text is an ordinary thing to do, and only the toolbar lets a finger unpause or change the tool.

The whole page stayed at twice its size, with the toolbar, the card, the clock and the key all off the screen. Pinching in, swiping and tapping twice didn't bring the toolbar back, so the noon couldn't be resumed. The same happened after a pinch in the middle of the text and Escape. Pinching in before closing the dialog does undo it. This was Chromium's imitation of a phone, and not a real one.

### Bug 2: a double click on other things that close also uses the tool
The bug above with "Put her back" isn't that button's alone. At 960 by 600, drag Forager 44 as in the ticket's case 1, and play until she faints at 11:56:15. Pause, and cast the frond over her, 217 west and 59 south of the nest: "Still out in 2 minutes". Then double-click any one of these:
- "Back to the sand", in "About the ants"
- the dimmed page beside that dialog
- the card's ×, and then press "1 ant needs shade!" to see her card again

The dialog or the card should close, and the shade should stay, since the viewer didn't aim at the sand. Each time the frond left her, and her card said "Lost in 40 s". A single click or tap beside the dialog left it alone.

### Bug 3: now and then a resting ant flips head to tail 30 times a second
At 960 by 600, pause at once, choose Shade, and click at pixel (224, 435). Follow Forager 43, and play.

While her card says "Cooling off" she should keep still, as the others do. README.md says that she rests. But from 11:55:36 to 11:55:40 she faces east and west on alternate ticks, 102 times, and she does it again at her next rest there. Pictures of successive ticks show it. She still cools.

It's rare: 13 of 49,516 rests, under fronds cast at random. It also happens at stalks, and the longest lasted seven seconds.

### For the owner to decide
1. **The frond looks bigger than its shade.** Its points reach about 50 steps from its middle, and it only cools within 32. With the frond 35 steps southeast of the fainted ant of bug 2, she's drawn partly in its shadow, and is lost. Only her card warns of it, and only if she's followed.
2. **"You have 8" never counts down.** Plant's hint still says so with all eight planted, when the next tap will pull up the oldest.
3. **A held key repeats its switch.** Holding P pauses and plays by turns, so where it ends is luck. Enter on the sand doesn't repeat.
4. **"Follow the next ant" closes the card at night.** With every ant indoors, it takes away a living ant's card, and follows nobody when they set out again. For a lost ant's card it waits, and follows the first.
5. **In forced colors, as with Windows' high contrast, the key says little.** Three of its lines are the same black, the dashed circle is missing, and the card's bar is blank.

### What else was tried, with nothing found
- **The built page,** in Chromium on a software GPU. A drag of an ant was interrupted by `?`, by N and by the right button, and was let go over the toolbar and outside the window. Shortcuts were pressed with the dialog open, in capitals and with Ctrl. Dark mode and the night were looked at.
- **Long runs.** Three days on the page under Hurry gave no error. The desert ran 60 days alone without a panic. In 60 noons with up to eight stalks and the frond crowded together at random, no ant got stuck, and no uncarried one passed 43.1 °C.
- **Whether stalks help,** as "About the ants" says. A wide ring of eight brought 804 to 838 morsels in each of six noons, against 522 to 698 with none.
- **The outlook's speed.** Dragging a lost ant among eight stalks and the frond, with two minutes to foresee, took about 3 ms a move.
