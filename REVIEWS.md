# Reviews

## 2027-01-08, after "Put her back" (68fe513)

### Bug: a double press on "Put her back" also uses the tool on the sand
Open the page, pause at once, and drag Forager 44 to 70 steps west and 120 south of the nest, as in the ticket's case 1. Then:

| Window | Input | What the page did, besides putting her back |
|-|-|-|
| 960 by 600 | Plant eight stalks, and double-click the button. | It pulled up the oldest stalk, and planted one where the button had been. |
| 960 by 600 | Cast the frond 150 west and 50 south, and double-click the button. | The frond jumped some 370 steps east, to where the button had been. |
| 320 by 568 | With Lift chosen, tap the middle of the button twice with a finger. | The card changed to Forager 21. A double click gave Forager 2. |

She should be put back, and nothing else should change. The ticket says that the button works "with any tool chosen", that "she stays the followed ant", and that the press touches neither another ant nor the shade. The viewer aimed only at the button, and nothing undoes the loss of a stalk or the frond's place, which may be keeping a fainted ant alive. A single press was right each time.

### For the owner to decide
1. **A tap on the card goes through to the sand.** After case 1's drag, play until she faints, pause, and put the frond over her: "Still out in 2 minutes". Click the words "Too hot to put back", which stand where the button was. The frond leaves her, and the card says "Lost in 40 s". The button also jumps up by more than its own height when a hunter turns back (40 pixels, at 960 by 600), so a single press can miss it.
2. **The button is refused when she needs it most** (README.md's question). After that drag it goes at 11:56:12, three seconds before she faints. Her card then reads 52.6 °C, with 0.8 °C for the return, so by its figures she would get home. The ticket makes no such exception.
3. **The rule of thumb can be wrong for most ants.** At twelve, 12 of 20 hunters put 59 steps out, and so "Likely to find the nest", fainted. At 12:04:45, none of 32 put 80 steps out, and so "Likely to faint without shade", did. The ticket keeps the 60 steps, but doesn't speak of dusk.
4. **An ant can faint where no view reaches.** At 960 by 600, zoom right out, pan west, and drop Forager 44 at the left edge. She faints 1,064 steps west, and the view ends at 930. "1 ant needs shade!" can't bring her into sight, she's too hot to put back, and she's lost.
5. **Panels overlap in very small windows.** At 480 by 320 the hint and the toolbar cover most of "Put her back", and all of its words. They also overlap the card at 533 by 320, the key does at 320 by 400, and the card runs off the bottom at 568 by 260.

### What else was tried, with nothing found
- **The proved rules and the outlook,** in six runs of 20 desert minutes with random drags, stalks, fronds and 352 puttings back. Walking never changed an error, shade never added heat, no ant hunted past her margin, and no uncarried ant fainted. All 258 times that were left to run came true to the tick.
- **Heat.** In those runs no ant that was never carried passed 45.0 °C, and one that was put back reached 53.4 °C. In 20 noons with eight stalks and a frond left in place, no uncarried ant passed 43.1 °C.
- **The page,** in Chromium on a software GPU: 180 random steps among drags, a right click with Plant chosen, `?` with nothing focused, and 13 window sizes. It wasn't run on a real GPU or phone.
