# Ten Minutes of Noon

Silver ants forage on sand that's too hot to hold a scent, so each adds up her steps to know the way home. Dotted tracks wander out, white ones run straight back, and a blue spiral shows where an ant's sum came to zero and the nest wasn't there. Noon lasts ten real minutes, and the colony's range shrinks as the sand heats up. Then a short night passes, and there's a tally to beat.

- **Lift** an ant and put her down somewhere else. Now and then a whirlwind does the same.
- **Plant** up to eight cooling stalks, which bring distant meals within reach. A ninth takes the place of the oldest, and a tap in a stalk's shade pulls up the nearest.
- **Shade** the sand with a palm frond, to lure hot ants or revive one that has fainted.
- **Tap an ant,** with Lift chosen, to see her arithmetic without disturbing her. A ruler points to where she thinks home is, and a red circle shows how far she could run on the heat margin that she has left. She turns back when it reaches her.
- **See what a carry costs her.** Once she has been carried, her card says how far out she is and what will become of her, and her way is drawn ahead of her. Move her or the shade, even while paused, to find what would save her.
- **Press "Put her back"** on her card to undo every carry of this outing, a whirlwind's too, unless she's already too hot to get home.
- **Press "1 ant needs shade!"** to go to the ant that has least time left.

Drag the sand to pan, and scroll or pinch to zoom. With a keyboard, Tab to the sand, aim with Shift and the arrows, and press Enter to use the tool. `?` lists the keys. It needs a browser that has WebGPU.

    stet run      # serves it at http://127.0.0.1:8080
    stet prove    # proves the claims
    stet test     # runs the tests, which draw in software and take a few minutes
                  # --scripts adds test/pinch.py, which needs Python

## The rules

### Proved
These hold for every ant, in each tick of the world that the page runs, and through all that the viewer or a whirlwind does to her. Her places and steps are whole numbers of grains, with 100 to a full step.

A tick is a thirtieth of a second, the time of one step. An ant *hunts* until she turns back, and is then *homeward*. If her sum runs out and the nest isn't there, she's *searching*. One that lies too long at 53.6 °C is *lost* to the heat, and another takes her place.

**Her sum**
- Her estimate of home is exactly the sum of the steps that she has walked since she left the nest. On the sand she moves by at most one step in a tick, and counts just that step.
- Her sum is only wiped when she goes indoors, which takes coming within a step of the real nest with her hunt over. A replacement starts from zero too.
- Being carried, by the hand or by a whirlwind, doesn't change her estimate, her heat or whether she has turned back. Nothing else counts as carrying her.
- An ant that hasn't been carried, or has been put back since, is right about where home is. She never has to search, never faints and is never lost, even if shade lures her away and then vanishes.

**Turning back**
- Heat turns her back on the first step at which her estimated return would use up her margin, and on no earlier one, whether or not she has been carried. The margin is what's left below 43 °C, and her estimated return is how many steps away she thinks home is, times the heat that the sun now adds to a step.
- She also turns back when she has food, at dusk, or once she has counted 1,200 steps, and for no other reason. She only hunts again if she's cooling off and has margin to spare.
- Once she has turned back, each step brings her a step nearer to where she thinks home is, until she sees the nest or her sum is zero. The one exception is a detour to shade. She can only begin one above 39 °C, and only keep it up while some shade is both within 70 steps and nearer than she thinks home is.
- Her forecast is how hot she expects to get home: the card's "Body" plus "Return adds". On open sand, a homeward ant takes no step of a detour that brings it to 45.5 °C, whether or not she has been carried. Running back along her sum doesn't raise it, though a growing sun does.
- Once she has given up a detour as too risky, she runs home, and begins no other until she has been in shade or is searching. The night doesn't count as shade for this. If the shade is just taken away, she hasn't given up, and can be lured again.
- Within ten steps of the real nest, a homeward or searching ant walks to it, whatever her sum says, and goes in unless she faints first.

**Shade**
- Shade never adds heat.
- In each tick on the sand, unless she's held, she cools by 0.038 °C within 14 steps of a stalk, and otherwise by 0.026 °C within 32 steps of the frond's middle, at night, or if she has fainted within ten steps of the nest. Anywhere else the sun adds its heat. She stays between 36 and 53.6 °C.
- Where patches overlap, an ant cools at least as fast as the best of them would cool her. Nor do the night or the nest's doorway slow that.

**Resting**
- From the tick on which she comes to rest in shade, she keeps her place, her heading and her sum, and counts no steps. That lasts until she gives up the rest for her hunt, her search or her run home, or she's carried, or the shade changes.

**Who's who**
- An ant only gets indoors by walking in at the door. She's only replaced if she lay at 53.6 °C, and never while the hand or a whirlwind has her. That the card goes by this is only tested.
- No two ants have the same number, and a replacement takes the next unused one.

**Her error and her outlook**
- Her error is her real place less her sum. It's zero until she's carried. Walking never changes it, each ride adds just the way that she was moved, and putting her back makes it zero again.
- Her outlook is what her card says will become of her. She has one just if she's out, has been carried on this outing and not put back since, and isn't in a whirlwind.
- At noon, a hunter's outlook never gives a time. An outlook with no time is a guess, which is "Likely to find the nest" just if she's out by 60 steps or less. That the guess comes true isn't proved, and it often doesn't.
- In each tick, a carried ant that's on the sand, not held and not hunting does exactly what a copy of her would do alone, whatever food, chance and her sisters do. She goes in, or is lost, just when the copy would, and no whirlwind takes her. An outlook is made of such ticks. Stringing them into a time and a way is only tested.
- The call for shade picks an ant that lies at 53.6 °C, whenever there is one. Which of them it picks is only tested.

**The hand**
- Taking hold of an ant and letting her go, without a drag, doesn't change her place, her sum, her heat or what she's doing, and doesn't count as carrying her. While she's held she keeps still, and no whirlwind picks her up.
- An ant that's dragged moves to where she's taken, and lands there. The hand touches no other ant, and can't take one from a whirlwind. No ant is in the air unless one of those two has her.

**Putting her back**
- She can be put back just if she counts as carried, neither the hand nor a whirlwind has her, and she isn't too hot. A press that's refused changes nothing.
- She's too hot if a straight run home would bring her to 53.6 °C under the fiercest sun, 0.016 °C a step, even when the real sun is milder. That only happens to an ant that's searching or has fainted.
- Once put back, she's on the sand, just where her sum says she is, and counts as uncarried. So she's right about where home is, has no outlook, and won't search or faint unless she's carried again.
- She keeps her number, her sum, her heat and her morsel. A hunter is still a hunter, and any other ant is homeward bound, even one that was searching or had fainted.
- Putting her back touches no other ant, nor the clock, the tally, the shade, the food, the whirlwind or the tracks.

### Where the proofs stop
- They say nothing of a call that panics, as one would for a sum of 30 million steps. That a step is at most 102 grains long is checked on every call, and isn't proved of the steering.
- They take the sun's strength and the time of dusk as given, and also the conversion between grains and the floats in which shade and the pointer are placed. Those are tested, and who's in shade is compared with a plain count of grains.
- That an ant stays under 46 °C rests on how slowly the sun grows, so it's only tested. So is her giving up a risky detour at all, and not too soon. The proofs alone would let her waver.
- They prove that each step of a run home is a step nearer. That the run is straight is only tested.
- A rest is proved still a tick at a time, given that her resting place hasn't moved. That only a change of shade moves it, and that she gets there at all, are only tested.
- That she only stops to cool off in shade, and that a move ends a rest or a detour, are only tested.
- They take the shade as they find it. What a tap does to the stalks is only tested, and a ninth stalk or a move of the frond does leave the old place bare.
- They cover the desert, and not the page. It's only tested that a press does the right thing at the right place and takes the nearest ant, that a tap is told from a drag, that the card shows her own figures, and that her outlook is kept up to date.

### Only tested
- Ants set out, wander far and come home. Left alone, the hottest of them reaches 43 °C to within 0.1 °C in every minute of the noon, and their range shrinks toward twelve.
- From 39 °C an ant does detour to shade that's in sight, and makes straight for it, unless she's homeward bound and home is nearer than that shade's far side, even from under the frond. She stays until she's down to 36 °C. A searching ant holds out until 46 °C before she detours.
- A stalk is covered if it's within 32 steps of the frond's middle. An ant that has come under the frond to cool goes on to the nearest covered stalk, without leaving the shade, and rests there, whichever was placed first. One that's at a stalk keeps to it, even an uncovered one whose shade she meets on the way, and one that has fainted lies still.
- If her hunt ends on the way to shade, she goes home instead, unless the shade is less than three quarters as far. So shade that stays put doesn't draw her past 43.1 °C.
- A homeward ant gives up a detour, or doesn't begin it, just when its next step on open sand would bring her forecast to 45.5 °C. Shade that's put over her still cools her, and she may rest in it. So however the shade is moved, an ant that nobody has carried stays under 46 °C, with the one exception below.
- A long hold isn't a carry, and is the one exception to 46 °C, since the sun goes on growing while she waits. Lured 330 steps out in the first minute and then held until twelve, she reaches 47.0 °C on her run home.
- She goes back to a meal that she has found, and each morsel is counted once. Her count toward 1,200 misses no step.
- Her run home is straight, and her search widens around the place where the nest would have been.
- She faints at 53.6 °C. Shade or the nest's doorway revives her. Without them she's lost after 40 seconds, and another takes her place.
- The first replacement is Forager 45, and a new day doesn't start the numbers again. "Follow the next ant" goes by places in the colony, so it comes to her where it came to the ant that was lost.
- A whirlwind carries its rider some way, and sets her down.
- The card only speaks of turning back while she's out and has yet to. It does so again if she cools off and takes up the hunt anew.
- The card never passes one ant off as another. When the followed ant is lost, her card keeps her name and says only "Lost to the heat", and nothing on the sand is marked for her or her replacement. It stays so until the viewer closes it or follows an ant. If none is out, "Follow the next ant" leaves that card up, and follows the first to set out. The loss of any other ant leaves the card alone.
- A held ant's card says what she was doing.
- However the frond sways, its shadow is solid to 24 steps from its middle, and its points end within a step of the 32 that it cools. Only its thin stem reaches farther.
- A press that begins on the card, the hint, the toolbar, any button, the dialog or the dimmed page beside it does nothing to the sand. Nor does another within half a second and 20 pixels of where that one went down or came up, even if the panel has gone. Any other press on the sand works at once, also through the clock and the key. A drag from the sand goes on under a panel, and the wheel zooms through the card and the hint.
- A pinch on the sand only moves the view, whichever tool is chosen. With one finger on a panel and one on the sand it does nothing, though a drag that's under way goes on. A pinch on a panel or the dialog enlarges the whole page, and then a pinch anywhere, the sand included, sizes the page until it's whole again. test/pinch.py tries that with fingers and a trackpad, in Chromium's imitation of a phone. It hasn't been tried on a real one.
- Each tool works from the keyboard as it does from a pointer.
- The picture and the words. Tests open the page on a software GPU, look for the nest, dunes, ants, tracks, insects, shade, whirlwind, diagram, way ahead and night, read the clock, the tally and the card, and see that no panel covers another. That the hint's ground hides the tracks was only looked at. It hasn't been run on a real GPU.

**What the viewer is shown of a carry**
- Once the followed ant has been carried on this outing, by hand or whirlwind, "Carried" is her real place less her sum, and "So she's out by" is its length, rounded up. Rides add up, and can cancel.
- Her outlook is what will happen if the viewer does nothing more, with the shade as it stands, the changing sun and the night. Once her hunt is over, it's whichever comes first of "Home in", "Faints in" and "Lost in", or else "Still out in 2 minutes". Those are the desert's seconds, rounded up, whatever Hurry does. Her way is drawn that far, with a mark where she'll faint, and it all comes true to the tick.
- A hunt can't be foreseen. While she's hunting, or if she'd take up the hunt again first, no way is drawn. She's then "Likely to find the nest" if she's out by 60 steps or less, and otherwise "Likely to faint without shade", and a dashed blue circle of 60 steps is drawn round where she thinks home is. The key calls it "as far as she can search". **That's a rule of thumb,** and promises nothing. In one trial of 58 hunters, all got home from 50 steps out, about half from 60, and one in twelve from 70.
- For an ant in the hand, the outlook is for letting go here and now, so a hunter that's held past dusk is given a time. It keeps up with the drag and the shade, even while paused. A whirlwind's rider has the two rows, but no outlook until she lands. An ant that's uncarried, put back, indoors or lost to the heat has none of this.
- Looking ahead changes nothing, and no ant goes by what the viewer is shown. The same acts give the same noon, whichever ant is followed.
- Of the ants that "1 ant needs shade!" counts, that button follows the one with least time left, or the lowest number on a tie. One that won't be lost as the shade stands, as when she has been shaded during a pause, comes after any that will. It puts her in the middle of the window, however far out she lies, and leaves the tool, the zoom and the pause alone.
- The viewer can pan the middle of the window as far as the colony's range, or any ant that's out and isn't in the hand. The view never moves by itself. If the ant that it went to is lost or put back, it stays there, and can be dragged back toward the nest.

**What follows "Put her back"**
- The two rows go, with her outlook, what was drawn for it and the button. She goes on to reach the nest, and the move leaves no track. A whirlwind may take her again, a later carry is counted afresh, and a later search begins a new spiral.
- If she hasn't walked since she was first lifted, she goes on with just what she was doing, such as resting. Otherwise the move ends a rest or a detour, as any move does.
- While she's too hot, her card says "Too hot to put back" in place of the button, until shade has cooled her enough.
- She has been carried, so 46 °C isn't promised for her. She keeps the heat of any search.
- She stays the followed ant, and the view, the tool, the pause and Hurry stay as they were. The button works while paused, with any tool, and from the keyboard, whose focus stays in the card. A finger's tap that brings up her card doesn't press it.

## The code
It's in site/src. Each folder uses only those above it here.

| Folder | What it has |
|-|-|
| rules/ | One ant's steps, sum and heat, in whole numbers, with the claims. Start with ant.stet. |
| desert/ | What the ants choose to do, and their food, shade and weather. world.stet moves it all, 30 times a second, and laws.stet says what its claims let a tick do to an ant. outlook.stet looks ahead, and nothing else in the folder uses it. |
| picture/ | The shaders. scene.stet draws the layers in order. There are no images or meshes. |
| page/ | The page's state, the pointer and keys, the buttons and the words. |

The page uses Stet's look, icons, dialog, tooltips, shortcuts and extra/gestures. It leaves out extra/zoomable, which enlarges markup, since the canvas has to be drawn afresh at each zoom and a drag may be carrying an ant. It leaves out toasts too, since the call for shade should last just as long as an ant needs it.
