# Ten Minutes of Noon

This is a small desert to watch and play with in a browser. It shows how silver ants find their way home across sand that's too hot to hold a scent. Each ant adds up her steps, and turns back before the heat would be too much for her. You can carry an ant somewhere else to see her sum mislead her, and you can offer shade to save her or to bring more food within reach. Noon lasts ten real minutes, and after a short night there's a tally to beat.

## Run it

You need Stet, and a browser that has WebGPU.

    stet run      # serves the page at http://127.0.0.1:8080
    stet prove    # proves the claims
    stet test     # runs the tests, which draw in software and take about a quarter of an hour
                  # --scripts adds test/pinch.py, which needs Python

Try carrying an ant off, and saving her. There's no need to hurry.

1. Press Pause, and find an ant that's running home, at the head of a white track.
2. Drag her across the sand until her card says "Faints in", and let go.
3. Press Pause again to play on. She runs to where the nest should have been, searches in a blue spiral, and faints in under a minute.
4. You now have 40 seconds. Choose Shade, and click on her.
5. As she cools, her card offers "Put her back". Press that, and she runs home.

The third tool, Plant, grows cooling stalks. A tap on an ant with Lift shows her arithmetic without disturbing her: a ruler points to where she thinks home is, and she turns back when the red circle reaches her. Drag the sand to pan, and scroll or pinch to zoom. With a keyboard, Tab to the sand, aim with Shift and the arrows, and press Enter to use the tool. `?` lists the keys.

## What is proved, and what is only tested

SPEC.md's three rules are proved for every ant, in each tick of the world that the page runs, whatever the viewer or a whirlwind does to her.

1. An ant's estimate of home is exactly the sum of the whole-number steps that she has walked, so being carried never changes it.
2. She turns back when her estimated return would use up her heat margin.
3. Shade never adds heat.

It's also proved that an ant that nobody has carried never has to search and never faints, and that "Put her back" makes her such an ant again.

The proofs cover the desert, and not the page. So the picture, the words, and what each press or key does are only tested. So are the ants' wandering and searching, that a hot ant really goes to shade, how hot a moving frond can make her, the food, and the times that the card foretells.

The proofs take some things as given. They are the sun's strength, the time of dusk, and the conversion between whole numbers and the floats in which shade and the pointer are placed. Those are tested, and who's in shade is compared with a plain count. The proofs say nothing of a call that panics, as one would for a sum of 30 million steps. That the steering never asks for more than a step is checked on every call, and isn't proved.

## The rules

A *tick* is a thirtieth of a second, the time of one step. Places are whole numbers of *grains*, with 100 to a full step, or up to 102 after rounding. An ant *hunts* until she turns back, and is then *homeward*. If her sum runs out and the nest isn't there, she's *searching*. One that has died of the heat is *lost*. She counts as *carried* from when the hand drags her or a whirlwind takes her, until her outing ends or she's put back.

### Her sum
Proved:
- Her estimate of home is exactly the sum of the steps that she has walked since she left the nest. On the sand she moves by at most one step in a tick, and counts just that step.
- She only gets indoors by coming within a step of the real nest with her hunt over, and only that wipes her sum. A replacement starts from zero too.
- Being carried doesn't change her estimate, her heat or whether she has turned back. Nothing but the hand and a whirlwind counts as carrying her.
- Her *error* is her real place less her sum. Walking never changes it, and each ride adds just the way that she was moved.
- An ant that doesn't count as carried has no error. She never has to search, never faints and is never lost, even if shade lures her away and then vanishes.

### Hunting and turning back
Proved:
- Heat turns her back on the first step at which her estimated return would use up her margin, and on no earlier one, whether or not she has been carried. The margin is what's left below 43 °C, and her estimated return is how many steps away she thinks home is, times the heat that the sun now adds to a step.
- She also turns back when she has food, at dusk, or once she has counted 1,200 steps, and for no other reason. She only hunts again if she's cooling off and has margin to spare.
- Once she has turned back, each step but a detour's brings her a step nearer to where she thinks home is, until she sees the nest or her sum is zero.
- Within ten steps of the real nest, a homeward or searching ant walks to it, whatever her sum says, and goes in unless she faints first.

Only tested:
- Ants set out, wander far and come home. Left alone, the hottest of them reaches 43 °C to within 0.1 °C in every minute of the noon, and their range shrinks toward twelve.
- She goes back to a meal that she has found, and each morsel is counted once. Her count toward 1,200 misses no step.
- Her run home is straight, and her search widens around the place where the nest would have been.
- Beetles, moths and locusts fall by turns during the noon. There are never more than ten at once, and none stays longer than 150 seconds.

### Heat and shade
Proved:
- In each tick on the sand, unless she's held, she cools by 0.038 °C within 14 steps of a stalk, and otherwise by 0.026 °C within 32 steps of the frond's middle, at night, or if she has fainted within ten steps of the nest. Anywhere else the sun adds its heat. She stays between 36 and 53.6 °C.
- So shade never adds heat, and where patches overlap she cools at least as fast as the best of them would cool her. Nor do the night or the nest's doorway slow that.

Only tested:
- There can be eight stalks. A ninth takes the place of the oldest, and a tap in a stalk's shade pulls up the nearest. That, or a move of the frond, leaves the old place bare.
- However the frond sways, its shadow is solid to 24 steps from its middle, and its points end within a step of the 32 that it cools. Only its thin stem reaches farther.

### Detours to shade
Her *forecast* is how hot she expects to get home, which is the card's "Body" plus "Return adds".

Proved:
- She can only begin a detour above 39 °C, and only keep it up while some shade is within 70 steps. If she's homeward, some must also be nearer than she thinks home is.
- On open sand, a homeward ant takes no step of a detour that brings her forecast to 45.5 °C, whether or not she has been carried. Running back along her sum doesn't raise it, though a growing sun does.
- Once she has given up a detour as too risky, she runs home, and begins no other until she has been in shade or is searching. The night doesn't count as shade for this. If the shade is just taken away, she hasn't given up, and can be lured again.

Only tested:
- From 39 °C she does detour to shade that's in sight, and makes straight for it, unless she's homeward and home is nearer than that shade's far side, even from under the frond. A searching ant holds out until 46 °C.
- If her hunt ends on the way to shade, she goes home instead, unless the shade is less than three quarters as far. So shade that stays put doesn't draw her past 43.1 °C.
- She does give up a detour, or doesn't begin it, when its next step would break the rule of 45.5 °C, and no sooner. The proofs alone would let her waver. Shade that's put over her still cools her, and she may rest in it.
- **However the shade is moved, an ant that nobody has carried stays under 46 °C.** That rests on how slowly the sun grows. The one exception is a long hold, which isn't a carry, since the sun goes on growing while she waits. Lured 330 steps out in the first minute and then held until twelve, she reaches 47.0 °C on her run home. The promise doesn't cover an ant that has been put back, who keeps the heat of any search.

### Resting
Proved:
- From the tick on which she comes to rest in shade, she keeps her place, her heading and her sum, and counts no steps. That lasts until she gives up the rest for her hunt, her search or her run home, or she's carried, or the shade changes. It's proved a tick at a time, given that her resting place hasn't moved.

Only tested:
- She gets to her resting place, and only a change of shade moves it. She only stops to cool off in shade, and stays until she's down to 36 °C. Being moved ends a rest or a detour.
- A stalk is covered if it's within 32 steps of the frond's middle. An ant that has come under the frond to cool goes on to the nearest covered stalk, without leaving the shade, and rests there, whichever was placed first. One that's at a stalk keeps to it, even an uncovered one whose shade she meets on the way, and one that has fainted lies still.

### Fainting, and who's who
Proved:
- An ant is only replaced if she lay at 53.6 °C, and never while the hand or a whirlwind has her.
- No two ants have the same number, and a replacement takes the next unused one.

Only tested:
- She faints at 53.6 °C. Shade or the nest's doorway revives her. Without them she's lost after 40 seconds, and another takes her place.
- The first replacement is Forager 45, and a new day doesn't start the numbers again. "Follow the next ant" goes by places in the colony, so it comes to her where it came to the ant that was lost.

### The hand and the whirlwind
Proved:
- Taking hold of an ant and letting her go, without a drag, doesn't change her place, her sum, her heat or what she's doing, and doesn't count as carrying her. While she's held she keeps still, and no whirlwind picks her up.
- An ant that's dragged moves to where she's taken, and lands there. The hand touches no other ant, and can't take one from a whirlwind. No ant is in the air unless one of those two has her.

Only tested:
- Now and then a whirlwind carries an ant some way, and sets her down.

### Her outlook
Her *outlook* is what her card says will become of her if the viewer does nothing more, with the shade as it stands, the changing sun and the night.

Proved:
- She has one just if she's out, counts as carried, and isn't in a whirlwind.
- At noon, a hunter's outlook never gives a time. An outlook with no time is a rule of thumb: "Likely to find the nest" if she's out by 60 steps or less, and otherwise "Likely to faint without shade". It promises nothing.
- In each tick, a carried ant that's on the sand, not held and not hunting does exactly what a copy of her would do alone, whatever food, chance and her sisters do. She goes in, or is lost, just when the copy would, and no whirlwind takes her. An outlook is made of such ticks.

Only tested:
- Once her hunt is over, her outlook is whichever comes first of "Home in", "Faints in" and "Lost in", or else "Still out in 2 minutes". Those are the desert's seconds, rounded up, whatever Hurry does. Her way is drawn that far, with a mark where she'll faint, and it all comes true to the tick.
- While she's hunting, or if she'd take up the hunt again first, she has the rule of thumb. In place of her way, a dashed blue circle of 60 steps is drawn round where she thinks home is. The key calls it "as far as she can search".
- For an ant in the hand, the outlook is for letting go here and now, so a hunter that's held past dusk is given a time. It's kept up to date with the drag and the shade, even while paused.
- Looking ahead changes nothing, and no ant goes by what the viewer is shown. The same acts give the same noon, whichever ant is followed.

### Putting her back
Proved:
- She can be put back just if she counts as carried, neither the hand nor a whirlwind has her, and she isn't too hot. A press that's refused changes nothing.
- She's too hot if a straight run home would bring her to 53.6 °C under the fiercest sun, 0.016 °C a step, even when the real sun is milder. That only happens to an ant that's searching or has fainted.
- It undoes every ride of this outing, a whirlwind's too. She's then on the sand, just where her sum says she is, and no longer counts as carried.
- She keeps her number, her sum, her heat and her morsel. A hunter is still a hunter, and any other ant is homeward, even one that was searching or had fainted.
- It touches no other ant, nor the clock, the tally, the shade, the food, the whirlwind or the tracks.

Only tested:
- The card's two rows of error go, with her outlook, what was drawn for it and the button. She goes on to reach the nest, and the move leaves no track. A whirlwind may take her again, a later carry is counted afresh, and a later search begins a new spiral.
- If she hasn't walked since she was first lifted, she goes on with just what she was doing, such as resting. Otherwise this is a move like any other.
- While she's too hot, her card says "Too hot to put back" in place of the button, until shade has cooled her enough.
- She stays the followed ant, and the view, the tool, the pause and Hurry stay as they were. The button works while paused, with any tool, and from the keyboard, whose focus stays in the card. A finger's tap that brings up her card doesn't press it.

### The call for shade
Proved:
- "1 ant needs shade!" picks an ant that lies at 53.6 °C, whenever there is one.

Only tested:
- It follows the one with least time left, or the lowest number on a tie. One that won't be lost as the shade stands, as when she has been shaded during a pause, comes after any that will. It puts her in the middle of the window, however far out she lies, and leaves the tool, the zoom and the pause alone.

### The card and the picture
Only tested:
- The card shows the followed ant's own figures. If she's only held, it says what she was doing.
- It only speaks of turning back while she's out and has yet to. It does so again if she cools off and takes up the hunt anew.
- While she counts as carried, even in a whirlwind, "Carried" is her error, and "So she's out by" is its length, rounded up. Rides add up, and can cancel. No other ant has those two rows.
- The card never passes one ant off as another. When the followed ant is lost, her card keeps her name and says only "Lost to the heat", and nothing on the sand is marked for her or her replacement. It stays so until the viewer closes it or follows an ant. If none is out, "Follow the next ant" leaves that card up, and follows the first to set out. The loss of any other ant leaves the card alone.
- Dotted tracks wander out, white ones run home, green ones seek shade and blue ones search. Tests open the page on a software GPU, look for the nest, dunes, ants, tracks, insects, shade, whirlwind, diagram, way ahead and night, read the clock, the tally and the card, and see that no panel covers another.
- The clock stands still while the tab is hidden, and a slow frame moves it by a quarter of a second at most, before Hurry.

### Presses, keys and the view
Only tested:
- A press uses the chosen tool at that place, Lift takes the nearest ant, and a tap is told from a drag. A right click uses no tool, and an interrupted touch is no tap, but sets down any ant that it had.
- Each tool works from the keyboard as it does from a pointer. A second Enter lets go of an ant, and a held Enter doesn't repeat.
- A press that begins on the card, the hint, the toolbar, any button, the dialog or the dimmed page beside it does nothing to the sand. Nor does another within half a second and 20 pixels of where that one went down or came up, even if the panel has gone. Any other press on the sand works at once, also through the clock and the key. A drag from the sand goes on under a panel, and the wheel zooms through the card and the hint.
- A pinch on the sand only moves the view, whichever tool is chosen. With one finger on a panel and one on the sand it does nothing, though a drag that's under way goes on. A pinch on a panel or the dialog enlarges the whole page, and then a pinch anywhere, the sand included, sizes the page until it's whole again. test/pinch.py tries that with fingers and a trackpad, in Chromium's imitation of a phone.
- The viewer can pan the middle of the window as far as the colony's range, or any ant that's out and isn't in the hand. The view never moves by itself. If the ant that it went to is lost or put back, it stays there, and can be dragged back toward the nest.

## Known limits
- The page hasn't been run on a real GPU or a real phone. That the hint's ground hides the tracks was only looked at.
- The rule of thumb is often wrong. In one trial of 58 hunters, all got home from 50 steps out, about half from 60, and one in twelve from 70. At twelve, 12 of 20 fainted from 59 steps out, and at 12:04:45 none of 32 did from 80.
- "Put her back" goes a few seconds before she faints, while her card's own figures may still say that she would get home.
- That button jumps up by more than its height when a hunter turns back, so a press can miss it.
- Panels can overlap in a very small window, such as 480 by 320.
- Plant's hint says "You have 8" even when all eight are planted.
- A held shortcut repeats, so holding P pauses and plays by turns.
- At night, with every ant indoors, "Follow the next ant" closes a living ant's card, and follows nobody when they set out again.
- In forced colors, as with Windows' high contrast, three of the key's lines look alike, its dashed circle is missing, and the card's bar is blank.

## The code
It's in site/src. Each folder uses only those above it here.

| Folder | What it has |
|-|-|
| rules/ | One ant's steps, sum and heat, in whole numbers, with the claims. Start with ant.stet. |
| desert/ | What the ants choose to do, and their food, shade and weather. world.stet moves it all, 30 times a second, and laws.stet says what its claims let a tick do to an ant. outlook.stet looks ahead, and nothing else in the folder uses it. The tests' shared helpers are in staging.tests. |
| picture/ | The shaders. scene.stet draws the layers in order. There are no images or meshes. |
| page/ | The page's state, controls and words. watched.stet has the world and keeps the outlook fresh. tools.stet says what each tool does, and pointer.stet and keys.stet say when. |
| visits/ | Tests that open the page, by topic. app.tests has those of the whole page, and looking.tests has the helpers. |

Some code is a copy on purpose, and must stay apart from what it checks: the laws, the spec functions, the numbers that are written out in claims, and plain_shade.tests.

The page uses Stet's look, icons, dialog, tooltips, shortcuts and extra/gestures. It leaves out extra/zoomable, which enlarges markup, since the canvas has to be drawn afresh at each zoom and a drag may be carrying an ant. It leaves out toasts too, since the call for shade should last just as long as an ant needs it.
