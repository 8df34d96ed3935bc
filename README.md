# Your Change, Sir

A neon hawker has been chasing a neon bus for years, holding out one coin. Under the street is the clockwork that flashes every sign. He can step into any tube that lights beside him just as his own goes dark, so get the timing right and the advertisements will carry him to the window. There are eight streets.

    stet run --watch    # serves the page, and prints its address
    stet prove
    stet test --scripts

It's HTML and SVG, written in Stet. Stet's pages are experimental, and this one has only been tried in Chromium.

## Playing

- **File a cam** by clicking a lobe, on the cam, the strip below it or the timing chart. Click again to put it back.
- **Swap a gear,** **move a wire** or, from the sixth street on, **swap a relay** by dragging it onto another, or by pressing one and then the other. Tab and Enter or Space work too, and a held key presses a part only once.
- The line under the cellar says how far he'll get and what stops him, and the timing chart shows it.
- A street's own button, at the top, starts it again from the stall.
- P stops the motor, `.` cranks it one tick, `,` cranks it back one, H gives a hint, and Ctrl+Z undoes. The crank, either way, and Undo repeat while their keys are held, and P doesn't.

The browser remembers which streets are done, and every change to an unfinished one, so Undo still works after a reload. Tabs share those changes, and a delivery clears its street's in all of them. The page opens on the first street that isn't done, or on Lantern Row if they all are.

## What the owner has settled

**Only the clockwork may carry him.** Mend ahead of him freely, but if you take away the way he came, he falls.

- A change is a swap, a stroke of the file, an undo, putting everything back, or any of these from another tab, whether the motor is running or stopped. It never moves him into another tube.
- He stays in his tube exactly if the changed machine could have carried him there: put in tube 1 at some tick when it's lit, and left alone for as long as it takes, he'd be in this tube at this tick of the cycle, with no fall on the way. So in tube 1 he stays if it's still lit. An arrow and the bus's roof go by the same rule.
- Otherwise he falls at once, even from a lit tube, and walks home. The line of advice says why until he's back in tube 1, though a hint or the words for a held part come first.
- A change does nothing to a hawker who has already fallen, and a delivery is final.

**The crank turns back.** It stops the motor and turns it back one tick, and tick 95 comes before tick 0.

- He goes back to where he was at that tick, in a tube or on his walk home, so it takes back a fall too.
- It doesn't refuse to go back past a change. If the changed machine couldn't have carried him to the tube that he was in, he falls from it, and the advice says why.
- It isn't an undo. It never alters a part, what's saved, or what Undo would do.
- One crank forward and then one back, short of a delivery, leave the clockwork, the lights and the hawker just as they were.
- Each tick forward, by motor or crank, can be cranked back once, but only the latest 96 are kept. Opening a street or reloading forgets them, and tabs don't share them.
- With none left, or after a delivery, the button is disabled and the key does nothing.

**Opening a street, or reloading, starts him from the stall at tick 0.** A machine that was about to deliver him from somewhere else may then not deliver him, and the forecast says so truly. No change has been lost when that happens.

- The button of the street that's being played opens it afresh, by mouse, finger or keyboard, just as coming back from another street does. The motor is running, and there are no ticks to crank back.
- An unfinished street keeps its changes, and Undo still takes them back. After a delivery, the sale and the receipt go, and the street is broken again, but stays marked as done.

**A tap or a drop changes only the part that the player pointed at, or nothing.**

- On a cam, a finger changes the lobe that it landed on, once, when it lifts, however far the cam has turned. One that lands on no lobe, or scrolls the cellar or the page, changes none. A mouse changes the lobe as its button goes down.
- During a drag, the outline stays under the pointer when the cellar or the page scrolls. The gear, plug or relay is swapped with whichever is there when it's let go. If none is, it goes back.

**The sealed bay's notice shows once,** however often the bay is pressed, and covers no button and no part. It can be read without scrolling at 1280 by 800 and on a phone of 390 by 844, and a screen reader announces it. It goes by itself, or at the next change.

**Each cam contact works the relay in the socket above it,** and the relay's own contact lights the tube that's plugged in there.

- A plain relay is closed just while the cam's contact is closed, and a contrary one just while it's open.
- A slow relay is closed just when the cam's contact was closed two ticks earlier, on the machine as it now stands. Ticks 0 and 1 follow ticks 94 and 95, and it remembers nothing from before a change.
- Relays swap places in sockets or among the spares, so no socket is ever empty. A relay stays in its socket when plugs are swapped. Swapping two of one kind is no change, and the sealed bay's can't be moved.
- The first five streets have only plain relays, which can't be picked up, and no spare ones.
- The seventh and eighth streets each have a longer hinted solution than the one before, and neither can be won in fewer than five changes.

**A cam may jump when its gear is swapped.** It goes at once to where the new gear would have brought it, or to its rest if it has no gear. So timing never depends on when a gear was swapped.

**The forecast describes his settled routine,** so he may once get past the tube that it says he reaches.

**The chart shows when each tube is really lit,** and names its relay if that isn't plain. Lobes can be filed and put back from any row.

**The chart's line holds still.** It shows one cycle, from the last change or from tick 0. The part that he has traveled is dim, with its falls, and the part that's still to come is bright. What the crank takes back is bright again. A change to this street starts the line afresh, from whichever tab it comes.

**What's done on one street never alters another street's machine, hawker or chart.**

**The controls fit a phone 390 pixels wide,** and the whole of every hint is in view in a window of 1280 by 800.

## Choices that the brief left open

- With nowhere to step, he falls, walks home unlit and starts again.
- If two tubes light together, he prefers an arrow, then the way to the bus, then the way back.
- Tubes that don't flash, such as the shops' names, run off the knife switch above the motor.
- A drag moves only the outline of a gear or a plug. The part stays at work in its seat until it's swapped. A drop that's just beside a part counts as on it, unless it's past the side of the cellar's frame.
- A pen works a cam as a finger does. Parts that hold still, such as the strip below a cam, are ordinary buttons, so a phone may give them a tap that just misses.
- The sealed bay's notice lies over the forecast until five seconds after the last press. That line is in view from both the cellar and the chart, and the hint below it stays readable.
- An arrow can trap him for good between its two tubes. The forecast says so, and it takes another change, or opening the street afresh, to free him.
- A plain relay is square, a contrary one pointed and a slow one round. A coil glows while its cam's contact is closed. Among the spares nothing feeds it, so a contrary relay lies there closed.
- A hint takes a relay from the spares before one from another socket.
- Last Resort's bus has a contrary relay of its own, under the seal.
- In a contrary row of the chart, a raised lobe is a dark block with its number, and the lit blocks with no number are the gaps between lobes.
- Cranking back from tick 0 brings back the chart's line of the cycle before. At a tick when the machine was different, the line starts afresh from there, as it does after a change.
- A change forgets no ticks. So if one has taken away a tube that he was in, undoing it lets the crank take him back there.
- A tab that's left at a delivery takes no more changes, so it keeps his winning trip on the chart even if another tab plays that street again.
- After the eighth street, the bus goes round again.

## The rules that it keeps

The proofs are about site/src/rules, and stop there, apart from the one about opening a street. That the page hands those rules the right values, and draws what they say, is only tested, by reading its shapes back on all eight streets. test/glow.py checks in screenshots that one tube of each kind is bright when it's lit and dim when it's dark, and that a step and a fall on the chart dim once they're past. It also checks that the dotted route is bright, and that the fallen hawker is gray and hides the lettering behind him. No test sees any other color.

**Every tube lights only because a visible contact has closed.**

- Proved: A flashing tube is lit exactly when the relay at the end of its wire is closed. No two tubes share a relay, and every socket has one.
- Proved: A cam's contact is closed just when a raised lobe is under it. The relay above it answers to that contact alone, as its kind says. So a cam with no lobes keeps a tube lit through a contrary relay, and dark through any other.
- Only tested: In the picture, each rod rests on its cam, and its buttons touch just when it's on a lobe. Each relay has its kind's shape, and all of a tube is lit, with its line in the shop's window, just when its relay's armature touches its point. That holds during a drag too. Every steady tube, the title too, is lit just while the knife switch's blade is in its jaws.

**Gears keep their true ratios through any change.**

- Proved: A cam moves by exactly its gear's ratio at every tick, and stands still with no gear. On any machine, the lobe under a contact is the one that its own bay's gear has brought there.
- Only tested: The drawn teeth mesh, and the chain, shafts, change gears, idlers, wheels and cams turn as far as those teeth say, and the right way.

**There is always exactly one hawker.** He's a single value with a single place.

- Proved: The tube that he's in always has a closed relay, and as the motor turns forward he stays until it goes dark. He then steps into a tube beside it that has just lit, the one that he prefers if there are several, and falls only if there's none.
- Proved: Each tube on the way to the bus is beside the next. An arrow is a dead end of two tubes, which branches off from the tube before it. No other tubes are beside each other. He prefers an arrow, then the way on, then the way back.
- Proved: After a fall, if the machine is left alone and tube 1 ever lights, he's back in it within 116 ticks forward. Unless the fall is cranked back, he can't get up into any other.
- Only tested: Each street is played with its own list of neighbors, and the dotted lines show them. He's drawn once, with one reflection, at the tube that he's in.

**Only the clockwork carries him.**

- Proved: Whenever he's in a tube, even after cranking back, the machine as it stands could have carried him there from tube 1, by the same steps that the motor makes him take. So a street is won only on a machine that can take him from the stall to the window by itself.
- Proved: No change moves him into another tube. He stays exactly if the new machine could have brought him there, however long that would take, and working that out always ends. A change leaves a fallen hawker, and a delivery, as they were.
- Proved: A change gets the blame for a fall just when it caused the fall, and keeps it until he's off the pavement.
- Only tested: Each kind of change goes through that rule, from this tab or another, and the advice gives the reason for the fall.

**The crank turns back time, and nothing else.**

- Proved: It goes back exactly one tick, leaves the machine as it is, and never wins the street. He's where he was at that tick. But if he was in a tube, and the changed machine couldn't have carried him there, he falls from it.
- Proved: The latest 96 ticks are kept until they're cranked back, and a change forgets none.
- Proved: Short of a delivery, a tick forward can always be cranked straight back. The machine, the tick, the lights and the hawker are then as they were.
- Only tested: A delivery can't be cranked back. Until then every kept tick can be, even after a change.
- Only tested: The drawn gears come back to the same angle, and the chart's line brightens again. What's saved and what Undo would do are left alone. The button and the key stop the motor, and do nothing with no tick to take back. Opening a street or reloading forgets the ticks, and tabs don't share them.

**Each street can be solved with its spare parts.**

- Proved: All eight stored solutions reach the window, which the build finds by playing them. A swap or a stroke of the file changes just the parts that it names. It never makes, loses or alters a gear or a relay, puts a lobe where there never was one, or touches the sealed bay, and nor can any saved logbook.
- Only tested: Each solution works from every lit tube at every tick, the hints lead to it from random muddles, and no street solves itself. The first five have no relays to pick up. The last two solutions use every kind of change and both new relays, and on Dawdle Street a slow relay gets him past the arrow.
- Checked once: Dawdle Street and Last Resort can't be won in fewer than five changes. A separate program tried every machine within four changes of each, about 16 million apiece, from every starting tick, and none delivered him. It agreed with these rules on how many pairs of changes leave a mended street working. It isn't kept here, so a change to either street needs a new search.

**The forecast is true.**

- Proved: It promises a delivery exactly when one will come, however long that takes. When it finds that a tube never lights, is stuck on or never goes dark, that's so at every tick.
- Proved: It's never out of date. After any changes and any cranking back, it's still about the game that's being played.
- Only tested: Which tube he reaches, or which two he's held in, how early or late the next one is, that an arrow is to blame, and the wording. Whole sentences are compared with a slow model that just watches, on over a thousand machines. That the forecast always comes to an answer is only tested too.

**Opening a street afresh loses nothing.**

- Proved: The function that opens a street writes nothing to the browser's storage, where the changes and the deliveries are kept.
- Only tested: The street then shows those changes. Its own button does just what coming back from another street does.

**One street never alters another.**

- Proved: Giving a game the machine that it already has, or any machine after a delivery, leaves the hawker, the kept ticks and the start of the chart's line as they were. Any other machine is taken, and the line starts afresh.
- Only tested: A street is given the machine from its own logbook, whatever another tab does on another street.

**A tap or a drop changes only the part that was pointed at.**

- Only tested: Random taps on turning cams, at each speed, and drags through random scrolls, are compared with what's under the finger or the pointer. The fingers are Chromium's emulated ones, and no test uses a pen.

The chart, dragging, the sealed bay's notice and the page's fit in a window are only tested, and so is that an undo or a reload brings back the right machine. Of the sound, tests check just the pitches and that turning it on breaks nothing. Indexes and `require` lines that aren't proved, such as that a route includes tube 1, are checked as the page runs.

## The code

Under site/src, rules/ has the machine, the hawker, the streets and the ticks that can be cranked back, with no vars or views. play.stet holds the game, saves the logbooks and turns the motor. street/ and cellar/ draw the two halves of the picture, and desk/ has the controls, the chart and the receipt.

The page uses Stet's look, icons, tabs, dialog, tooltips and shortcuts, and the dragging from extra/sortable. It leaves these:

- Sortable's lists, since parts here swap places and aren't put in order.
- extra/undo, since each street's saved logbook is already a history, and Undo just drops its last entry.
- extra/zoomable, whose drag to pan would compete with dragging a part. On a phone the cellar scrolls sideways, and the street follows the hawker.
- Toasts for the sealed bay's notice, since they stack, can't be taken down at a change, and keep to one place in the window while the parts scroll under it.
- A dialog for the receipt, which would dim the street just as the bus leaves.
