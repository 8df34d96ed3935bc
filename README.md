# Your Change, Sir

This is a puzzle game that runs in a browser. A neon hawker has been chasing a neon bus for years, holding out one coin. In the cellar under the street is the clockwork that flashes every sign. Mend its timing, and the signs will pass him from tube to tube until he reaches the bus's window. That's a *delivery*, and it wins the street. There are eight streets.

The page is HTML and SVG, written in Stet.

## Your first street

Run this in the project's folder, and open the address that it prints.

    stet run --watch

A new player starts on Lantern Row, with the motor running. The line under the cellar is the *forecast*. It says "He reaches tube 3, the dipped chopsticks. Tube 4 lights 3 ticks too soon."

1. Click lobe 7 on the strip at the foot of the Noodles bay, which files it off. The forecast now ends "Tube 5 is stuck on."
2. Click the 16-tooth gear among the spares, and then the Tea room's empty stud. The forecast ends "Tube 7 lights 3 ticks too soon."
3. Click plug 7, and then plug 8. The forecast says "That’s the timing. Hands off, and watch him go."

Within half a minute he's at the window, and a receipt soon leads on to Wet Market.

| Key | What it does |
|-|-|
| P | Stops or starts the motor. |
| `.` | Cranks the motor forward by one tick. |
| `,` | Cranks it back by one tick. |
| H | Asks for a hint. |
| Ctrl+Z | Undoes the last change. |
| Tab, then Enter or Space | Chooses a part, and presses it. |
| Escape | Puts back a part that you're holding. |

The two cranks and Undo repeat while their keys are held. P, and a key that presses a part, act only once.

## The rules

Where a rule ends in **Proved**, the compiler has proved all of it, for every case. The other rules are only tested, with the few gaps that [Proofs and tests](#proofs-and-tests) names.

### The clockwork

Each sign has two flashing tubes, and a *bay* in the cellar. There a gear turns a cam, whose lobes work two contacts. Above each contact is a socket, with a relay and one tube's plug. The motor's cycle is 96 ticks long, numbered from 0 to 95.

- A cam moves by exactly its gear's ratio at every tick, and rests if it has no gear. When the gear is swapped, the cam jumps to where the new one would have brought it, so timing never depends on when that was done. **Proved.**
- A cam's contact is closed just while a raised lobe is under it. The relay above it answers to that contact alone. **Proved.**
- A plain relay is closed just while the cam's contact is closed, and a contrary one just while it's open. A slow one is closed just when the contact was closed two ticks earlier in the cycle, on the machine as it now stands. **Proved.**
- A flashing tube is lit exactly when the relay at the end of its wire is closed. Every socket has a relay, and no two tubes share one. **Proved.**
- The picture shows all of this truly, even during a drag. Teeth mesh, everything that the motor drives turns as they say, and contacts touch just when they're closed. A line in a shop's window flashes with its tube.
- A plain relay is square, a contrary one pointed and a slow one round. A coil glows while its cam's contact is closed. Nothing feeds a spare, so a contrary one lies there closed.
- Tubes that don't flash, such as the shops' names and the title, are lit just while the knife switch is closed.

### The hawker

- There's exactly one hawker. He's either in a lit tube or on the pavement. **Proved.**
- Each tube on the way to the bus is beside the next. An arrow is a dead end of two tubes, which branches off from the tube before it. No other tubes are beside each other. **Proved.**
- He stays in his tube until it goes dark, and then steps into one beside it that has just lit. He prefers an arrow, then the way to the bus, then the way back. With nowhere to step, he falls. **Proved.**
- After a fall he takes 20 ticks to walk home, and gets into tube 1 as soon as it's lit. Unless the fall is cranked back, he can't get up into any other. So if the machine is left alone and tube 1 ever lights, he's back within 116 ticks. **Proved.**
- He's drawn once, with one reflection, and is unlit on the pavement. Dotted lines join the tubes that are beside each other.
- An arrow's two tubes can pass him back and forth for good. It takes a change, or opening the street afresh, to free him.

### Changes

A *change* is filing a lobe or putting it back, swapping two gears, plugs or relays, an undo, or putting everything back. It can be made with the motor running or stopped.

- A swap or a stroke of the file alters just the parts that it names, so a relay stays in its socket when plugs are swapped. **Proved.**
- Nothing makes, loses or alters a gear or a relay, puts a lobe where there never was one, or touches the bus's bay, which is *sealed*. Not even a forged save can. **Proved.**
- Only the clockwork carries him. After a change he stays in his tube exactly if the new machine could have brought him there, at this tick of the cycle: from tube 1 at any tick when it's lit, however long that takes, with no fall on the way. Otherwise he falls at once, even from a lit tube. So you may mend ahead of him freely, and only a machine that works by itself wins a street. **Proved.**
- A change never moves him into another tube, and does nothing to him once he has fallen or been delivered. **Proved.**
- Swapping two relays of one kind is no change, and leaves nothing to undo.

### Pointing at parts

A tap or a drop changes only the part that you pointed at, or nothing.

- To file a lobe or put it back, click it on the cam, on the strip below it, or in any row of the timing chart.
- On the cam itself, a mouse's left button acts as it goes down. A finger or a pen changes the lobe that it landed on, once, when it lifts, however far the cam has turned. One that lands on no lobe, or scrolls the cellar or the page, changes none.
- Parts that hold still, such as the strip and the chart's blocks, are ordinary buttons. So a phone may give them a tap that just misses.
- To swap a gear, a plug or a relay, press it and then the other, or drag it onto the other.
- A drag moves only the part's outline, which stays under the pointer through any scrolling. The part stays at work until it's swapped with the one that's under the drop, or just beside it. If there's none, or the drop is past the side of the cellar's frame, it goes back.
- Pressing the sealed bay shows one *notice* over the forecast, however often it's pressed. The notice covers no button, part or hint, and a screen reader announces it. It goes five seconds after the last press, or at the next change.

### The crank

Either crank stops the motor.

- Cranking back goes back exactly one tick, and tick 95 comes before tick 0. It leaves the machine as it is, and never wins the street. **Proved.**
- He goes back to where he was, so it takes back a fall too. It goes back past a change as well, but he falls from any tube that the changed machine couldn't have carried him to. **Proved.**
- The latest 96 ticks, by motor or crank, are kept until they're cranked back, and a change forgets none. **Proved.**
- Every kept tick can be cranked back, until a delivery, which is final. So undoing a change lets the crank return him to a tube that the change had taken away.
- Short of a delivery, one crank forward and one back leave the machine, the tick, the lights and the hawker as they were. **Proved.**
- The drawn gears then come back to the same angle too.
- The crank isn't an undo, and never alters what's saved or what Undo would do.
- When it can't turn back, its button is disabled and its key does nothing.

### The forecast and the advice

- The forecast promises a delivery exactly when one will come, however long that takes. When it says that a tube never lights, is stuck on or never goes dark, that's so at every tick. No change or crank leaves it out of date. **Proved.**
- Otherwise it says how far he gets and what stops him, or which two tubes hold him in an arrow. It describes his settled routine, so he may once get past the tube that it names.
- A change gets the blame for a fall just when it caused the fall, and keeps it until he's back in tube 1. **Proved.**
- The line of *advice*, below the forecast, gives that reason, though a hint or the words for a held part come first.
- A hint gives one change toward a solution, from any muddle, and rings its parts. It takes a relay from the spares before one from another socket. It shows whenever the machine is as it was when you last asked.

### The timing chart

- Each row shows when a tube is really lit, and names its relay if that isn't plain. In a contrary row, a raised lobe is a dark block with its number, and the lit blocks with no number are the gaps between lobes.
- His line holds still, and shows one cycle, from the last change or from tick 0. The part that he has traveled is dim, with its falls, and the part that's still to come is bright.
- Short of a delivery, the line starts afresh when this street's machine really changes. Giving the game the machine that it already has leaves the line, the hawker and the kept ticks alone. **Proved.**
- What the crank takes back is bright again. Going back from tick 0 brings back the line of the cycle before, and going back to a tick when the machine was different starts the line afresh there.

### The streets

- Each street can be solved with its spare parts, which the build finds by playing its stored solution. **Proved.**
- No street solves itself.
- The first five streets have only plain relays, which can't be picked up, and no spare ones. Last Resort's bus has a contrary relay of its own, under the seal.
- The seventh and eighth streets each have a longer hinted solution than the one before. Both solutions use every kind of part and both new relays, and on Dawdle Street a slow relay gets him past the arrow. Neither street can be won in fewer than five changes.
- A street can be chosen once the bus has gone there, and after the eighth the bus goes round again. The page opens on the first street that isn't done, or on Lantern Row if they all are.
- Opening a street or reloading starts him from the stall at tick 0, with the motor running and no ticks to crank back. A machine that was about to deliver him from somewhere else may then not deliver him, though no change has been lost.
- The button of the street that's being played opens it afresh, by mouse, finger or keyboard, just as coming back from another street does.
- The motor's speed and the knife switch stay as they are from street to street, until a reload.

### Saved work and tabs

- The browser remembers which streets are done, and every change to an unfinished one. So Undo still works after a reload or a visit to another street.
- Opening a street writes nothing to the browser's storage. **Proved.**
- A delivery clears its street's changes. When that street is next opened, the sale and the receipt are gone and it's broken again, but it stays marked as done.
- Tabs share the changes, and one from another tab counts like any other. They don't share the ticks that can be cranked back.
- What's done on one street never alters another street's machine, hawker or chart.
- A tab that's left at a delivery takes no more changes. So it keeps his winning trip on the chart, even if another tab plays that street again.

### The window

- The controls fit a phone that's 390 pixels wide. There the cellar scrolls sideways, and the street follows the hawker.
- In a window of 1280 by 800, the whole of every hint is in view. The notice can be read without scrolling there, and on a phone of 390 by 844.

## Known limits

- In a very short window, the notice can be out of view.
- A click that slips by 6 pixels doesn't finish a swap.
- P does nothing on a Russian keyboard.
- In Chromium's emulation, one to three taps in a hundred on a cam's lobe change nothing. That can happen with the motor stopped.
- Stet's pages are experimental, and this one has only been tried in Chromium, with emulated fingers and no real screen reader.

## Proofs and tests

    stet prove
    stet test --scripts

The proofs are about site/src/rules, apart from the one about opening a street. They also show that working out whether he stays after a change always ends. Indexes and `require` lines that aren't proved, such as that a route includes tube 1, are checked as the page runs.

These are only tested:

- **That the page hands the rules the right values, and draws what they say.** Tests play all eight streets and read the shapes back. That's what shows that each street gets its own neighbors and its own saved changes, and that every kind of change reaches the rules.
- **The rest of the forecast,** and that it always comes to an answer. Whole sentences are compared with a slow model that just watches, on over a thousand machines.
- **That the solutions work from anywhere.** Each is played from every lit tube at every tick, and the hints are followed from random muddles.
- **Pointing.** Random taps on turning cams, and drags through random scrolls, are compared with what's under the finger or the pointer. No test uses a pen or the middle mouse button.
- **Colors.** test/glow.py checks in screenshots that lit tubes, the dotted route and the chart's line to come are bright, that dark tubes and the traveled line are dim, and that the fallen hawker is gray and hides the lettering behind him. No test sees any other color.
- **The sound,** and of that just the pitches, and that turning it on breaks nothing.

No proof or test says that the last two streets need five changes. A separate program tried every machine within four changes of each, about 16 million apiece, from every starting tick, and none delivered him. It isn't kept here, so a change to either street needs a new search.

## The code

Under site/src, rules/ has the machine, the hawker, the streets and the ticks that can be cranked back, with no vars or views. play.stet holds the game, saves the changes and turns the motor. street/ and cellar/ draw the two halves of the picture, and desk/ has the controls, the forecast, the chart and the receipt.

Each .tests file is named for its subject, such as cellar/dragging.tests or two_tabs.tests. helpers/ has what they share to open, work and read the page.

The page uses Stet's look, icons, tabs, dialog, tooltips and shortcuts, and the dragging from extra/sortable. It leaves these:

- Sortable's lists, since parts here swap places and aren't put in order.
- extra/undo, since each street's saved changes are already a history, and Undo just drops the last.
- extra/zoomable, whose drag to pan would compete with dragging a part.
- Toasts for the notice, since they stack, can't be taken down at a change, and keep to one place in the window while the parts scroll under it.
- A dialog for the receipt, which would dim the street just as the bus leaves.
