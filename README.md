# Your Change, Sir

A neon hawker has been chasing a neon bus for years, holding out one coin. Under the street is the clockwork that flashes every sign. He can step into any tube that lights beside him just as his own goes dark, so get the timing right and the advertisements will carry him to the window. There are five streets.

    stet run --watch    # serves the page, and prints its address
    stet prove
    stet test

It's HTML and SVG, written in Stet. Stet's pages are experimental, and this one has only been tried in Chromium.

## Playing

- **File a cam** by clicking a lobe, on the cam, the strip below it or the timing chart. Click again to put it back.
- **Swap a gear** or **move a wire** by dragging it onto another, or by pressing one and then the other. Tab and Enter work too.
- The line under the cellar says how far he'll get and what stops him, and the timing chart shows it.
- P stops the motor, `.` cranks it one tick, H gives a hint, and Ctrl+Z undoes.

The browser remembers which streets are done. A reload forgets the tinkering on an unfinished one.

## Choices that the brief left open

- With nowhere to step, he falls, walks home unlit and starts again.
- If two tubes light together, he prefers an arrow, then the way to the bus, then the way back.
- He can't tell a hand from a cam, so swapping his tube's plug for a dark neighbor's passes him on. The bus's bay is sealed, so boarding still has to be timed.
- A cam that gets a new gear jumps to where that gear would have brought it. So a sign's timing never depends on when its gear was swapped.
- Tubes that don't flash, such as the shops' names, run off the knife switch above the motor.
- After the fifth street, the bus goes round again.

## The rules that it keeps

The proofs are about site/src/rules. That the pictures follow those rules is only tested, by reading them back.

**Every tube lights only because a visible contact has closed.** It's proved that a flashing tube is lit exactly when the contact at the end of its wire is closed, that no two tubes share a contact, and that a cam with no lobes lights nothing. Which lobe is under a contact at each tick is only tested, and so is the knife switch.

**Gears keep their true ratios through any change.** A cam's position is worked out from the motor's, in whole numbers. It's proved that this moves by exactly its gear's ratio at every tick, and stands still with no gear. It's tested that each bay uses its own gear, and that the drawn teeth mesh and turn at those ratios.

**There is always exactly one hawker.** He's a single value with a single place. It's proved that the tube he's in always has a closed contact, and that he stays until it goes dark. He then steps into a tube beside it that has just lit, and falls only if there's none. That holds for a tick of the motor and for any change by hand. Which tubes are beside which is only tested.

**Each street can be solved with its spare parts.** The build plays a solution to each street, and a proved claim rests on all five reaching the window. It's also proved that a swap or a stroke of the file never makes or loses a gear, puts a lobe where there never was one, or touches the sealed bay. It's tested that each solution works from every lit tube at every tick, that the hints lead to it from random muddles, and that no street solves itself.

The forecast, the chart, undo, dragging and saving are only tested. Of the sound, tests check just the pitches and that turning it on breaks nothing.

## The code

Under site/src, rules/ has the machine, the hawker and the streets, with no vars or views. play.stet holds the game and turns the motor. street/ and cellar/ draw the two halves of the picture, and desk/ has the controls, the chart and the receipt.

The page uses Stet's look, icons, tabs, dialog, toasts, tooltips and shortcuts, extra/undo, and the dragging from extra/sortable. It leaves these:

- Sortable's lists, since parts here swap places and aren't put in order.
- extra/zoomable, whose drag to pan would compete with dragging a part. On a phone the cellar scrolls sideways, and the street follows the hawker.
- A dialog for the receipt, which would dim the street just as the bus leaves.
