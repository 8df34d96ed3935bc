# Reviews

## 2027-01-08, after the crank learned to turn back

One small bug, in the chart. No lost work, panic or wrong move by the hawker was found.

### What was tried

All but the last were on the built page, in Chromium.

- About 16,000 random cranks either way, changes, hints, undos and resets, on all eight streets, against a separately written model. The tick, the lights, his tube, the reason for a fall, the promise of a delivery, his row on the chart and the two buttons for going back always agreed. Cranking back never touched the save, and every hint was in view at 1280 by 800.
- Cranking back past a mend, during a drag, with the help open, after a delivery, with the comma held, and with the comma where other keyboards have it.
- Two windows on one street and on two, full storage (the page warns), a logbook of 10,000 changes (a change takes a tenth of a second), and taps and drags at 390 pixels.
- A new search of every machine within four changes of Dawdle Street (16,054,233) and Last Resort (16,551,507). None delivers him, as README.md says.

### Bugs

**1. A change to a different street, in another tab, wipes the traveled part of the chart's line.**

- Input: With Lantern Row done, open it untouched, stop at tick 0 and crank to tick 30. The chart shows his trip dim, with its fall at tick 21. Open a second tab, which is on Wet Market, and file lobe 1 off the Cobbler cam. Look at the first tab.
- Right answer: Its chart is as it was. Nothing on Lantern Row has changed, and README.md says that the line holds still, and that the part that he has traveled is dim, with its falls.
- What it did: No dim line is left, and the trip and the fall at tick 21 are drawn bright. If the first tab is showing Lantern Row's receipt, the same filing erases his whole winning trip from the chart, apart from one tick at the window. The hawker and the machine aren't affected.

### For the owner to decide

- **Should a street's own button open it afresh?** Pressing it does nothing, even after a delivery, when it's the obvious way to play the street again. README.md also offers "opening the street afresh" as a way out of an arrow. On Mangle Lane, swap plugs 8 and 4, file lobe 7 off the Umbrellas cam and swap plugs 7 and 1. Tubes 7 and 8 then hold him for good, and the street's button leaves him there. A reload, or a visit to another street, does open it afresh.
- **README.md's own question, tried.** On Lantern Row, crank to tick 22, file lobe 1 off the Bun stall cam and crank back twice. He was in tube 3 at tick 20, and it's lit, but he lies fallen, with the reason in the advice. Ticks 19 and 18 are the same. An Undo there leaves him fallen at tick 18, on the very machine that had him in tube 3 then, and it takes one more crank back to find him in it. So a player who changes something behind him can't see the old fall again without undoing that.

## 2027-01-08, a second look at the same code

Two small bugs, each of which changes a part that the player didn't point at. Undo takes either change back. No lost work or panic was found. The chart's bug above hasn't been fixed yet.

### What was tried

All but the last were on the built page, in Chromium. Fingers were emulated, and nobody listened to the sound.

- All eight streets played to their receipts by the hints, with H and Enter, in windows from 320 to 2560 pixels wide. A delivery during a drag, a delivery with the help open, and leaving in the middle of the sale.
- Which part a press reaches, all over every lobe, plug and movable relay. Taps on turning cams. Drags with the wrong button, with Escape, with a scroll and with a change of street.
- Storage that's blocked, cut short, or cleared from another tab. A tab that's frozen, or brought back by the Back button, after another has made changes. Two windows taking turns at 30 quick changes.
- Caps Lock, forced colors, whether a phone's camera keeps him in view at Fast, and three minutes at Fast with the sound on (memory levels off).
- A search of every machine within four changes of the first six streets, from every starting tick. The first two streets need three changes, Diversion Road needs four, and the next three need more than four.

### Bugs

**1. A tap on a turning cam can file the wrong lobe.**

- Input: On a touch screen 390 pixels wide, open Lantern Row and leave the motor running. Put a finger on lobe 6 of the Noodles cam itself, toward its trailing edge, and lift it a tenth of a second later without moving it.
- Right answer: Lobe 6 is filed, as it is by a mouse. README.md and the help both offer clicking a lobe on the cam, and SPEC.md has cams filed "while it all turns".
- What it did: Lobe 7 was filed and saved. Of 40 taps that landed on a lobe at the Usual speed, 3 changed the next lobe and 4 did nothing. At Fast, 10 changed the next lobe and 7 did nothing. All 40 were right with a mouse at Fast, and with a finger on a stopped cam.

**2. If the cellar is scrolled during a drag, the part is swapped with the wrong one.**

- Input: Open Lantern Row in a window 640 pixels wide, where the cellar scrolls sideways. Drag plug 1 over plug 5. With the button still down, scroll sideways by wheel or trackpad until plug 7 is under the pointer, and let go without moving it.
- Right answer: Plugs 1 and 7 are swapped, since README.md says that a part is swapped by dragging it onto another. That's what happens if the pointer moves by one pixel first.
- What it did: The outline slid away with plug 5, and plugs 1 and 5 were swapped, 231 pixels from the pointer. Gears do the same.

### For the owner to decide

- **Should a reload be able to take away a promised delivery?** On Wet Market, stop at tick 6. Swap the Fish and Umbrellas gears, file lobe 1 off the Cobbler cam, and swap plugs 1 and 5 and then 2 and 6. The forecast says "That’s the timing", and he does reach the window if the motor is started. Reload first, and the same machine says "Tube 2 lights 4 ticks too soon" and doesn't deliver him. Both forecasts are true, since he starts again from the stall as README.md says, but it looks as if the work was lost. Of the 39 winning machines that the search found, 5 never win from tick 0.
- **Should the sealed bay's notice cover the controls?** At 1280 by 800, one click on the bus's gear hides the motor's button and both cranks for five seconds. Moving the pointer to the crank keeps the notice there, for all of the 15 seconds that were watched. Each further click stacks another, and three hide the spare relays.
