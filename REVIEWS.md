# Reviews

## 2027-01-08, after the crank learned to turn back

One small bug, in the chart. No lost work, panic or wrong move by the hawker was found.

### What was tried

All but the last were on the built page, in Chromium.

- About 16,000 random cranks either way, changes, hints, undos and resets, on all eight streets, against a separately written model. The tick, the lights, his tube, the reason for a fall, the promise of a delivery, his row on the chart and the two buttons for going back always agreed. Cranking back never touched the save, and every hint was in view at 1280 by 800.
- Cranking back past a mend, during a drag, with the help open, after a delivery, with the comma held, and with the comma where other keyboards have it.
- Two windows on one street and on two, full storage (the page warns), a logbook of 10,000 changes (a change takes a tenth of a second), and taps and drags at 390 pixels.
- A new search of every machine within four changes of Dawdle Street (16,054,233) and Last Resort (16,551,507). None delivers him, as README.md says.

### Bugs

**1. A change to a different street, in another tab, wipes the traveled part of the chart's line.**

- Input: With Lantern Row done, open it untouched, stop at tick 0 and crank to tick 30. The chart shows his trip dim, with its fall at tick 21. Open a second tab, which is on Wet Market, and file lobe 1 off the Cobbler cam. Look at the first tab.
- Right answer: Its chart is as it was. Nothing on Lantern Row has changed, and README.md says that the line holds still, and that the part that he has traveled is dim, with its falls.
- What it did: No dim line is left, and the trip and the fall at tick 21 are drawn bright. If the first tab is showing Lantern Row's receipt, the same filing erases his whole winning trip from the chart, apart from one tick at the window. The hawker and the machine aren't affected.

### For the owner to decide

- **Should a street's own button open it afresh?** Pressing it does nothing, even after a delivery, when it's the obvious way to play the street again. README.md also offers "opening the street afresh" as a way out of an arrow. On Mangle Lane, swap plugs 8 and 4, file lobe 7 off the Umbrellas cam and swap plugs 7 and 1. Tubes 7 and 8 then hold him for good, and the street's button leaves him there. A reload, or a visit to another street, does open it afresh.
- **README.md's own question, tried.** On Lantern Row, crank to tick 22, file lobe 1 off the Bun stall cam and crank back twice. He was in tube 3 at tick 20, and it's lit, but he lies fallen, with the reason in the advice. Ticks 19 and 18 are the same. An Undo there leaves him fallen at tick 18, on the very machine that had him in tube 3 then, and it takes one more crank back to find him in it. So a player who changes something behind him can't see the old fall again without undoing that.
