// What has been done to a street's machine, in order. This is what's saved, and not the machine, so
// even a save that was written by hand can do only what a player could.
import json { Json }
import ./machine { Change, Machine }

pub type Entry = changed(Change) | put_everything_back
pub Entry is Json

// The machine that these entries have made of the one that was found.
pub fn replay(found: Machine, entries: [Entry]) -> Machine {
  claim machine.has_the_same_parts(found, result) and machine.keeps_the_seal(found, result)

  var changes = List<Change>()
  for entry in entries {
    match entry {
      :changed(change) => changes.push(change)
      :put_everything_back => changes.clear()
    }
  }

  found.after(changes)
}
