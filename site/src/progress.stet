// How far along the route the player has got, which the browser remembers.
import json { Json }
import storage
import ./rules/streets

type StreetCount = Int where 0 <= it <= streets.count

data Progress { streets_done: StreetCount = 0 }
Progress is Json

live saved = storage.slot("progress", Progress {})

pub live streets_done = @saved.value.streets_done

// The route is circular, so after the last street comes the first.
pub live next_street: streets.Number = @streets_done % streets.count

pub fn record_delivery(number: streets.Number) {
  @saved.change(it => it.streets_done = max(it.streets_done, number + 1))
}
