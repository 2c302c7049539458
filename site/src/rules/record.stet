// When a run is a record. The ledger keeps those of the first six coins, and the purse the others.
import ./counter { Event }

// The record that an event sets, in milliseconds, given the one that its coin has on that slab. A
// coin that's slapped shows a face, but only one that's left alone can set a record.
pub fn new_record(event: Event, standing: Int?) -> Int? {
  if event.cause != :came_to_rest { return none }
  if standing is some(longest) and longest >= event.coin.age { none } else { event.coin.age }
}
