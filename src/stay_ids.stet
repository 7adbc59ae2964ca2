// A stay together with its id. The core knows nothing of ids, so they're taken off the stays that
// it's given, and put back on those that it returns.
import ./access { StayId }
import ./core/stay { Stay }

pub data StayWithId { id: StayId, stay: Stay }

pub fn without_ids(stays: [StayWithId]) -> List<Stay> { stays.map(each => copy each.stay) }

// The stays that the core has changed. It returns all of them, `placed` in the order `given`.
pub fn changed(given: [StayWithId], placed: [Stay]) -> List<StayWithId> {
  var found = List<StayWithId>()
  for at, was in given {
    if placed[at] != was.stay { found.push(StayWithId { id: was.id, stay: placed[at] }) }
  }

  found
}

// These stays, with any `newer` version of one in its place.
pub fn updated(stays: [StayWithId], newer: [StayWithId]) -> List<StayWithId> {
  var positions = Map<StayId, Size>()
  for at, each in newer { positions[each.id] = at }
  stays.map(each => if positions.get(each.id) is some(at) { copy newer[at] } else { copy each })
}
