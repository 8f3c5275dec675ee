// Finds the hosted buyers who have too few meetings.

import ./diary { Show }
import ./person { PersonId }

pub data Shortfall {
  buyer: PersonId,
  // How many more meetings they need, which is at least 1.
  missing: Int,
}

// How many more meetings a person would need, if `newly_booked` had one more than now.
pub spec fn needed(show: Show, id: PersonId, newly_booked: PersonId?) -> Int {
  :buyer(quota) = show.people.get(id)?.role else return 0
  quota - show.booked[id].size - if newly_booked == id { 1 } else { 0 }
}

// Says that the list has everyone who is short, by the right amount, and nobody else. Their ids
// rise, so nobody is listed twice.
pub spec fn lists_the_short(list: [Shortfall], show: Show, newly_booked: PersonId?) -> Bool {
  (every entry in list { entry.missing == needed(show, entry.buyer, newly_booked) > 0 })
    and (every j in 0..list.size {
      every i in 0..j { Int(list[i].buyer) < Int(list[j].buyer) }
    })
    and every id, _ in show.people {
      needed(show, id, newly_booked) <= 0 or any entry in list { entry.buyer == id }
    }
}

// Returns the buyers who would be short if `newly_booked` had one more meeting than now.
pub fn find_shortfalls(show: Show, newly_booked: PersonId?) -> List<Shortfall> {
  claim lists_the_short(result, show, newly_booked)

  var short = List<Shortfall>()
  for id, person in show.people {
    invariant every entry in short { entry.missing == needed(show, entry.buyer, newly_booked) > 0 }
    invariant every entry in short { not _rest.has(entry.buyer) }
    invariant short.all_distinct(entry => entry.buyer)
    invariant every done, _ in show.people {
      _rest.has(done)
        or needed(show, done, newly_booked) <= 0
        or any entry in short { entry.buyer == done }
    }

    :buyer(quota) = person.role else continue
    missing = quota - show.booked[id].size - Int(newly_booked == id)
    if missing > 0 { short.push(Shortfall { buyer: id, missing }) }
  }

  short.sort_by_int(entry => Int(entry.buyer))
  short
}
