// Remembers what's waiting for each order to get a cubby, so that nothing is looked at again until
// then. The lineup lists its lots here, and the lookout its unpicked bins.
//
// A waitlist learns who has got a cubby from the wall's list, when its owner wakes it. The lineup
// does that at every put, since the next one depends on it. The lookout only does so when it's
// asked for a bin to lend a spare to.

import ./wall { Wall }

pub type Waitlist<Item: Plain + Equal> {
  waiting_on: Map<Int, List<Item>> = Map(),  // By order.
  heard: Size = 0,                           // How much of the wall's list has been read.
}

pub spec fn Waitlist.has(self, order: Int, item: Item) -> Bool {
  @waiting_on.get(order) is some(items) and items.has(item)
}

// Says that if anything here is waiting for an order that has a cubby, it will be woken next time.
pub spec fn Waitlist.misses_nothing(self, wall: Wall) -> Bool {
  @heard <= wall.seated.size
    and every order, _ in @waiting_on { not wall.seated[..@heard].has(order) }
}

// Says that nothing here is waiting for an order that has a cubby.
pub spec fn Waitlist.is_up_to_date(self, wall: Wall) -> Bool {
  @heard == wall.seated.size
    and every order, _ in @waiting_on { wall.orders.get(order)?.stay is none }
}

pub fn Waitlist.new() -> Waitlist<Item> { Waitlist {} }

// Lists an item for an order that has no cubby.
pub fn Waitlist.add(edit self, order: Int, item: Item) {
  claim @has(order, item)
  claim every other: Int, listed: Item { not (old self).has(other, listed) or @has(other, listed) }
  claim every wall: Wall {
    if (old self).is_up_to_date(wall) and wall.orders.get(order)?.stay is none {
      @is_up_to_date(wall)
    }
  }

  @waiting_on.get_or_insert(order, []).push(item)
}

// Removes and returns all that was waiting for the orders that have got a cubby since the last
// call.
pub fn Waitlist.wake(edit self, wall: Wall) -> List<Item> {
  proved require @misses_nothing(wall)
  claim @is_up_to_date(wall)
  claim every order: Int, item: Item {
    not (old self).has(order, item) or @has(order, item) or result.has(item)
  }

  var woken = List<Item>()
  while @heard < wall.seated.size {
    invariant @misses_nothing(wall)

    items = @waiting_on.swap_remove(wall.seated[@heard]) else []
    @heard += 1

    // There's usually one order, and then its list needn't be copied.
    if woken.is_empty() { woken = items } else { woken.append(items) }
  }

  woken
}
