// Sorts a batch's items by location, and cuts that route into bins. This saves walking, and it's
// also what scatters an order over several bins.

import ./bins { Bin, planned }
import ./lots { Lot, Selection, has_order }
import ./scenario { Order, Shelf }

pub fn route_for(batch: [Int], orders: [Order], shelves: [Shelf]) -> List<Lot> {
  claim every lot in result { batch.has(lot.order) }
  claim every which: Selection { which.in_lots(result) == which.in_orders(batch, orders) }

  var route = List<Lot>()
  for done, order in batch {
    for at, line in orders[order].lines {
      invariant every which: Selection {
        which.in_lots(route)
          == which.in_orders(batch[..done], orders)
            + which.in_order(order, orders[order].lines[..at])
      }

      route.push(Lot { order, shelf: line.shelf, quantity: line.quantity })
    }
  }

  route.sort_by(lot => (shelves[lot.shelf].location.x, shelves[lot.shelf].location.y, lot.shelf))
  route
}

pub fn cut_into_bins(route: [Lot], capacity: Int) -> List<Bin> {
  proved require capacity >= 1
  claim every bin in result { bin.sent_at is none and bin.emptied_at is none }
  claim every bin in result { bin.fits(capacity) }
  claim every bin in result {
    every lot in bin.pick_list { has_order(route, lot.order) }
  }

  claim every which: Selection { planned(which, result) == which.in_lots(route) }

  var bins = List<Bin>(), room = 0
  for at, lot in route {
    var left = lot.quantity
    while left > 0 {
      invariant room >= 0, room == 0 or (bins.last() is some(last) and last.fits(capacity - room))
      invariant every which: Selection {
        planned(which, bins)
          == which.in_lots(route[..at])
            + if which.has(lot.order, lot.shelf) { lot.quantity - left } else { 0 }
      }

      if room == 0 {
        bins.push(Bin { pick_list: [] })
        room = capacity
      }

      quantity = min(left, room)
      bins[bins.size - 1].pick_list.push(Lot { ..lot, quantity })
      left -= quantity
      room -= quantity
    }
  }

  bins
}
