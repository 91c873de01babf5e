// The record of a bin, as the report gives it, and how the claims count what's on the pick lists.

import ./lots { Load, Lot, Selection, Shortage }
import ./scenario { Nanos, Order }

// One load for a picker. Bins are numbered as they're planned, so a container that's used again
// gets a new number.
pub data Bin {
  pick_list: List<Lot>,
  picker: Int? = none,
  sent_at: Nanos? = none,
  returned_at: Nanos? = none,
  emptied_at: Nanos? = none,
}

// Says that these items are all or part of one line of the pick list.
pub spec fn Bin.lists(self, lot: Lot) -> Bool {
  any line in @pick_list {
    line.order == lot.order and line.shelf == lot.shelf and line.quantity >= lot.quantity
  }
}

pub spec fn Bin.fits(self, capacity: Int) -> Bool {
  @pick_list.sum(lot => lot.quantity) <= capacity
}

// Says that if this lists a rush order, it lists no other.
pub spec fn Bin.keeps_rush_apart(self, orders: [Order]) -> Bool {
  every lot in @pick_list {
    if orders.get(lot.order)?.is_rush == true {
      every other in @pick_list { other.order == lot.order }
    }
  }
}

// Says that a picker set out for these items, at least `delay` before they were officially short.
pub spec fn Bin.went_for(self, shortage: Shortage, delay: Nanos) -> Bool {
  @lists(shortage.lot) and @sent_at is some(sent_at) and sent_at + delay <= shortage.official_at
}

// How many items are on the pick lists.
pub spec fn planned(which: Selection, bins: [Bin]) -> Int {
  bins.sum(bin => which.in_lots(bin.pick_list))
}

// How many items the pickers have been sent for.
pub spec fn sent_for(which: Selection, bins: [Bin]) -> Int {
  bins.sum(bin => if bin.sent_at is none { 0 } else { which.in_lots(bin.pick_list) })
}

// How many items are on the pick lists that nobody has set out with.
pub spec fn unsent(which: Selection, bins: [Bin]) -> Int {
  bins.sum(bin => if bin.sent_at is none { which.in_lots(bin.pick_list) } else { 0 })
}

pub spec fn unsent_numbers(bins: [Bin]) -> [Int] {
  claim every number in result { 0 <= number < bins.size }

  range_list(0, bins.size).filter(number => bins[number].sent_at is none)
}

// Says that a load has its own bin's number, since everything in it is on that bin's pick list.
pub spec fn is_listed_in(load: Load, bins: [Bin]) -> Bool {
  are_listed_in(load.bin, load.lots, bins)
}

pub spec fn are_listed_in(number: Int, lots: [Lot], bins: [Bin]) -> Bool {
  bins.get(number) is some(bin) and every lot in lots { bin.lists(lot) }
}

// Returns the bins that no picker has set out with, and what's meant to go in them.
pub fn unpicked_of(bins: [Bin]) -> List<Load> {
  claim result == unpicked_loads(bins)

  numbers = List.filled_by(bins.size, bin => bin)
  prove numbers == range_list(0, bins.size)
  left = numbers.filter(bin => bins[bin].sent_at is none)
  left.map(bin => Load { bin, lots: bins[bin].pick_list })
}

pub spec fn unpicked_loads(bins: [Bin]) -> [Load] {
  opaque

  claim result.map(load => load.bin) == unsent_numbers(bins)
  claim every load in result {
    every lot in load.lots { lot.quantity >= 1 }
  }

  claim every load in result {
    bins.get(load.bin) is some(bin) and bin.sent_at is none and load.lots == bin.pick_list
  }

  claim every which: Selection { which.in_loads(result) == unsent(which, bins) }

  range_list(0, bins.size)
    .filter(bin => bins[bin].sent_at is none)
    .map(bin => Load { bin, lots: bins[bin].pick_list })
}
